#!/usr/bin/env node
// Checks the pixels of each emoji that the built site paints, on the screen and in a saved picture.
import assert from "node:assert/strict"
import { readFile } from "node:fs/promises"
import { withSite } from "./chromium.mjs"

const spy = await readFile(new URL("spy.js", import.meta.url), "utf8")

const family = "👨\u200d👩\u200d👧"

// Some are joined, some have no color, and the last is drawn as three since no font joins them.
const awkward = [
  "❤\ufe0f", "😘", family, "🇵🇹", "👍🏽", "☺", "‼", "〰\ufe0f", "⬜", "🏽", "🇵",
  "🏴\u{e0067}\u{e0062}\u{e0073}\u{e0063}\u{e0074}\u{e007f}", "🐈\u200d🍞\u200d🌙",
]
const others = Array.from({ length: 0x250 }, (_, i) => String.fromCodePoint(0x1f400 + i))
  .filter((it) => /\p{Emoji_Presentation}/u.test(it) && !awkward.includes(it))

// There are more than will fit, so they press in on every side.
const crowd = [...awkward, ...others.flatMap((it, i) => [it, `gij${i}`])]
const textOf = (side) =>
  crowd.map((it, i) => `${it} `.repeat(Math.ceil((1 + (i + side) % 3) * 60 / (i + 2)))).join("")

await withSite(process.env.SITE, async (open) => {
  function openWith(first, second) {
    const saved = {
      "first-writer": { name: "Ann", text: first },
      "second-writer": { name: "Bo", text: second },
      choices: { counts_emoji: true },
    }
    return open(`${spy}; spy.reduceMotion()
      for (const [key, value] of Object.entries(${JSON.stringify(saved)})) {
        localStorage.setItem(key, JSON.stringify(value))
      }`)
  }

  // Returns the words that were painted.
  async function check(title, run, step, words) {
    const { painted, listed, caption, faults } = await run(step)
    console.log(`${title}: ${caption}`)
    assert.deepEqual(faults, [])
    const shown = painted.map((it) => it.text)
    assert.deepEqual([...shown, ...listed].sort(), words.toSorted())
    assert.deepEqual(await run("spy.saved()"), { painted: shown, faults: [] })
    return shown
  }

  let run = await openWith("love❤\ufe0f❤ you 😘😘😘 👍🏽 ©", `${family} 🇵🇹 👍 ❤\ufe0f love #1`)
  const few = ["❤\ufe0f", "😘", "love", "1", "🇵🇹", "👍", family, "👍🏽"]
  assert.equal((await check("A few", run, "spy.settled()", few)).length, few.length)

  run = await openWith(textOf(0), textOf(1))
  for (const container of ["Cat", "Teapot", "Heart", "Whale"]) {
    const pour = `spy.after(() => spy.click("${container}"))`
    const shown = await check(container, run, container === "Cat" ? "spy.settled()" : pour, crowd)
    assert.ok(shown.length > 100 && awkward.every((it) => shown.includes(it)))
  }

  // Ink is measured at one size, so any error in it is greatest for a giant among tiny words.
  const tiny = Array.from({ length: 700 }, (_, i) => `${i}`)
  for (const giant of ["⬜", "❤\ufe0f", "🇵🇹"]) {
    run = await openWith(giant.repeat(200), tiny.join(" "))
    assert.ok((await check(giant, run, "spy.settled()", [giant, ...tiny])).includes(giant))
  }
})
