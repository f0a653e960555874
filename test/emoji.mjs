#!/usr/bin/env node
// Checks the pixels of each emoji that the built site paints, on the screen and in a saved picture.
import assert from "node:assert/strict"
import { withPages } from "./page.mjs"

const family = "👨\u200d👩\u200d👧"

// Some are joined, some have no color, and the last is drawn as three since no font joins them.
const awkward = [
  "❤\ufe0f", "😘", family, "🇵🇹", "👍🏽", "☺", "‼", "〰\ufe0f", "⬜", "🏽", "🇵",
  "🏴\u{e0067}\u{e0062}\u{e0073}\u{e0063}\u{e0074}\u{e007f}", "🐈\u200d🍞\u200d🌙",
]
const others = Array.from({ length: 0x250 }, (_, i) => String.fromCodePoint(0x1f400 + i))
  .filter((it) => /\p{Emoji_Presentation}/u.test(it) && !awkward.includes(it))

// There are more than will fit, so they press in on every side.
const crowd = [...awkward, ...others.flatMap((it, i) => [it, `gij${i}`])]
const textOf = (side) =>
  crowd.map((it, i) => `${it} `.repeat(Math.ceil((1 + (i + side) % 3) * 60 / (i + 2)))).join("")

await withPages(async (open) => {
  const openWith = (...texts) => open({ texts, stored: { choices: { counts_emoji: true } } })

  // Returns the words that were painted.
  function check(title, page, screen, words) {
    console.log(`${title}: ${screen.caption}`)
    return page.checkPicture(screen, words)
  }

  let page = await openWith("love❤\ufe0f❤ you 😘😘😘 👍🏽 ©", `${family} 🇵🇹 👍 ❤\ufe0f love #1`)
  const few = ["❤\ufe0f", "😘", "love", "1", "🇵🇹", "👍", family, "👍🏽"]
  assert.equal((await check("A few", page, await page.settled(), few)).length, few.length)

  page = await openWith(textOf(0), textOf(1))
  for (const container of ["Cat", "Teapot", "Heart", "Whale"]) {
    const pour = container === "Cat" ? page.settled() : page.after(`spy.click("${container}")`)
    const shown = await check(container, page, await pour, crowd)
    assert.ok(shown.length > 100 && awkward.every((it) => shown.includes(it)))
  }

  // Ink is measured at one size, so any error in it is greatest for a giant among tiny words.
  const tiny = Array.from({ length: 700 }, (_, i) => `${i}`)
  for (const giant of ["⬜", "❤\ufe0f", "🇵🇹"]) {
    page = await openWith(giant.repeat(200), tiny.join(" "))
    assert.ok((await check(giant, page, await page.settled(), [giant, ...tiny])).includes(giant))
  }
})
