#!/usr/bin/env node
// Notes the size of each word that the built site paints, with some very long words in the texts
// and then with them set aside.
import assert from "node:assert/strict"
import { readFile } from "node:fs/promises"
import { withPages } from "./page.mjs"

const read = (path) => readFile(new URL(path, import.meta.url), "utf8")

const vows = [
  "I promise to love you, to laugh with you and to make the tea. " +
    "I promise to be patient when you are late. You are my home.",
  "I vow to love you always, to dance in the kitchen and to carry the bags. " +
    "You are my best friend and my home.",
]
const nell = await read("../site/src/letters/nell.txt")
const tomas = await read("../site/src/letters/tomas.txt")

await withPages(async (open) => {
  async function sizesFor(texts, choices) {
    const page = await open({ texts, stored: { choices } })
    const { painted, faults } = await page.settled()
    assert.deepEqual(faults, [])
    return new Map(painted.map((it) => [it.text, it.size]))
  }

  // Returns the words that were painted before any was set aside.
  async function check(title, texts, longWords, choices = {}) {
    const sizes = await sizesFor(texts, choices)
    const set_aside = longWords.map((it) => it.toLowerCase())
    const without = await sizesFor(texts, { ...choices, set_aside })
    console.log(`${title}: ${sizes.size} words fit, and ${without.size} without the long ones.`)

    // The heaviest words are painted last.
    for (const [rank, [text, size]] of [...without].reverse().entries()) {
      if (rank >= 40 && !sizes.has(text)) continue
      assert.ok(Math.abs(sizes.get(text) - size) < 1e-5, `${title}: ${text} keeps its size`)
    }
    return new Set(sizes.keys())
  }

  const sooo = `S${"o".repeat(69)}`
  assert.equal((await check("Vows", [`${vows[0]} ${sooo}`, vows[1]], [sooo])).size, 16)

  const surprise = "Geburtstagsüberraschung"
  const letters = [`${nell} ${surprise} ${surprise}`, tomas]
  assert.ok((await check("The sample", letters, [surprise])).has(surprise))

  // So many of these fit that more are tried than at first.
  const characters = Array.from({ length: 2000 }, (_, i) =>
    String.fromCodePoint(0x4e00 + i).repeat(Math.ceil(600 / (i + 1))))
  const chinese = characters.join("") + ` ${surprise}`.repeat(20)
  const crowded = await check("In Chinese", [chinese, ""], [surprise])
  assert.ok(crowded.has(surprise) && crowded.size > 801)
})
