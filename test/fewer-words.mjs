#!/usr/bin/env node
// Notes which words the built site paints, on the screen and in a saved picture, when it's to keep
// only so many.
import assert from "node:assert/strict"
import { drawingOf, textsOf, withPages } from "./page.mjs"

const numbered = (letter, count) =>
  Array.from({ length: count }, (_, i) => letter + `${i + 1}`.padStart(2, "0"))

const teaAndJam = [
  `${"home ".repeat(4)}${"tea ".repeat(6)}cat ${numbered("a", 15).join(" ")}`,
  `${"home ".repeat(4)}${"jam bun ".repeat(3)}cat ${numbered("b", 15).join(" ")}`,
]
const common = ["home", "tea", "bun", "jam", "cat", ...numbered("a", 15)]
const [the25, the35] = [5, 15].map((count) => [...common, ...numbered("b", count)])

const smallBox = drawingOf([[400, 300], [480, 300], [480, 350], [400, 350]])

// The first text is about six times as long, so going by counts would keep other words.
const crowd = Array.from({ length: 20_000 }, (_, i) => ({
  text: `w${i}`,
  counts: [Math.ceil((1 + i % 5) * 6000 / (i + 2)), Math.floor((i % 7) * 1400 / (i + 2))],
}))

// This follows README.md, in rates over a common denominator.
function mostUsed(words, count) {
  const lengths = [0, 1].map((side) => words.reduce((sum, it) => sum + it.counts[side], 0))
  const rate = ({ counts }) => counts[0] * lengths[1] + counts[1] * lengths[0]
  const ordered = words.toSorted((a, b) => rate(b) - rate(a) || (a.text < b.text ? -1 : 1))
  return ordered.slice(0, count).map((it) => it.text)
}

await withPages(async (open) => {
  let page

  async function openWith(texts) {
    page = await open({ texts, stored: { drawing: smallBox } })
    return page.settled()
  }

  // Makes a change, and returns the words that were then painted, the largest first.
  async function check(change, kept, leftOff) {
    const screen = await page.after(`spy.${change}`), { painted, listed, caption } = screen
    console.log(`${change}: ${caption}`)
    const shown = await page.checkPicture(screen, kept)

    const fit = listed.length === 0
      ? `All ${shown.length} words fit.`
      : `${shown.length} words fit, and ${listed.length} didn't.`
    const rest = leftOff === 0 ? "" : ` Another ${leftOff.toLocaleString("en")} are left off.`
    assert.equal(caption, fit + rest)
    return painted.toSorted((a, b) => b.size - a.size)
  }

  async function expectLargest(word, [largest, next]) {
    assert.ok(largest.text === word && largest.size > next.size + 1e-5)
    assert.deepEqual(await page.run(`spy.texts(".word-card h2")`), [word])
  }

  const { painted } = await openWith(teaAndJam)
  assert.equal((await check(`limitWords("25")`, the25, 10)).length, 25)
  const again = await check(`limitWords("All")`, the35, 0)
  assert.deepEqual(again, painted.toSorted((a, b) => b.size - a.size))

  await check(`limitWords("25")`, the25, 10)
  const favorites = await check(`click("Their favorites")`, the25, 10)
  await expectLargest("tea", favorites)
  const smallest = favorites.filter((it) => it.size < favorites.at(-1).size + 1e-5)
  assert.deepEqual(smallest.map((it) => it.text).sort(), ["cat", "home"])
  await expectLargest("home", await check(`click("What they share")`, the25, 10))
  await check(`click("Teapot")`, the25, 10)

  await check(`type("Emphasis", 50)`, the25, 10)
  const squeezed = await check(`click("Yours")`, the25, 10)
  assert.ok(squeezed.length < 25, "the box is too small for them all")

  await openWith(textsOf(crowd))
  for (const count of [25, 50, 100, 200]) {
    await check(`limitWords("${count}")`, mostUsed(crowd, count), crowd.length - count)
  }

  for (const step of ["Their favorites", "Whale", "What they share"]) {
    await check(`click("${step}")`, mostUsed(crowd, 200), crowd.length - 200)
  }
})
