#!/usr/bin/env node
// Pours two long texts into each container of the built site, with its real workers, and holds
// what's on the screen to the rules, word by word. The texts are made from known counts.
import assert from "node:assert/strict"
import { drawingOf, textsOf, withPages } from "./page.mjs"

const stems = [
  "fjord", "QUAY", "jiffy", "Wm", "o", "don't", "ǺǗỄǬ", "nghiệng", "щедрый", "ευχή", "مستشفى",
  "שָׁלוֹם", "ყვავილი", "ນ້ຳ", "नमस्ते", "ねこ", "7️⃣", "abc\u202eelf",
]

// These are long, or too long or tall to be traced, and come among the heaviest.
const giants = [
  "supercalifragilisticexpialidocious",
  "Llanfairpwllgwyngyllgogerychwyrndrobwllllantysiliogogogoch",
  `o${"\u0302".repeat(12)}`.repeat(8), `o${"\u0323".repeat(12)}`.repeat(8),
]

// The texts have about 65,000 and 30,000 words. As in real ones, most are rare.
function vocabulary() {
  const spellings = Array.from({ length: 8000 }, (_, i) => {
    const stem = stems[i % stems.length], number = Math.floor(i / stems.length)
    return number === 0 ? stem : `${number}${stem}`
  })
  spellings.splice(45, 0, ...giants)
  return spellings.map((text, i) => ({
    text,
    counts: [Math.ceil((1 + i % 5) * 2500 / (i + 2)), Math.floor((i % 7) * 1400 / (i + 2))],
  }))
}

// This follows README.md, in rates over a common denominator.
function judge(words, emphasis) {
  const lengths = [0, 1].map((side) => words.reduce((sum, it) => sum + it.counts[side], 0) || 1)
  return new Map(words.map(({ text, counts }) => {
    const [first, second] = [counts[0] * lengths[1], counts[1] * lengths[0]]
    const weight = { 0: Math.min(first, second), 50: first + second, 100: Math.abs(first - second) }
    const color = first > 2 * second ? "#7fd4e0" : second > 2 * first ? "#ff9478" : "#fbeccb"
    return [text, { weight: weight[emphasis], color }]
  }))
}

function check(title, { painted, listed, caption, faults, widestGap }, words, emphasis = 50) {
  console.log(`${title}: ${caption} The widest gap is ${widestGap.toFixed()}.`)
  assert.deepEqual(faults, [])
  assert.ok(painted.length >= 100, "the container is full")

  // That's over twice the height of a small word, and some of the listed ones are a letter or two.
  assert.ok(widestGap < 36, "words are only listed once there's no bare patch")

  const truth = judge(words, emphasis)
  assert.deepEqual([...painted.map((it) => it.text), ...listed].sort(), [...truth.keys()].sort())
  const [inside, unplaced] = [painted, listed].map((it) => it.length.toLocaleString("en"))
  assert.equal(caption, `${inside} words fit, and ${unplaced} didn't.`)

  const weightOf = (word) => truth.get(word.text).weight
  const lightestFirst = painted.toSorted((a, b) => weightOf(a) - weightOf(b))
  assert.ok(lightestFirst.at(-1).size > 2 * lightestFirst[0].size, "the heaviest word stands out")
  for (const [i, word] of lightestFirst.entries()) {
    assert.equal(word.color, truth.get(word.text).color, `${word.text} has its writer's color`)
    assert.ok(i === 0 || word.size > lightestFirst[i - 1].size - 1e-5, `${word.text} is too small`)
  }
  return new Set(painted.map((it) => it.text))
}

// Two loops, one of which crosses itself, and a loose line across both.
const drawing = drawingOf(
  [[4, 4], [996, 756], [996, 4], [4, 756]],
  [[500, 150], [700, 380], [500, 610], [300, 380]],
  [[40, 300], [960, 460]],
)

await withPages(async (open) => {
  const stored = { choices: { skips_little_words: false }, drawing }
  const openWith = (words, prelude) =>
    open({ texts: textsOf(words), stored, isAnimated: true, prelude })

  const words = vocabulary()
  let page = await openWith(words)
  const painted = check("Cat", await page.settled(), words)
  assert.deepEqual([...stems, ...giants].filter((text) => !painted.has(text)), [])
  check("Teapot", await page.after(`spy.click("Teapot")`), words)
  check("What they share", await page.after(`spy.type("Emphasis", 0)`), words, 0)

  // That was a pour and a glide. The rest go straight to their places, which is quicker.
  await page.run("spy.reduceMotion()")
  check("The middle", await page.after(`spy.type("Emphasis", 50)`), words)
  for (const container of ["Whale", "Yours", "Heart"]) {
    check(container, await page.after(`spy.click("${container}")`), words)
  }

  check("Their favorites", await page.after(`spy.type("Emphasis", 100)`), words, 100)

  // The same words in capitals have other ink, which has to be measured afresh.
  const loud = words.map((it) => ({ text: it.text.toUpperCase(), counts: [it.counts[0], 0] }))
  await page.after(`spy.type("Second writer's text", "")`)
  const retype = `spy.type("First writer's text", ${JSON.stringify(textsOf(loud)[0])})`
  check("In capitals", await page.after(retype), loud, 100)

  // A container holds far more words if each is one character.
  const characters = Array.from({ length: 3000 }, (_, i) => ({
    text: String.fromCodePoint(0x4e00 + i),
    counts: [Math.ceil((1 + i % 5) * 200 / (i + 1)), Math.floor((i % 7) * 150 / (i + 1))],
  }))
  page = await openWith(characters)
  check("In Chinese", await page.settled(), characters)

  page = await openWith(words, "spy.hidePixels()")
  check("With pixels hidden", await page.settled(), words)

  page = await openWith(words, "spy.breakWorkers()")
  check("With no worker", await page.settled(), words)
})
