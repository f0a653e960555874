// The setup and the checks that the scripts share. Each opens the built site with spy.js in it.
import assert from "node:assert/strict"
import { readFile } from "node:fs/promises"
import { reload, withSite } from "./chromium.mjs"

const spy = await readFile(new URL("spy.js", import.meta.url), "utf8")

// A stored drawing. Each stroke is a list of [x, y], in the picture's units.
export const drawingOf = (...strokes) =>
  ({ strokes: strokes.map((corners) => corners.map(([x, y]) => ({ x, y }))) })

// The two texts, from words that each have a count for both writers.
export const textsOf = (words) =>
  [0, 1].map((side) => words.map((it) => `${it.text} `.repeat(it.counts[side])).join(""))

function preludeFor({ texts, stored = {}, isAnimated = false, prelude = "" }) {
  const writers = texts && {
    "first-writer": { name: "Ann", text: texts[0] },
    "second-writer": { name: "Bo", text: texts[1] },
  }
  return `${spy}
    ${isAnimated ? "" : "spy.reduceMotion()"}
    for (const [key, value] of Object.entries(${JSON.stringify({ ...writers, ...stored })})) {
      localStorage.setItem(key, JSON.stringify(value))
    }
    ${prelude}`
}

class Page {
  // `run` evaluates an expression in the page.
  constructor(run) { this.run = run }

  // These three wait for the words to settle, and say what the page then shows.
  settled() { return this.run("spy.settled()") }
  after(change) { return this.run(`spy.after(() => { ${change} })`) }
  async reload() {
    await reload(this.run)
    return this.settled()
  }

  pixels() { return this.run("spy.pixels()") }

  // Checks that each of the words is painted or listed, that no other is, and that the saved
  // picture has the same ones as the screen. Both have to be clear. Returns the painted words.
  async checkPicture({ painted, listed, faults }, words) {
    assert.deepEqual(faults, [])
    const shown = painted.map((it) => it.text)
    assert.deepEqual([...shown, ...listed].sort(), words.toSorted())
    assert.deepEqual(await this.run("spy.saved()"), { painted: shown, faults: [] })
    return shown
  }
}

// Gives `work` a function that opens a Page in a fresh tab, and one that restarts the graphics
// process. A page has the sample and reduced motion, unless these options say otherwise:
//
// - `texts` has Ann's text and Bo's.
// - `stored` has anything else for the browser's storage, by its key.
// - `isAnimated` lets the words pour and glide.
// - `prelude` is code to run before the page's own.
export function withPages(work) {
  return withSite(process.env.SITE, (openTab, restartGraphics) => {
    const open = async (options = {}) => new Page(await openTab(preludeFor(options)))
    return work(open, restartGraphics)
  })
}
