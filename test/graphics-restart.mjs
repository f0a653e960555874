#!/usr/bin/env node
// Restarts the browser's graphics process under the built site. That wipes each canvas, and makes
// its pen forget its settings.
import assert from "node:assert/strict"
import { readFile } from "node:fs/promises"
import { setTimeout } from "node:timers/promises"
import { reload, withSite } from "./chromium.mjs"

const spy = await readFile(new URL("spy.js", import.meta.url), "utf8")

const prelude = `${spy}; spy.reduceMotion()
  window.restorations = 0
  addEventListener("contextrestored", () => restorations++, { capture: true })`

const toggleLittleWords = `document.querySelector(".texts [type=checkbox]").click()`

const loop = [[100, 100], [900, 150], [500, 700]].map(([x, y]) => ({ x, y }))

await withSite(process.env.SITE, async (open, restartGraphics) => {
  let run
  const after = (change) => run(`spy.after(() => { ${change} })`)
  const pixels = () => run("spy.pixels()")

  async function restart() {
    const count = await run("restorations")
    await restartGraphics()
    await run(`spy.until(() => restorations > ${count})`)
  }

  async function expectPixels(expected, rule) {
    const deadline = performance.now() + 10_000
    while (await pixels() !== expected) {
      assert.ok(performance.now() < deadline, rule)
      await setTimeout(100)
    }
  }

  async function expectToComeBack(what) {
    const before = await pixels()
    await restart()
    await expectPixels(before, `${what} comes back by itself`)
  }

  async function expectClearAfter(change) {
    assert.deepEqual((await after(change)).faults, [])
    assert.deepEqual((await run("spy.saved()")).faults, [])
  }

  async function expectSameAfterReload() {
    const before = await pixels()
    await reload(run)
    await run("spy.settled()")
    assert.equal(await pixels(), before, "the picture is the one that a reload gives")
  }

  for (const restarts of [1, 2]) {
    run = await open(prelude)
    await run("spy.settled()")
    for (let i = 0; i < restarts; i++) await expectToComeBack("the picture")
    await expectClearAfter(toggleLittleWords)
    const cat = await pixels()
    await expectClearAfter(`spy.click("Heart")`)
    await expectSameAfterReload()
    await after(`spy.click("Cat")`)
    assert.equal(await pixels(), cat, "so was the cat")
  }

  run = await open(`${prelude}; localStorage.draft = '${JSON.stringify({ strokes: [loop] })}'`)
  await run("spy.settled()")
  await run(`spy.click("Draw"); spy.until(() => document.querySelector(".pad canvas")?.width > 300)`)
  await expectToComeBack("the drawing")
})
