#!/usr/bin/env node
// Restarts the browser's graphics process under the built site. That wipes each canvas, and makes
// its pen forget its settings.
import assert from "node:assert/strict"
import { readFile } from "node:fs/promises"
import { setTimeout } from "node:timers/promises"
import { reload, withSite } from "./chromium.mjs"

const spy = await readFile(new URL("spy.js", import.meta.url), "utf8")

// A change can replace the page's canvas, so a spare one tells how far a restart has got.
const prelude = `${spy}; spy.reduceMotion()
  const spare = document.createElement("canvas").getContext("2d")
  function next(event) {
    spare.fillRect(0, 0, 1, 1)
    return new Promise((resolve) => spare.canvas.addEventListener(event, resolve))
  }`

const loop = [[100, 100], [900, 150], [500, 700]].map(([x, y]) => ({ x, y }))
const withLoop = `${prelude}; localStorage.draft = '${JSON.stringify({ strokes: [loop] })}'`

const toggleLittleWords = `document.querySelector(".texts [type=checkbox]").click()`
const padIsPainted = `spy.until(() => document.querySelector(".pad canvas")?.width > 300)`

await withSite(process.env.SITE, async (open, restartGraphics) => {
  let run
  const after = (change) => run(`spy.after(() => { ${change} })`)
  const pixels = () => run("spy.pixels()")

  // Begins the work in the page as the restart is asked for, and gives its answer once that's over.
  async function restartDuring(work) {
    await run(`void (window.done = Promise.all([
      next("contextrestored"),
      (async () => { ${work} })(),
    ]))`)
    await restartGraphics()
    return (await run("window.done"))[1]
  }

  async function expectPixels(expected, rule) {
    const deadline = performance.now() + 10_000
    while (await pixels() !== expected) {
      assert.ok(performance.now() < deadline, rule)
      await setTimeout(100)
    }
  }

  async function expectToComeBack(what) {
    const before = await pixels()
    await restartDuring("")
    await expectPixels(before, `${what} comes back by itself`)
  }

  async function expectClearAfter(change) {
    assert.deepEqual((await after(change)).faults, [])
    assert.deepEqual((await run("spy.saved()")).faults, [])
  }

  async function expectSameAfterReload() {
    const before = await pixels()
    await reload(run)
    await run("spy.settled()")
    assert.equal(await pixels(), before, "the picture is the one that a reload gives")
  }

  for (const restarts of [1, 2]) {
    run = await open(prelude)
    await run("spy.settled()")
    for (let i = 0; i < restarts; i++) await expectToComeBack("the picture")
    await expectClearAfter(toggleLittleWords)
    const cat = await pixels()
    await expectClearAfter(`spy.click("Heart")`)
    await expectSameAfterReload()
    await after(`spy.click("Cat")`)
    assert.equal(await pixels(), cat, "so was the cat")
  }

  run = await open(withLoop)
  await run("spy.settled()")
  await run(`spy.click("Draw"); ${padIsPainted}`)
  await expectToComeBack("the drawing")

  // Whatever is done, and at whatever stage of a restart, the page ends up with the pixels that it
  // has when there's no restart. Each new text has words that haven't been measured yet.
  const changes = [
    `spy.type("First writer's text", "quay quay fjord jiffy")`,
    `spy.click("Whale")`,
    `spy.click("Draw")`,
    `spy.click("Pour the words in")`,
    `spy.type("Second writer's text", "glyph glyph Wm nghiệng")`,
  ]

  async function openSmall() {
    run = await open(`${withLoop}
      localStorage["first-writer"] = localStorage["second-writer"] = '{"text": "tea tea jam"}'`)
    await run("spy.settled()")
  }

  await openSmall()
  const undisturbed = []
  for (const change of changes) {
    await (change.includes("Draw") ? run(`${change}; ${padIsPainted}`) : after(change))
    undisturbed.push(await pixels())
  }
  const file = await run("spy.savedFile()")

  // What the work waits for, from when the restart is asked for.
  const stages = {
    "just before a restart": "",
    "as a restart begins": "await new Promise((resolve) => setTimeout(resolve, 20))",
    "while the canvas is lost": `await next("contextlost")`,
    "as the canvas comes back": `await next("contextrestored")`,
  }

  for (const [stage, wait] of Object.entries(stages)) {
    await openSmall()
    for (const [i, change] of changes.entries()) {
      await restartDuring(`${wait}; ${change}`)
      await expectPixels(undisturbed[i], `${change} gives the same picture ${stage}`)
    }
    const saved = await restartDuring(`${wait}; return spy.savedFile()`)
    assert.equal(saved, file, `the same file is saved ${stage}`)
  }
})
