#!/usr/bin/env node
// Restarts the browser's graphics process under the built site. That wipes each canvas, and makes
// its pen forget its settings.
import assert from "node:assert/strict"
import { setTimeout } from "node:timers/promises"
import { drawingOf, withPages } from "./page.mjs"

// A change can replace the page's canvas, so a spare one tells how far a restart has got.
const prelude = `
  const spare = document.createElement("canvas").getContext("2d")
  function next(event) {
    spare.fillRect(0, 0, 1, 1)
    return new Promise((resolve) => spare.canvas.addEventListener(event, resolve))
  }`

const withLoop = { draft: drawingOf([[100, 100], [900, 150], [500, 700]]) }

const padIsPainted = `spy.until(() => document.querySelector(".pad canvas")?.width > 300)`

await withPages(async (open, restartGraphics) => {
  let page

  async function openWith(options) {
    page = await open({ prelude, ...options })
    await page.settled()
  }

  // Begins the work in the page as the restart is asked for, and gives its answer once that's over.
  async function restartDuring(work) {
    await page.run(`void (window.done = Promise.all([
      next("contextrestored"),
      (async () => { ${work} })(),
    ]))`)
    await restartGraphics()
    return (await page.run("window.done"))[1]
  }

  async function expectPixels(expected, rule) {
    const deadline = performance.now() + 10_000
    while (await page.pixels() !== expected) {
      assert.ok(performance.now() < deadline, rule)
      await setTimeout(100)
    }
  }

  async function expectToComeBack(what) {
    const before = await page.pixels()
    await restartDuring("")
    await expectPixels(before, `${what} comes back by itself`)
  }

  async function expectClearAfter(change) {
    assert.deepEqual((await page.after(change)).faults, [])
    assert.deepEqual((await page.run("spy.saved()")).faults, [])
  }

  async function expectSameAfterReload() {
    const before = await page.pixels()
    await page.reload()
    assert.equal(await page.pixels(), before, "the picture is the one that a reload gives")
  }

  for (const restarts of [1, 2]) {
    await openWith({})
    for (let i = 0; i < restarts; i++) await expectToComeBack("the picture")
    await expectClearAfter(`spy.toggle("Skip little words")`)
    const cat = await page.pixels()
    await expectClearAfter(`spy.click("Heart")`)
    await expectSameAfterReload()
    await page.after(`spy.click("Cat")`)
    assert.equal(await page.pixels(), cat, "so was the cat")
  }

  await openWith({ stored: withLoop })
  await page.run(`spy.click("Draw"); ${padIsPainted}`)
  await expectToComeBack("the drawing")

  // Whatever is done, and at whatever stage of a restart, the page ends up with the pixels that it
  // has when there's no restart. Each new text has words that haven't been measured yet.
  const changes = [
    `spy.type("First writer's text", "quay quay fjord jiffy")`,
    `spy.click("Whale")`,
    `spy.click("Draw")`,
    `spy.click("Pour the words in")`,
    `spy.type("Second writer's text", "glyph glyph Wm nghiệng")`,
  ]

  const openSmall = () => openWith({ stored: withLoop, texts: ["tea tea jam", "tea tea jam"] })

  await openSmall()
  const undisturbed = []
  for (const change of changes) {
    await (change.includes("Draw") ? page.run(`${change}; ${padIsPainted}`) : page.after(change))
    undisturbed.push(await page.pixels())
  }
  const file = await page.run("spy.savedFile()")

  // What the work waits for, from when the restart is asked for.
  const stages = {
    "just before a restart": "",
    "as a restart begins": "await new Promise((resolve) => setTimeout(resolve, 20))",
    "while the canvas is lost": `await next("contextlost")`,
    "as the canvas comes back": `await next("contextrestored")`,
  }

  for (const [stage, wait] of Object.entries(stages)) {
    await openSmall()
    for (const [i, change] of changes.entries()) {
      await restartDuring(`${wait}; ${change}`)
      await expectPixels(undisturbed[i], `${change} gives the same picture ${stage}`)
    }
    const saved = await restartDuring(`${wait}; return spy.savedFile()`)
    assert.equal(saved, file, `the same file is saved ${stage}`)
  }
})
