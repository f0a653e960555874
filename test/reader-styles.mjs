#!/usr/bin/env node
// Adds a reader's own styles to the built site, as a reading aid does. The page should take them,
// and the picture should have the very pixels that it has without them.
import assert from "node:assert/strict"
import { readFile } from "node:fs/promises"
import { withSite } from "./chromium.mjs"

const spy = await readFile(new URL("spy.js", import.meta.url), "utf8")

const addStyle = (css) => `{
  const sheet = new CSSStyleSheet()
  sheet.replaceSync(${JSON.stringify(css)})
  document.adoptedStyleSheets = [sheet]
}`
const forAll = (...settings) => `* { ${settings.map((it) => `${it} !important`).join("; ")} }`

const spaced = forAll("letter-spacing: .12em")
const allSpaced = forAll("letter-spacing: .12em", "word-spacing: .16em", "line-height: 1.5")

await withSite(process.env.SITE, async (open) => {
  let run

  async function pixelsAfter(change) {
    await run(`spy.after(() => { ${change} })`)
    return run("spy.pixels()")
  }

  async function openWith(css) {
    run = await open(`${spy}; spy.reduceMotion(); ${addStyle(css)}`)
    await run("spy.settled()")
    return run("spy.pixels()")
  }

  const pourInto = (container) => pixelsAfter(`spy.click("${container}")`)
  const headingSpacing = () => run(`getComputedStyle(document.querySelector("h1")).letterSpacing`)

  const cat = await openWith(""), heart = await pourInto("Heart")
  for (const css of [spaced, allSpaced]) {
    assert.equal(await openWith(css), cat, `the cat is the same with ${css}`)
    assert.equal(await pourInto("Heart"), heart, `the heart is the same with ${css}`)
    assert.ok(parseFloat(await headingSpacing()) > 3, "the heading is still spaced")

    await openWith("")
    await run(addStyle(css))
    assert.equal(await pourInto("Heart"), heart, `the heart is the same once ${css} is added`)
  }
})
