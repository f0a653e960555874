#!/usr/bin/env node
// Adds a reader's own styles to the built site, as a reading aid does. The page should take them,
// and the picture should have the very pixels that it has without them.
import assert from "node:assert/strict"
import { withPages } from "./page.mjs"

const addStyle = (css) => `{
  const sheet = new CSSStyleSheet()
  sheet.replaceSync(${JSON.stringify(css)})
  document.adoptedStyleSheets = [sheet]
}`
const forAll = (...settings) => `* { ${settings.map((it) => `${it} !important`).join("; ")} }`

const spaced = forAll("letter-spacing: .12em")
const allSpaced = forAll("letter-spacing: .12em", "word-spacing: .16em", "line-height: 1.5")

// These are the other ways in which a style can change how text is set.
const others = [
  forAll("letter-spacing: -1px"),
  forAll("font: italic small-caps 300 condensed 20px/2 monospace"),
  forAll("font-size-adjust: .7"),
  forAll("font-kerning: none", "font-variant-ligatures: none", "text-rendering: optimizeSpeed"),
  forAll(`font-feature-settings: "smcp", "kern" 0`, `font-variation-settings: "wght" 100`),
  forAll("font-variant: oldstyle-nums super", "font-synthesis: none"),
  forAll("text-transform: uppercase", "direction: rtl", "text-align: right"),
  forAll("color: red", "text-shadow: 2px 2px red", "-webkit-text-stroke: 2px red"),

  // A browser's own user style sheet outranks any rule of the page's, as this does.
  `@layer { :not(#a#b#c) { letter-spacing: .12em !important } }`,
]

await withPages(async (open) => {
  let page

  async function openWith(css) {
    page = await open({ prelude: addStyle(css) })
    await page.settled()
    return page.pixels()
  }

  async function pourInto(container) {
    await page.after(`spy.click("${container}")`)
    return page.pixels()
  }

  const headingSpacing = () =>
    page.run(`getComputedStyle(document.querySelector("h1")).letterSpacing`)

  const cat = await openWith(""), heart = await pourInto("Heart")
  for (const css of [spaced, allSpaced]) {
    assert.equal(await openWith(css), cat, `the cat is the same with ${css}`)
    assert.equal(await pourInto("Heart"), heart, `the heart is the same with ${css}`)
    assert.ok(parseFloat(await headingSpacing()) > 3, "the heading is still spaced")

    await openWith("")
    await page.run(addStyle(css))
    assert.equal(await pourInto("Heart"), heart, `the heart is the same once ${css} is added`)
  }

  const changed = []
  for (const css of others) {
    if (await openWith(css) !== cat) changed.push(css)
  }
  assert.deepEqual(changed, [], "no style changes the picture")
})
