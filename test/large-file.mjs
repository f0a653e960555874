#!/usr/bin/env node
// Adds a file to the built site that's too large for the browser's real storage.
import assert from "node:assert/strict"
import { withPages } from "./page.mjs"

await withPages(async (open) => {
  const page = await open()
  const lengths = () => page.run(`spy.texts(".length")`)
  await page.settled()
  await page.after(`spy.chooseFile(".writer.first", "tea".padEnd(1000).repeat(6000))`)
  assert.deepEqual(await lengths(), ["6,000 words", "361 words"])
  await page.reload()
  assert.deepEqual(await lengths(), ["0 words", "361 words"], "the sample doesn't come back")
})
