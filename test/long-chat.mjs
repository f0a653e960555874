#!/usr/bin/env node
// Brings long chats into the built site as files, with the browser's real storage.
import assert from "node:assert/strict"
import { withPages } from "./page.mjs"

const chatOf = (count, messages) =>
  Array.from({ length: count }, (_, i) => `31/12/2026, 21:05 - ${messages[i % messages.length]}\n`)
    .join("")

await withPages(async (open) => {
  let page
  const lengths = () => page.run(`spy.texts(".length")`)

  // Returns the senders that were listed.
  async function bringIn(chat) {
    page = await open()
    await page.settled()
    const start = performance.now()
    const senders = await page.run(`spy.addChat(${JSON.stringify(chat)})`)
    await page.after(`spy.click("Bring it in")`)
    const seconds = (performance.now() - start) / 1000
    console.log(`${senders.join(" ")} took ${seconds.toFixed(1)} s.`)
    assert.ok(seconds < 30, "it comes in within seconds, even on a busy machine")
    return senders
  }

  const couple = ["Ann: see you at home soon", "Bo: love you 😘"]
  const senders = await bringIn(chatOf(50_000, couple))
  assert.deepEqual(senders, ["Ann", "25,000 messages", "Bo", "25,000 messages"])
  assert.deepEqual(await lengths(), ["125,000 words", "50,000 words"])
  await page.reload()
  assert.deepEqual(await lengths(), ["125,000 words", "50,000 words"])
  await page.after(`spy.toggle("Count emoji")`)
  assert.deepEqual(await lengths(), ["125,000 words", "75,000 words"])
  await page.reload()
  assert.deepEqual(await lengths(), ["125,000 words", "75,000 words"])

  await bringIn(chatOf(300, [...couple, "Cy: zebra"]))
  const kept = await page.run(
    "JSON.stringify([localStorage, sessionStorage, history.state, document.body.outerHTML])",
  )
  assert.ok(kept.includes("see you at home") && !/zebra|31\/12/.test(kept))
  assert.deepEqual(await page.run("indexedDB.databases()"), [])
})
