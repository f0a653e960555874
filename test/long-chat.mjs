#!/usr/bin/env node
// Brings long chats into the built site as files, with the browser's real storage.
import assert from "node:assert/strict"
import { readFile } from "node:fs/promises"
import { reload, withSite } from "./chromium.mjs"

const spy = await readFile(new URL("spy.js", import.meta.url), "utf8")

const chatOf = (count, messages) =>
  Array.from({ length: count }, (_, i) => `31/12/2026, 21:05 - ${messages[i % messages.length]}\n`)
    .join("")

await withSite(process.env.SITE, async (open) => {
  let run
  const after = (change) => run(`spy.after(() => { ${change} })`)
  const lengths = () => run(`spy.texts(".length")`)

  // Returns the senders that were listed.
  async function bringIn(chat) {
    run = await open(`${spy}; spy.reduceMotion()`)
    await run("spy.settled()")
    const start = performance.now()
    const senders = await run(`spy.addChat(${JSON.stringify(chat)})`)
    await after(`spy.click("Bring it in")`)
    const seconds = (performance.now() - start) / 1000
    console.log(`${senders.join(" ")} took ${seconds.toFixed(1)} s.`)
    assert.ok(seconds < 30, "it comes in within seconds, even on a busy machine")
    return senders
  }

  async function reopen() {
    await reload(run)
    await run("spy.settled()")
  }

  const couple = ["Ann: see you at home soon", "Bo: love you 😘"]
  const senders = await bringIn(chatOf(50_000, couple))
  assert.deepEqual(senders, ["Ann", "25,000 messages", "Bo", "25,000 messages"])
  assert.deepEqual(await lengths(), ["125,000 words", "50,000 words"])
  await reopen()
  assert.deepEqual(await lengths(), ["125,000 words", "50,000 words"])
  await after(`document.querySelectorAll(".texts [type=checkbox]")[1].click()`)
  assert.deepEqual(await lengths(), ["125,000 words", "75,000 words"])
  await reopen()
  assert.deepEqual(await lengths(), ["125,000 words", "75,000 words"])

  await bringIn(chatOf(300, [...couple, "Cy: zebra"]))
  const kept = await run(
    "JSON.stringify([localStorage, sessionStorage, history.state, document.body.outerHTML])",
  )
  assert.ok(kept.includes("see you at home") && !/zebra|31\/12/.test(kept))
  assert.deepEqual(await run("indexedDB.databases()"), [])
})
