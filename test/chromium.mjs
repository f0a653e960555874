// Serves the built site on the loopback address, and drives Chromium through its debugging pipe.
import { spawn } from "node:child_process"
import { once } from "node:events"
import { mkdtemp, readFile, rm } from "node:fs/promises"
import { createServer } from "node:http"
import { tmpdir } from "node:os"
import { extname, join } from "node:path"
import { setTimeout } from "node:timers/promises"

const contentTypes = { ".html": "text/html", ".css": "text/css", ".js": "text/javascript" }

async function serve(folder) {
  const server = createServer(async (request, response) => {
    const path = new URL(request.url, "http://site").pathname.replace(/\/$/, "/index.html")
    const body = await readFile(join(folder, path)).catch(() => null)
    response.writeHead(body ? 200 : 404, { "content-type": contentTypes[extname(path)] ?? "" })
    response.end(body)
  })
  await once(server.listen(0, "127.0.0.1"), "listening")
  return server
}

// Returns a function that sends a command, and waits for its result.
function connect(chromium) {
  const waiting = new Map()
  let lastId = 0, unread = ""
  chromium.stdio[4].setEncoding("utf8").on("data", (text) => {
    const messages = (unread + text).split("\0")
    unread = messages.pop()
    for (const message of messages.map((it) => JSON.parse(it))) waiting.get(message.id)?.(message)
  })
  return (method, params, sessionId) => new Promise((resolve, reject) => {
    waiting.set(++lastId, (it) => it.error ? reject(Error(it.error.message)) : resolve(it.result))
    chromium.stdio[3].write(JSON.stringify({ id: lastId, method, params, sessionId }) + "\0")
  })
}

// Gives `work` a function that opens the site in a fresh tab, with some code run before the page's
// own. That returns a function that evaluates an expression there. `work` also gets a function that
// ends the graphics process, as a driver's reset would, for Chromium to start it again.
export async function withSite(folder, work) {
  const server = await serve(folder)
  const profile = await mkdtemp(join(tmpdir(), "words-poured-"))
  const chromium = spawn(
    process.env.CHROME_PATH ?? process.env.CHROME ?? "chromium",
    [
      // Chromium's sandbox doesn't start as root, and it only opens this site.
      "--headless", "--no-sandbox", "--remote-debugging-pipe", `--user-data-dir=${profile}`,
      "--disable-gpu-process-crash-limit",
    ],
    { stdio: ["ignore", "ignore", "ignore", "pipe", "pipe"], timeout: 600_000 },
  )
  const send = connect(chromium), closed = once(chromium, "close")

  async function open(prelude) {
    const { browserContextId } = await send("Target.createBrowserContext")
    await send("Browser.setDownloadBehavior", { behavior: "deny", browserContextId })
    const { targetId } = await send("Target.createTarget", { url: "about:blank", browserContextId })
    const { sessionId } = await send("Target.attachToTarget", { targetId, flatten: true })
    await send("Page.enable", {}, sessionId)
    await send("Page.addScriptToEvaluateOnNewDocument", { source: prelude }, sessionId)
    await send("Page.navigate", { url: `http://127.0.0.1:${server.address().port}/` }, sessionId)
    return async (expression) => {
      const options = { expression, awaitPromise: true, returnByValue: true }
      const { result, exceptionDetails } = await send("Runtime.evaluate", options, sessionId)
      if (exceptionDetails) throw Error(result.description)
      return result.value
    }
  }

  try {
    const done = work(open, () => send("Browser.crashGpuProcess"))
    await Promise.race([done, closed.then(() => Promise.reject(Error("Chromium ended")))])
  } finally {
    server.close().closeAllConnections()
    send("Browser.close").catch(() => {})
    await closed
    await rm(profile, { recursive: true, force: true, maxRetries: 5 })
  }
}

// Reloads the tab that `run` evaluates expressions in.
export async function reload(run) {
  await run("window.isStale = true; location.reload()")
  while (await run("window.isStale").catch(() => true)) await setTimeout(50)
}
