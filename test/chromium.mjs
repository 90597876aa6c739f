// Serves the built site on the loopback address, and opens it in a headless Chromium.
import { spawn } from "node:child_process"
import { once } from "node:events"
import { mkdtemp, readFile, rm } from "node:fs/promises"
import { createServer } from "node:http"
import { tmpdir } from "node:os"
import { extname, join } from "node:path"

const types = { ".html": "text/html", ".js": "text/javascript", ".css": "text/css" }

async function serve(folder) {
  const server = createServer(async (request, response) => {
    const path = new URL(request.url, "http://127.0.0.1").pathname.replace(/\/$/, "/index.html")
    const body = await readFile(join(folder, path)).catch(() => null)
    response.writeHead(body ? 200 : 404, { "content-type": types[extname(path)] ?? "text/plain" })
    response.end(body)
  })

  await once(server.listen(0, "127.0.0.1"), "listening")
  return server
}

// Gives a function that makes one call of Chromium's DevTools protocol.
function connect(browser) {
  const waiting = []
  let unread = ""
  browser.stdio[4].setEncoding("utf8").on("data", text => {
    const messages = (unread + text).split("\0")
    unread = messages.pop()
    for (const message of messages.map(JSON.parse)) waiting[message.id]?.(message)
  })

  return async (method, params, sessionId) => {
    const { result, error } = await new Promise(resolve => {
      const id = waiting.push(resolve) - 1
      browser.stdio[3].write(JSON.stringify({ id, method, params, sessionId }) + "\0")
    })

    if (error) throw new Error(`${method}: ${error.message}`)
    return result
  }
}

// `visit(prepare, ...args)` opens the site in a new tab, where `prepare` runs before the page does.
// It gives a function that runs another function in that tab, and returns its answer.
export async function withSite(folder, use) {
  const server = await serve(folder)
  const profile = await mkdtemp(join(tmpdir(), "chimes-"))

  // Chromium can't start its sandbox as root. It only ever opens this site.
  const flags = ["--headless", "--remote-debugging-pipe", `--user-data-dir=${profile}`]
  if (process.getuid?.() === 0) flags.push("--no-sandbox")
  const browser = spawn(process.env.CHROME_PATH ?? process.env.CHROME ?? "chromium", flags, {
    stdio: ["ignore", "ignore", "ignore", "pipe", "pipe"],
    timeout: 300_000,
  })

  const send = connect(browser)
  const closed = once(browser, "close")
  const call = (f, args) => `(${f})(...${JSON.stringify(args)})`

  async function visit(prepare, ...args) {
    const { targetId } = await send("Target.createTarget", { url: "about:blank" })
    const { sessionId } = await send("Target.attachToTarget", { targetId, flatten: true })
    await send("Page.enable", {}, sessionId)
    await send("Page.addScriptToEvaluateOnNewDocument", { source: call(prepare, args) }, sessionId)
    await send("Page.navigate", { url: `http://127.0.0.1:${server.address().port}/` }, sessionId)
    return async (f, ...args) => {
      const options = { expression: call(f, args), awaitPromise: true, returnByValue: true }
      const { result, exceptionDetails } = await send("Runtime.evaluate", options, sessionId)
      if (exceptionDetails) throw new Error(result.description)
      return result.value
    }
  }

  try {
    await Promise.race([use(visit), closed.then(() => Promise.reject(new Error("Chromium ended")))])
  } finally {
    browser.kill()
    await closed
    server.close()
    await rm(profile, { recursive: true, force: true, maxRetries: 10 })
  }
}
