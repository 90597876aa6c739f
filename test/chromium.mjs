// Serves the built site on the loopback address, and opens it in a headless Chromium.
import { spawn } from "node:child_process"
import { once } from "node:events"
import { mkdtemp, readFile, rm } from "node:fs/promises"
import { createServer } from "node:http"
import { tmpdir } from "node:os"
import { extname, join } from "node:path"
import { fitHelpers } from "./in_tab.mjs"

const types = { ".html": "text/html", ".js": "text/javascript", ".css": "text/css" }

async function serve(folder) {
  const server = createServer(async (request, response) => {
    const path = new URL(request.url, "http://127.0.0.1").pathname.replace(/\/$/, "/index.html")
    const body = await readFile(join(folder, path)).catch(() => null)
    response.writeHead(body ? 200 : 404, { "content-type": types[extname(path)] ?? "text/plain" })
    response.end(body)
  })

  await once(server.listen(0, "127.0.0.1"), "listening")
  return server
}

// Gives a function that makes one call of Chromium's DevTools protocol.
function connect(browser) {
  const waiting = []
  let unread = ""
  browser.stdio[4].setEncoding("utf8").on("data", text => {
    const messages = (unread + text).split("\0")
    unread = messages.pop()
    for (const message of messages.map(JSON.parse)) waiting[message.id]?.(message)
  })

  return async (method, params, sessionId) => {
    const { result, error } = await new Promise(resolve => {
      const id = waiting.push(resolve) - 1
      browser.stdio[3].write(JSON.stringify({ id, method, params, sessionId }) + "\0")
    })

    if (error) throw new Error(`${method}: ${error.message}`)
    return result
  }
}

function launch(profile) {
  // Chromium can't start its sandbox as root. It only ever opens this site.
  const flags = ["--headless", "--remote-debugging-pipe", `--user-data-dir=${profile}`]
  if (process.getuid?.() === 0) flags.push("--no-sandbox")

  // It gets a process group of its own, so that all its parts can be killed at once.
  const browser = spawn(process.env.CHROME_PATH ?? process.env.CHROME ?? "chromium", flags, {
    stdio: ["ignore", "ignore", "ignore", "pipe", "pipe"],
    timeout: 300_000,
    detached: true,
  })

  return { browser, send: connect(browser), closed: once(browser, "close") }
}

const call = (f, args) => `(${f})(...${JSON.stringify(args)})`

async function openTab(send, url, prepare, args) {
  const { targetId } = await send("Target.createTarget", { url: "about:blank" })
  const { sessionId } = await send("Target.attachToTarget", { targetId, flatten: true })
  await send("Page.enable", {}, sessionId)
  for (const source of [call(fitHelpers, []), call(prepare, args)]) {
    await send("Page.addScriptToEvaluateOnNewDocument", { source }, sessionId)
  }

  await send("Page.navigate", { url }, sessionId)
  async function inTab(f, ...args) {
    const options = { expression: call(f, args), awaitPromise: true, returnByValue: true }
    const { result, exceptionDetails } = await send("Runtime.evaluate", options, sessionId)
    if (exceptionDetails) throw new Error(result.description)
    return result.value
  }

  // Only real typing goes in the browser's own history, and only a real command asks to undo it.
  inTab.type = text => send("Input.insertText", { text }, sessionId)
  inTab.sendKey = key => send("Input.dispatchKeyEvent", { type: "keyDown", ...key }, sessionId)
  return inTab
}

// Each session gets a new run of the browser, with the same profile, and ends with it being killed.
//
// A session is given `visit(prepare, ...args)`, which opens the site in a new tab, where `prepare`
// runs before the page does. That gives a function that runs another function in that tab, and
// returns its answer. Both can call the helpers in in_tab.mjs.
export async function withSite(folder, ...sessions) {
  const server = await serve(folder)
  const url = `http://127.0.0.1:${server.address().port}/`
  const profile = await mkdtemp(join(tmpdir(), "chimes-"))
  try {
    for (const session of sessions) {
      const { browser, send, closed } = launch(profile)
      const visit = (prepare = () => {}, ...args) => openTab(send, url, prepare, args)
      const ended = closed.then(() => Promise.reject(new Error("Chromium ended")))
      try {
        await Promise.race([session(visit), ended])
      } finally {
        if (browser.pid && browser.exitCode === null && browser.signalCode === null) {
          process.kill(-browser.pid, "SIGKILL")
        }

        await closed
      }
    }
  } finally {
    server.close()
    await rm(profile, { recursive: true, force: true, maxRetries: 10 })
  }
}
