// Serves the built site and drives Chromium, for the settings and faults that test_tabs hasn't got.
import { spawn } from "node:child_process"
import { once } from "node:events"
import { mkdtemp, readFile, rm } from "node:fs/promises"
import { createServer } from "node:http"
import { tmpdir } from "node:os"
import { join } from "node:path"

function serve(request, response) {
  const path = request.url === "/" ? "/index.html" : request.url
  const type = path.endsWith(".js") ? "text/javascript" : "text/html"
  readFile(join(process.env.SITE, path)).then(
    body => response.writeHead(200, { "content-type": type }).end(body),
    () => response.writeHead(404, { "content-type": type }).end("<!doctype html><body>"),
  )
}

// Returns a function that sends a DevTools command, and gives its result.
function connect(browser) {
  const waiting = new Map()
  let unread = "", sent = 0
  browser.stdio[4].setEncoding("utf8").on("data", text => {
    const messages = (unread + text).split("\0")
    unread = messages.pop()
    for (const message of messages.map(it => JSON.parse(it))) waiting.get(message.id)?.(message)
  })

  return async (method, params = {}, sessionId) => {
    browser.stdio[3].write(JSON.stringify({ id: ++sent, method, params, sessionId }) + "\0")
    const { result, error } = await new Promise(resolve => waiting.set(sent, resolve))
    if (error) throw new Error(`${method}: ${error.message}`)
    return result
  }
}

// This runs in each page. Its frames come only from `play`, four to a second of the show's time,
// so no result depends on the machine's speed. `play(0)` is one frame in which no time passes.
function takeOverFrames() {
  let now = 0, waiting = []
  window.requestAnimationFrame = callback => waiting.push(callback)
  window.play = async seconds => {
    const settle = () => new Promise(resolve => setTimeout(resolve))
    while (waiting.length === 0) await settle()
    for (let frame = 0; frame < Math.max(4 * seconds, 1); frame++) {
      if (seconds > 0) now += 250
      for (const callback of waiting.splice(0)) callback(now)
      await settle()
    }
  }

  window.press = keys => {
    const page = document.querySelector("main")
    for (const key of keys) page.dispatchEvent(new KeyboardEvent("keydown", { key, bubbles: true }))
  }
}

// Calls `use` with a blank tab of 1280 by 800, in a browser of its own that has nothing saved.
export async function withTab(flags, use) {
  const server = createServer(serve).listen(0, "127.0.0.1")
  const profile = await mkdtemp(join(tmpdir(), "chromium-"))
  const browser = spawn(
    process.env.CHROME_PATH ?? "chromium",
    [
      "--headless", "--remote-debugging-pipe", `--user-data-dir=${profile}`, ...flags,
      ...(process.getuid() === 0 ? ["--no-sandbox"] : []),
    ],
    { stdio: ["ignore", "ignore", "ignore", "pipe", "pipe"] },
  )

  const command = connect(browser), ended = once(browser, "exit")
  try {
    const { targetId } = await command("Target.createTarget", { url: "about:blank" })
    const { sessionId } = await command("Target.attachToTarget", { targetId, flatten: true })
    const send = (method, params) => command(method, params, sessionId)

    // Calls a function in the page. It can use nothing from the script but its arguments.
    async function run(code, ...args) {
      const expression = `(${code})(...${JSON.stringify(args)})`
      const reply = await send("Runtime.evaluate", { expression, awaitPromise: true, returnByValue: true })
      if (reply.exceptionDetails) throw new Error(reply.exceptionDetails.exception.description)
      return reply.result.value
    }

    async function visit(path) {
      await send("Page.navigate", { url: `http://127.0.0.1:${server.address().port}${path}` })
      await run(() => document.readyState === "complete" || new Promise(it => onload = () => it()))
    }

    await send("Page.enable")
    await send("Page.addScriptToEvaluateOnNewDocument", { source: `(${takeOverFrames})()` })
    await send("Emulation.setDeviceMetricsOverride", { width: 1280, height: 800, deviceScaleFactor: 1, mobile: false })
    await use({ command, send, run, visit })
  } finally {
    command("Browser.close")
    await ended
    server.close()
    await rm(profile, { recursive: true, force: true, maxRetries: 5 })
  }
}
