// Serves the built site on the loopback address, and drives it in Chromium by the DevTools protocol.
import { spawn } from "node:child_process"
import { once } from "node:events"
import { mkdtempSync, readFileSync, rmSync } from "node:fs"
import { createServer } from "node:http"
import { tmpdir } from "node:os"
import { extname, join } from "node:path"

const types = { ".html": "text/html", ".js": "text/javascript", ".svg": "image/svg+xml" }

async function serve(site) {
  const server = createServer((request, reply) => {
    const path = new URL(request.url, "http://site").pathname.replace(/\/$/, "/index.html")
    try {
      const body = readFileSync(join(site, path))
      reply.writeHead(200, { "content-type": types[extname(path)] ?? "text/plain" }).end(body)
    } catch {
      reply.writeHead(404).end()
    }
  })

  await once(server.listen(0, "127.0.0.1"), "listening")
  return server
}

// Calls `use` with a tab, and stops the browser and the server afterward.
export async function withTab(site, use) {
  const server = await serve(site)
  const profile = mkdtempSync(join(tmpdir(), "street-fair-"))
  const flags = ["--headless", "--remote-debugging-pipe", `--user-data-dir=${profile}`]
  if (process.env.STET_NO_BROWSER_SANDBOX === "1") flags.push("--no-sandbox")
  const browser = spawn(process.env.CHROME_PATH ?? process.env.CHROME ?? "chromium", flags, {
    stdio: ["ignore", "ignore", "ignore", "pipe", "pipe"],
  })

  const waiting = new Map()
  let unread = "", lastId = 0, sessionId
  browser.stdio[4].setEncoding("utf8").on("data", text => {
    const messages = (unread + text).split("\0")
    unread = messages.pop()
    for (const message of messages.map(text => JSON.parse(text))) {
      waiting.get(message.id ?? message.method)?.(message)
    }
  })

  const next = key => new Promise(resolve => waiting.set(key, resolve))

  async function send(method, params = {}) {
    const id = ++lastId
    browser.stdio[3].write(JSON.stringify({ id, method, params, sessionId }) + "\0")
    const { result, error } = await next(id)
    if (error) throw new Error(`${method}: ${error.message}`)
    return result
  }

  // Calls a function in the page.
  async function run(code, ...values) {
    const expression = `(${code})(...${JSON.stringify(values)})`
    const reply = await send("Runtime.evaluate", { expression, awaitPromise: true, returnByValue: true })
    if (reply.exceptionDetails) throw new Error(reply.result.description)
    return reply.result.value
  }

  const settle = () => run(() => new Promise(done => requestAnimationFrame(() => setTimeout(done))))

  async function visit(address) {
    const loaded = next("Page.loadEventFired")
    await send("Page.navigate", { url: `http://127.0.0.1:${server.address().port}${address}` })
    await loaded
    await settle()
  }

  try {
    const { targetId } = await send("Target.createTarget", { url: "about:blank" })
    sessionId = (await send("Target.attachToTarget", { targetId, flatten: true })).sessionId
    await send("Page.enable")
    await send("Emulation.setFocusEmulationEnabled", { enabled: true })
    await use({ send, run, settle, visit })
  } finally {
    sessionId = undefined
    await Promise.all([once(browser, "exit"), send("Browser.close")])
    server.close()
    rmSync(profile, { recursive: true, force: true, maxRetries: 5 })
  }
}
