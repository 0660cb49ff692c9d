// Serves the built site on the loopback address, and runs code in it in a headless Chromium.
import { spawn } from "node:child_process"
import { once } from "node:events"
import { existsSync } from "node:fs"
import { mkdtemp, readFile, rm } from "node:fs/promises"
import { createServer } from "node:http"
import { tmpdir } from "node:os"
import { delimiter, extname, join } from "node:path"

const timeLimitMs = 240_000
const contentTypes = { ".html": "text/html", ".js": "text/javascript", ".svg": "image/svg+xml" }

// Runs `setup` before the page's own script, and returns the value of `expression` once it's loaded.
export function runInPage(site, address, setup, expression) {
  return withPage(site, address, setup, page => page.evaluate(expression))
}

// The same, for `steps` that evaluate several things, or send commands of the DevTools protocol.
export async function withPage(site, address, setup, steps) {
  const program = findChromium()
  const profile = await mkdtemp(join(tmpdir(), "bilge-"))
  const server = await serve(site)
  const chromium = launch(program, profile)
  const closed = once(chromium, "close")
  try {
    const { send, next } = connect(chromium, closed)
    const { targetId } = await send("Target.createTarget", { url: "about:blank" })
    const { sessionId } = await send("Target.attachToTarget", { targetId, flatten: true })
    await send("Page.enable", {}, sessionId)
    await send("Page.addScriptToEvaluateOnNewDocument", { source: setup }, sessionId)
    const url = `http://127.0.0.1:${server.address().port}${address}`
    await Promise.all([next("Page.frameNavigated"), send("Page.navigate", { url }, sessionId)])

    async function evaluate(expression) {
      const request = { expression, awaitPromise: true, returnByValue: true }
      const { result, exceptionDetails } = await send("Runtime.evaluate", request, sessionId)
      if (exceptionDetails) throw new Error(result.description)
      return result.value
    }

    return await steps({ evaluate, send: (method, params) => send(method, params, sessionId) })
  } finally {
    chromium.kill()
    await closed
    server.close()
    await rm(profile, { recursive: true, maxRetries: 10 })
  }
}

async function serve(site) {
  const server = createServer(async (request, response) => {
    const { pathname } = new URL(request.url, "http://127.0.0.1")
    const file = join(site, pathname === "/" ? "index.html" : pathname)
    const body = await readFile(file).catch(() => null)
    response.writeHead(body ? 200 : 404, { "content-type": contentTypes[extname(file)] ?? "" })
    response.end(body)
  })
  await once(server.listen(0, "127.0.0.1"), "listening")
  return server
}

function findChromium() {
  const names = ["chromium", "chromium-browser", "google-chrome"]
  const onPath = process.env.PATH.split(delimiter).flatMap(dir => names.map(name => join(dir, name)))
  const program = process.env.CHROME || process.env.CHROME_PATH || onPath.find(existsSync)
  if (!program) throw new Error("Chromium isn't on PATH, and CHROME_PATH isn't set")
  return program
}

function launch(program, profile) {
  const flags = [
    "--headless",
    "--remote-debugging-pipe",
    "--disable-background-networking",
    "--disable-gpu",
    `--user-data-dir=${profile}`,
  ]

  // Chromium has no sandbox for root. It only ever opens this project's own page.
  if (process.getuid() === 0) flags.push("--no-sandbox")
  const stdio = ["ignore", "ignore", "ignore", "pipe", "pipe"]
  return spawn(program, flags, { stdio, timeout: timeLimitMs })
}

// Speaks the DevTools protocol, in which each message is JSON that ends with a zero byte.
function connect(chromium, closed) {
  const [, , , input, output] = chromium.stdio
  const waiting = new Map()
  let unread = ""
  let lastId = 0
  output.setEncoding("utf8").on("data", chunk => {
    const [rest, ...later] = chunk.split("\0")
    unread += rest
    for (const start of later) {
      const message = JSON.parse(unread)
      waiting.get(message.id ?? message.method)?.(message)
      unread = start
    }
  })

  async function next(key) {
    const message = await Promise.race([
      new Promise(resolve => waiting.set(key, resolve)),
      closed.then(() => ({ error: { message: "Chromium ended, or ran out of time" } })),
    ])
    if (message.error) throw new Error(message.error.message)
    return message.result
  }

  function send(method, params, sessionId) {
    input.write(JSON.stringify({ id: ++lastId, method, params, sessionId }) + "\0")
    return next(lastId)
  }

  return { send, next }
}
