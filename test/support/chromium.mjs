// Opens the built site in a Chromium whose canvases are on a GPU, which is drawn in software.
import { spawn } from "node:child_process"
import { once } from "node:events"
import { mkdtempSync, readFileSync, rmSync } from "node:fs"
import { createServer } from "node:http"
import { tmpdir } from "node:os"
import { extname, join } from "node:path"

const types = { ".html": "text/html", ".js": "text/javascript", ".css": "text/css" }

// It's shown nothing but this site, so it does without the sandbox, which some machines lack.
const flags = [
  "--headless",
  "--no-sandbox",
  "--remote-debugging-pipe",
  "--use-gl=angle",
  "--use-angle=swiftshader",
  "--enable-unsafe-swiftshader",
  "--ignore-gpu-blocklist",
  "--enable-gpu-rasterization",
]

async function serve(site) {
  const server = createServer((request, response) => {
    const path = request.url === "/" ? "/index.html" : request.url
    try {
      const body = readFileSync(join(site, path))
      response.writeHead(200, { "content-type": types[extname(path)] ?? "image/svg+xml" }).end(body)
    } catch {
      response.writeHead(404).end()
    }
  })
  await once(server.listen(0, "127.0.0.1"), "listening")
  return server
}

// Returns a function that sends one DevTools command.
function connect(chromium) {
  const waiting = []
  let unread = ""
  chromium.stdio[4].setEncoding("utf8").on("data", text => {
    const messages = (unread + text).split("\0")
    unread = messages.pop()
    for (const message of messages.map(JSON.parse)) waiting[message.id]?.(message)
  })

  return (method, params, sessionId) => new Promise((resolve, reject) => {
    const id = waiting.length
    waiting.push(({ error, result }) => error ? reject(Error(error.message)) : resolve(result))
    chromium.stdio[3].write(JSON.stringify({ id, method, params, sessionId }) + "\0")
  })
}

// The page is asked for less motion, so that the plant is at rest as soon as it's painted.
export async function withPage(width, height, steps) {
  const server = await serve(process.env.SITE)
  const folder = mkdtempSync(join(tmpdir(), "white-streak-"))
  const chromium = spawn(
    process.env.CHROME_PATH ?? process.env.CHROME ?? "chromium",
    [...flags, `--user-data-dir=${folder}`],
    { stdio: ["ignore", "ignore", "ignore", "pipe", "pipe"], timeout: 300_000 },
  )
  const exited = once(chromium, "exit")
  const toBrowser = connect(chromium)
  try {
    const { targetId } = await toBrowser("Target.createTarget", { url: "about:blank" })
    const { sessionId } = await toBrowser("Target.attachToTarget", { targetId, flatten: true })
    const send = (method, params) => toBrowser(method, params, sessionId)
    const run = async expression => {
      const options = { expression, returnByValue: true, awaitPromise: true }
      const reply = await send("Runtime.evaluate", options)
      if (reply.exceptionDetails) throw Error(reply.result.description)
      return reply.result.value
    }

    const screen = { width, height, deviceScaleFactor: 1, mobile: false }
    const features = [{ name: "prefers-reduced-motion", value: "reduce" }]
    await send("Emulation.setDeviceMetricsOverride", screen)
    await send("Emulation.setEmulatedMedia", { features })
    await toBrowser("Browser.setDownloadBehavior", { behavior: "allow", downloadPath: folder })
    await send("Page.navigate", { url: `http://127.0.0.1:${server.address().port}/` })
    await steps({ send, run, toBrowser, downloads: folder })
  } finally {
    toBrowser("Browser.close")
    await exited
    server.close()
    rmSync(folder, { recursive: true, force: true, maxRetries: 10 })
  }
}
