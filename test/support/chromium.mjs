// Opens the built site in Chromium, for the events that a page test can't send.
import { spawn, spawnSync } from "node:child_process"
import { once } from "node:events"
import { mkdtempSync, readFileSync, rmSync } from "node:fs"
import { createServer } from "node:http"
import { tmpdir } from "node:os"
import { extname, join } from "node:path"

const types = { ".html": "text/html", ".js": "text/javascript", ".svg": "image/svg+xml" }

function serveSite() {
  return createServer((request, response) => {
    const { pathname } = new URL(request.url, "http://127.0.0.1")
    const file = join(process.env.SITE, pathname == "/" ? "index.html" : pathname)
    try {
      const body = readFileSync(file)
      response.writeHead(200, { "content-type": types[extname(file)] ?? "text/plain" }).end(body)
    } catch {
      response.writeHead(404).end()
    }
  }).listen(0, "127.0.0.1")
}

function startChromium(profile, moreFlags) {
  const names = [process.env.CHROME_PATH, "chromium", "chromium-browser", "google-chrome"]
  const program = names.find(name => name && spawnSync(name, ["--version"]).status == 0)
  if (!program) throw new Error("Chromium isn't on the PATH")

  const flags = ["--headless", "--remote-debugging-pipe", "--mute-audio", "--window-size=844,530"]
  flags.push("--disable-background-networking", `--user-data-dir=${profile}`, ...moreFlags)
  // Chromium can't start its own sandbox as root.
  if (process.getuid() == 0) flags.push("--no-sandbox")
  return spawn(program, flags, { stdio: ["ignore", "ignore", "ignore", "pipe", "pipe"] })
}

// Returns a function that sends one command of the DevTools protocol, and awaits its result.
function connect(chromium) {
  const waiting = new Map()
  let lastId = 0, unread = ""
  chromium.stdio[4].setEncoding("utf8").on("data", text => {
    const messages = (unread + text).split("\0")
    unread = messages.pop()
    for (const reply of messages.map(message => JSON.parse(message))) waiting.get(reply.id)?.(reply)
  })

  return (method, params, sessionId) => new Promise((resolve, reject) => {
    waiting.set(++lastId, ({ result, error }) => error ? reject(error) : resolve(result))
    chromium.stdio[3].write(JSON.stringify({ id: lastId, method, params, sessionId }) + "\0")
  })
}

// Gives `work` a function that opens the site in a new tab. `prelude` runs in each tab before the page
// does. A tab can `run` some JavaScript and return its value, or `send` a command of the protocol.
export async function withChromium(prelude, work, flags = []) {
  const profile = mkdtempSync(join(tmpdir(), "chromium-"))
  const server = serveSite(), chromium = startChromium(profile, flags), send = connect(chromium)
  const ended = once(chromium, "exit")
  await once(server, "listening")
  const url = `http://127.0.0.1:${server.address().port}/`

  async function openTab() {
    const { targetId } = await send("Target.createTarget", { url: "about:blank" })
    const { sessionId } = await send("Target.attachToTarget", { targetId, flatten: true })
    await send("Page.enable", {}, sessionId)
    await send("Page.addScriptToEvaluateOnNewDocument", { source: prelude }, sessionId)
    await send("Page.navigate", { url }, sessionId)
    return {
      async run(expression) {
        const options = { expression, awaitPromise: true, returnByValue: true }
        const { result, exceptionDetails } = await send("Runtime.evaluate", options, sessionId)
        if (exceptionDetails) throw new Error(exceptionDetails.exception.description)
        return result.value
      },
      send: (method, params) => send(method, params, sessionId),
      resize(width, height) {
        const size = { width, height, deviceScaleFactor: 1, mobile: false }
        return this.send("Emulation.setDeviceMetricsOverride", size)
      },
      close: () => send("Target.closeTarget", { targetId }),
    }
  }

  try {
    await work(openTab)
  } finally {
    send("Browser.close")
    await ended
    server.close()
    rmSync(profile, { recursive: true, force: true, maxRetries: 5 })
  }
}
