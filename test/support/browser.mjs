// Drives the built site in Chromium, for what a page test can't set up: real workers on a
// connection that misbehaves, forced colours, and a right button that stays down.
import { spawn, spawnSync } from "node:child_process"
import { once } from "node:events"
import { existsSync, mkdtempSync, readFileSync, rmSync, writeFileSync } from "node:fs"
import { createServer } from "node:http"
import { tmpdir } from "node:os"
import { extname, join } from "node:path"
import { setTimeout as sleep } from "node:timers/promises"

const types = { ".html": "text/html", ".js": "text/javascript", ".svg": "image/svg+xml" }

// `site.connection` gets each response, and a function that answers it properly.
async function serve() {
  const site = { connection: (_, answer) => answer() }
  site.server = createServer((request, response) => {
    const file = join(process.env.SITE, request.url === "/" ? "index.html" : request.url)
    response.setHeader("content-type", types[extname(file)] ?? "text/plain")
    response.setHeader("cache-control", "no-store")
    site.connection(response, () => {
      if (existsSync(file)) response.end(readFileSync(file))
      else response.writeHead(404).end()
    })
  })

  await once(site.server.listen(0, "127.0.0.1"), "listening")
  return site
}

function launch(profile) {
  const program = [process.env.CHROME_PATH, "chromium", "chromium-browser", "google-chrome"]
    .find(name => name && spawnSync(name, ["--version"]).status === 0)
  if (!program) {
    writeFileSync(process.env.SKIP_FILE, "Chromium isn't installed.")
    process.exit(0)
  }

  // Chromium has no sandbox for root, and won't start until it's told so.
  const flags = ["--headless", "--remote-debugging-pipe", `--user-data-dir=${profile}`]
  if (process.getuid?.() === 0) flags.push("--no-sandbox")
  return spawn(program, flags, { stdio: ["ignore", "ignore", "ignore", "pipe", "pipe"] })
}

// Returns a function that sends one command of the DevTools protocol, and gives its result.
function connect(chromium) {
  const waiting = new Map()
  let unread = "", lastId = 0
  chromium.stdio[4].setEncoding("utf8").on("data", text => {
    const messages = (unread + text).split("\0")
    unread = messages.pop()
    for (const message of messages.map(it => JSON.parse(it))) waiting.get(message.id)?.(message)
  })

  return (method, params, sessionId) => new Promise((resolve, reject) => {
    waiting.set(++lastId, ({ result, error }) => error ? reject(Error(error.message)) : resolve(result))
    chromium.stdio[3].write(JSON.stringify({ id: lastId, method, params, sessionId }) + "\0")
  })
}

function tabOf(send) {
  const tab = {
    send,

    // Calls a function in the page.
    async run(code, ...values) {
      const { result, exceptionDetails } = await send("Runtime.evaluate", {
        expression: `(${code})(...${JSON.stringify(values)})`,
        awaitPromise: true,
        returnByValue: true,
      })

      if (exceptionDetails) throw Error(exceptionDetails.exception.description)
      return result.value
    },

    texts: selector => tab.run(
      selector => [...document.querySelectorAll(selector)].map(it => it.innerText.replace(/\s+/g, " ").trim()),
      selector,
    ),

    async waitFor(words, seconds = 10) {
      const deadline = performance.now() + seconds * 1000
      while (!await tab.run(words => document.body?.innerText.includes(words), words)) {
        await sleep(20)
        if (performance.now() > deadline) throw Error(`"${words}" didn't come in ${seconds} seconds`)
      }
    },

    click: label => tab.run(label => {
      [...document.querySelectorAll("button")].find(it => (it.ariaLabel ?? it.innerText) === label).click()
    }, label),

    // Takes a picture, and returns a function that gives the red, green and blue at a point of it.
    async picture() {
      const { data } = await send("Page.captureScreenshot")
      const [width, pixels] = await tab.run(async png => {
        const image = await createImageBitmap(new Blob([Uint8Array.from(atob(png), it => it.charCodeAt(0))]))
        const pen = new OffscreenCanvas(image.width, image.height).getContext("2d")
        pen.drawImage(image, 0, 0)
        const bytes = pen.getImageData(0, 0, image.width, image.height).data
        return [image.width, btoa(Array.from(bytes, it => String.fromCharCode(it)).join(""))]
      }, data)

      const bytes = Buffer.from(pixels, "base64")
      return (x, y) => {
        const at = 4 * (Math.floor(y) * width + Math.floor(x))
        return [...bytes.subarray(at, at + 3)]
      }
    },

    box: selector => tab.run(selector => document.querySelector(selector).getBoundingClientRect().toJSON(), selector),

    resize: (width, height) =>
      send("Emulation.setDeviceMetricsOverride", { width, height, deviceScaleFactor: 1, mobile: false }),
  }

  return tab
}

// Opens the page in a new browser, and calls `steps` with the tab and the site.
export async function withPage(steps) {
  const profile = mkdtempSync(join(tmpdir(), "three-buses-"))
  const chromium = launch(profile), send = connect(chromium), site = await serve()
  try {
    const { targetId } = await send("Target.createTarget", { url: "about:blank" })
    const { sessionId } = await send("Target.attachToTarget", { targetId, flatten: true })
    const tab = tabOf((method, params) => send(method, params, sessionId))
    await tab.resize(1280, 720)
    await tab.send("Page.navigate", { url: `http://127.0.0.1:${site.server.address().port}/` })
    await tab.waitFor("Start the day", 60)
    await steps(tab, site)
  } finally {
    send("Browser.close")
    await once(chromium, "exit")
    site.server.closeAllConnections()
    site.server.close()
    rmSync(profile, { recursive: true, force: true, maxRetries: 10 })
  }
}
