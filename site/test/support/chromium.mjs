// Serves the built site and drives Chromium, for what a page test can't arrange: the browser's
// default font, forced colors, a real worker, and tabs that run at the same time.
import assert from "node:assert/strict"
import { spawn } from "node:child_process"
import { once } from "node:events"
import { mkdtemp, readFile, rm } from "node:fs/promises"
import { createServer } from "node:http"
import { tmpdir } from "node:os"
import { extname, join } from "node:path"
import { setTimeout as sleep } from "node:timers/promises"
import { isDeepStrictEqual } from "node:util"

const contentTypes = { ".html": "text/html", ".js": "text/javascript", ".svg": "image/svg+xml" }

// A request waits for `answers(path)`, and its connection is cut if that gives false.
async function serve(answers) {
  const server = createServer(async (request, response) => {
    const path = request.url.split("?")[0].replace(/^\/$/, "/index.html")
    if (!await answers(path)) return response.destroy()
    const body = await readFile(join(process.env.SITE, path))
    response.writeHead(200, { "content-type": contentTypes[extname(path)] }).end(body)
  })

  await once(server.listen(0, "127.0.0.1"), "listening")
  return server
}

// Gives a function that sends a command of the DevTools protocol, and waits for its result.
function connect(input, output) {
  const waiting = []
  let unread = ""
  output.setEncoding("utf8").on("data", text => {
    const messages = (unread + text).split("\0")
    unread = messages.pop()
    for (const message of messages.map(it => JSON.parse(it))) waiting[message.id]?.(message)
  })

  return async (method, params = {}, sessionId) => {
    input.write(JSON.stringify({ id: waiting.length, method, params, sessionId }) + "\0")
    const { error, result } = await new Promise(resolve => waiting.push(resolve))
    if (error) throw new Error(`${method}: ${error.message}`)
    return result
  }
}

// Calls `steps` with a function that opens a blank tab, in a browser that has nothing saved.
export async function withBrowser({ font = 16, answers = () => true }, steps) {
  const server = await serve(answers)
  const profile = await mkdtemp(join(tmpdir(), "cord-"))
  const chromium = spawn(process.env.CHROME_PATH ?? "chromium", [
    "--headless", "--remote-debugging-pipe", "--disable-background-networking",
    `--user-data-dir=${profile}`, `--blink-settings=defaultFontSize=${font}`,
    // Chromium can't have its sandbox as root.
    ...process.getuid() === 0 ? ["--no-sandbox"] : [],
  ], { stdio: ["ignore", "ignore", "ignore", "pipe", "pipe"] })
  const send = connect(chromium.stdio[3], chromium.stdio[4])

  try {
    await steps(async () => {
      // A tab that's behind another would draw no frames.
      const { targetId } = await send("Target.createTarget", { url: "about:blank", newWindow: true })
      const { sessionId } = await send("Target.attachToTarget", { targetId, flatten: true })
      const tab = new Tab(
        `http://127.0.0.1:${server.address().port}`,
        (method, params) => send(method, params, sessionId),
        () => send("Target.closeTarget", { targetId }),
      )
      await tab.resize(1280, 800)
      return tab
    })
  } finally {
    send("Browser.close")
    await once(chromium, "exit")
    server.close().closeAllConnections()
    await rm(profile, { recursive: true, maxRetries: 10 })
  }
}

// Asks until the answer is the one that's expected, and fails if that takes too long.
export async function becomes(ask, expected, milliseconds = 30_000) {
  const deadline = Date.now() + milliseconds
  for (;;) {
    const answer = await ask()
    if (isDeepStrictEqual(answer, expected)) return
    if (Date.now() > deadline) assert.deepEqual(answer, expected)
    await sleep(10)
  }
}

class Tab {
  constructor(origin, send, close) { Object.assign(this, { origin, send, close }) }

  // Runs a function in the page.
  async run(code, ...values) {
    const { result, exceptionDetails } = await this.send("Runtime.evaluate", {
      expression: `(${code})(...${JSON.stringify(values)})`, awaitPromise: true, returnByValue: true,
    })
    if (exceptionDetails) throw new Error(exceptionDetails.exception.description)
    return result.value
  }

  settle() {
    return this.run(() => new Promise(done => requestAnimationFrame(() => setTimeout(done))))
  }

  async visit(address) {
    await this.send("Page.navigate", { url: this.origin + address })
    await becomes(() => this.run(() => document.querySelector("main") !== null), true)
  }

  async resize(width, height) {
    await this.send("Emulation.setDeviceMetricsOverride", {
      width, height, deviceScaleFactor: 1, mobile: false,
    })
    await becomes(() => this.run(() => [innerWidth, innerHeight]), [width, height])
  }

  texts(selector) {
    return this.run(it => [...document.querySelectorAll(it)].map(part => part.textContent), selector)
  }

  // How light each pixel is, from 0 to 1, in and just around an element.
  async picture(selector) {
    const clip = await this.run(it => {
      const { x, y, width, height } = document.querySelector(it).getBoundingClientRect()
      return { x: scrollX + x - 4, y: scrollY + y - 4, width: width + 8, height: height + 8, scale: 1 }
    }, selector)
    const { data } = await this.send("Page.captureScreenshot", { clip })
    return this.run(async png => {
      const image = await createImageBitmap(new Blob([Uint8Array.from(atob(png), it => it.charCodeAt(0))]))
      const pen = new OffscreenCanvas(image.width, image.height).getContext("2d")
      pen.drawImage(image, 0, 0)
      const light = Array.from(pen.getImageData(0, 0, image.width, image.height).data, it => (it / 255) ** 2.2)
      return Array.from({ length: light.length / 4 }, (_, i) =>
        .2126 * light[4 * i] + .7152 * light[4 * i + 1] + .0722 * light[4 * i + 2])
    }, data)
  }

  async clickAt({ x, y }) {
    for (const type of ["mousePressed", "mouseReleased"]) {
      await this.send("Input.dispatchMouseEvent", { type, x, y, button: "left", clickCount: 1 })
    }
    await this.settle()
  }

  // Scrolls to a button or a link, and clicks whatever is on top there.
  async click(label) {
    await this.clickAt(await this.run(wanted => {
      const control = [...document.querySelectorAll("a, button")]
        .find(it => (it.ariaLabel ?? it.textContent) === wanted)
      if (!control) throw new Error(`there's no ${wanted}`)
      control.scrollIntoView({ block: "center", behavior: "instant" })
      const box = control.getBoundingClientRect()
      return { x: box.x + box.width / 2, y: box.y + box.height / 2 }
    }, label))
  }

  async press(key) {
    for (const type of ["keyDown", "keyUp"]) await this.send("Input.dispatchKeyEvent", { type, key })
    await this.settle()
  }
}
