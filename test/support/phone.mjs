// Drives the built site in Chromium as a phone, in real time. Page tests skip to the end of each
// animation, so they can't see what one does to a phone's viewport.
import { spawn } from "node:child_process"
import { once } from "node:events"
import { mkdtempSync, readFile, rmSync } from "node:fs"
import { createServer } from "node:http"
import { tmpdir } from "node:os"
import { extname, join } from "node:path"
import { setTimeout as sleep } from "node:timers/promises"

const types = { ".html": "text/html", ".js": "text/javascript", ".css": "text/css" }

function serveSite(request, response) {
  const path = request.url.split("?")[0].replace(/\/$/, "/index.html")
  readFile(join(process.env.SITE, path), (error, body) => {
    response.writeHead(error ? 404 : 200, { "content-type": types[extname(path)] ?? "text/plain" })
    response.end(body)
  })
}

// Returns a function that sends a command of the DevTools protocol, and gives its result.
function connect(chromium) {
  const waiting = new Map()
  let unread = ""
  chromium.stdio[4].setEncoding("utf8").on("data", text => {
    const messages = (unread + text).split("\0")
    unread = messages.pop()
    for (const reply of messages.map(message => JSON.parse(message))) waiting.get(reply.id)?.(reply)
  })

  return (method, params, sessionId) => new Promise((resolve, reject) => {
    const id = waiting.size + 1
    waiting.set(id, ({ result, error }) => error ? reject(Error(error.message)) : resolve(result))
    chromium.stdio[3].write(JSON.stringify({ id, method, params, sessionId }) + "\0")
  })
}

class Phone {
  constructor(send) { this.send = send }

  // Runs a function in the page.
  async run(code, ...values) {
    const expression = `(${code})(...${JSON.stringify(values)})`
    const reply = await this.send("Runtime.evaluate", { expression, returnByValue: true })
    if (reply.exceptionDetails) throw Error(reply.exceptionDetails.exception.description)
    return reply.result.value
  }

  async until(code, ...values) {
    for (const start = Date.now(); Date.now() - start < 20_000; await sleep(25)) {
      // The page may be between documents.
      if (await this.run(code, ...values).catch(() => false)) return
    }

    throw Error(`this never came true: ${code} ${values}`)
  }

  async shows(selector) { await this.until(wanted => !!document.querySelector(wanted), selector) }

  texts(selector) {
    return this.run(wanted => [...document.querySelectorAll(wanted)].map(e => e.textContent), selector)
  }

  async openCard(clue) {
    const button = `.clue[aria-label^="${clue},"]`
    await this.shows(button)
    await this.run(selector => document.querySelector(selector).click(), button)
    await this.shows("#letters")
  }

  async write(clue, word) {
    await this.openCard(clue)
    await this.run(() => document.querySelector("#letters").focus())
    await this.send("Input.insertText", { text: word })
    for (const type of ["keyDown", "keyUp"]) {
      await this.send("Input.dispatchKeyEvent", { type, key: "Enter" })
    }

    await this.shows(`.clue[aria-label="${clue}, ${word}"]`)
  }

  // Puts a finger down at the first point, and lifts it at the last, once it has come to rest.
  async touch(...points) {
    for (const [at, point] of points.entries()) {
      const type = at == 0 ? "touchStart" : "touchMove"
      await this.send("Input.dispatchTouchEvent", { type, touchPoints: [point] })
    }

    if (points.length > 1) await sleep(150)
    await this.send("Input.dispatchTouchEvent", { type: "touchEnd", touchPoints: [] })
  }

  async tapWithPen(point) {
    for (const type of ["mousePressed", "mouseReleased"]) {
      const press = { type, pointerType: "pen", button: "left", clickCount: 1 }
      await this.send("Input.dispatchMouseEvent", { ...press, ...point })
    }
  }

  // Taps the screen where a button or link is seen.
  async tap(label) {
    await this.touch(await this.run(text => {
      const { x, y, width, height } = [...document.querySelectorAll("a, button")]
        .find(control => control.textContent == text)
        .getBoundingClientRect()
      const { offsetLeft, offsetTop } = visualViewport
      return { x: x + width / 2 - offsetLeft, y: y + height / 2 - offsetTop }
    }, label))
  }
}

// Calls `steps` with a function that opens a part of the book on a new phone.
export async function withPhones(steps) {
  const profile = mkdtempSync(join(tmpdir(), "phone-"))
  const server = createServer(serveSite).listen(0, "127.0.0.1")
  await once(server, "listening")
  const site = `http://127.0.0.1:${server.address().port}`
  const chromium = spawn(
    process.env.CHROME ?? process.env.CHROME_PATH ?? "chromium",
    ["--headless", "--no-sandbox", "--remote-debugging-pipe", `--user-data-dir=${profile}`],
    { stdio: ["ignore", "ignore", "ignore", "pipe", "pipe"], timeout: 300_000 },
  )

  const send = connect(chromium), closed = once(chromium, "close")
  try {
    await steps(async (part, width, height) => {
      const context = await send("Target.createBrowserContext")
      const target = await send("Target.createTarget", { url: "about:blank", ...context })
      const { sessionId } = await send("Target.attachToTarget", { ...target, flatten: true })
      const phone = new Phone((method, params) => send(method, params, sessionId))
      const screen = { width, height, deviceScaleFactor: 1, mobile: true }
      await phone.send("Emulation.setDeviceMetricsOverride", screen)
      await phone.send("Emulation.setTouchEmulationEnabled", { enabled: true })
      await phone.send("Page.navigate", { url: `${site}/?part=${part}` })
      return phone
    })
  } finally {
    send("Browser.close")
    await closed
    server.close()
    rmSync(profile, { recursive: true, force: true, maxRetries: 5 })
  }
}

export async function winFifthChapter(phone) {
  await phone.write("1 Across", "CAB")
  await phone.write("3 Across", "BILL")
  await phone.write("4 Down", "EASEL")
  await phone.write("7 Across", "BLED")
}
