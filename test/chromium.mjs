// Drives the built site in a real Chromium, whose tabs have their own processes and cached pages.
import { spawn } from "node:child_process"
import { once } from "node:events"
import { mkdtemp, readFile, rm } from "node:fs/promises"
import { createServer } from "node:http"
import { tmpdir } from "node:os"
import { extname, join } from "node:path"
import { setTimeout as sleep } from "node:timers/promises"

const types = { ".html": "text/html", ".js": "text/javascript", ".css": "text/css" }

const server = createServer(async (request, response) => {
  const path = new URL(request.url, "http://site").pathname.replace(/\/$/, "/index.html")
  const body = await readFile(join(process.env.SITE, path)).catch(() => null)
  response.writeHead(body ? 200 : 404, { "content-type": types[extname(path)] ?? "image/svg+xml" })
  response.end(body)
})

await once(server.listen(0, "127.0.0.1").unref(), "listening")
const site = `http://127.0.0.1:${server.address().port}`

// Runs the steps in a browser that has nothing saved. They're given a function that opens a tab.
export async function inChromium(steps) {
  const profile = await mkdtemp(join(tmpdir(), "hourglass-"))
  const flags = ["--headless", "--remote-debugging-pipe", `--user-data-dir=${profile}`]

  // Chromium won't start as root with its sandbox.
  if (process.getuid() == 0) flags.push("--no-sandbox")
  const chromium = spawn(process.env.CHROME_PATH ?? "chromium", flags, {
    stdio: ["ignore", "ignore", "ignore", "pipe", "pipe"],
  })

  const exited = once(chromium, "exit")
  const send = connect(chromium.stdio[3], chromium.stdio[4])
  try {
    await steps(async address => {
      const { targetId } = await send("Target.createTarget", { url: "about:blank", newWindow: true })
      const { sessionId } = await send("Target.attachToTarget", { targetId, flatten: true })
      const tab = new Tab((method, params) => send(method, params, sessionId))
      await tab.visit(address)
      return tab
    })
  } finally {
    send("Browser.close")
    await exited
    await rm(profile, { recursive: true, maxRetries: 5 })
  }
}

// Speaks the DevTools protocol, whose messages are JSON with a zero byte after each.
function connect(input, output) {
  const waiting = []
  let unread = ""
  output.setEncoding("utf8").on("data", chunk => {
    const messages = (unread + chunk).split("\0")
    unread = messages.pop()
    for (const message of messages.map(text => JSON.parse(text))) waiting[message.id]?.(message)
  })

  return (method, params, sessionId) => new Promise((resolve, reject) => {
    const hear = ({ result, error }) => error ? reject(Error(error.message)) : resolve(result)
    input.write(JSON.stringify({ id: waiting.push(hear) - 1, method, params, sessionId }) + "\0")
  })
}

class Tab {
  constructor(send) { this.send = send }

  async read(expression) {
    const answer = await this.send("Runtime.evaluate", { expression, returnByValue: true })
    if (answer.exceptionDetails) throw Error(answer.result.description)
    return answer.result.value
  }

  async until(expression) {
    for (let tries = 0; tries < 600; tries++) {
      // This fails while the tab is between two pages.
      if (await this.read(`Boolean(${expression})`).catch(() => false)) return
      await sleep(50)
    }

    throw Error(`This never came true: ${expression}`)
  }

  // The mark lasts as long as the page does, so it tells a cached page from a fresh one.
  async go(navigate) {
    await this.read(`window.wasLeft = true; addEventListener("pageshow", () => wasLeft = false)`)
    await navigate()
    await this.until(`!window.wasLeft && !location.search && document.querySelector("#board")`)
  }

  visit(address) { return this.go(() => this.send("Page.navigate", { url: site + address })) }
  reload() { return this.go(() => this.send("Page.reload")) }
  back() { return this.go(() => this.read("history.back()")) }
  forward() { return this.go(() => this.read("history.forward()")) }
  isCached() { return this.read(`"wasLeft" in window`) }
  close() { return this.send("Page.close") }

  text(selector) { return this.read(`document.querySelector(\`${selector}\`).textContent`) }

  async click(label) {
    const button = `[...document.querySelectorAll("button")]
      .find(it => (it.ariaLabel ?? it.textContent) == "${label}" && it.checkVisibility())`
    await this.until(button)
    await this.read(`${button}.click()`)
  }

  async type(selector, text) {
    await this.until(`document.querySelector("${selector}")`)
    await this.read(`document.querySelector("${selector}").select()`)
    await this.send("Input.insertText", { text })
  }
}
