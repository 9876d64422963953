#!/usr/bin/env node
// The cashier's form, with the browser's own font size turned up. A page test can't set that, so
// this drives Chromium on the built site.
import assert from "node:assert/strict"
import { spawn } from "node:child_process"
import { once } from "node:events"
import fs from "node:fs"
import http from "node:http"
import os from "node:os"
import path from "node:path"
import { setTimeout as sleep } from "node:timers/promises"

// Each is a font size and a window. The last three have the largest text that README.md promises.
const devices = [[24, 390, 844], [20, 360, 640], [16, 260, 563], [20, 320, 548], [24, 844, 384], [48, 768, 1024]]

const types = { ".html": "text/html", ".js": "text/javascript", ".css": "text/css" }
const server = http.createServer((request, response) => {
  const file = path.join(process.env.SITE, request.url === "/" ? "index.html" : request.url)
  if (!fs.existsSync(file)) return response.writeHead(404).end()
  response.writeHead(200, { "content-type": types[path.extname(file)] ?? "text/plain" }).end(fs.readFileSync(file))
})
await once(server.listen(0, "127.0.0.1"), "listening")

// Root can't have Chromium's sandbox.
const profile = fs.mkdtempSync(path.join(os.tmpdir(), "large-text-"))
const flags = ["--headless", "--hide-scrollbars", "--remote-debugging-pipe", `--user-data-dir=${profile}`]
if (process.getuid?.() === 0) flags.push("--no-sandbox")
const chromium = spawn(process.env.CHROME_PATH ?? "chromium", flags, { stdio: ["ignore", "ignore", "pipe", "pipe", "pipe"] })
chromium.stderr.resume()

const waiting = []
let unread = ""
chromium.stdio[4].setEncoding("utf8").on("data", text => {
  const messages = (unread + text).split("\0")
  unread = messages.pop()
  for (const message of messages.map(it => JSON.parse(it))) waiting[message.id]?.(message)
})

async function send(method, params = {}, sessionId) {
  const { error, result } = await new Promise(resolve => {
    const id = waiting.push(resolve) - 1
    chromium.stdio[3].write(JSON.stringify({ id, method, params, sessionId }) + "\0")
  })
  assert.ifError(error)
  return result
}

async function open_tab(font, width, height) {
  const { browserContextId } = await send("Target.createBrowserContext")
  const { targetId } = await send("Target.createTarget", { url: "about:blank", browserContextId })
  const { sessionId } = await send("Target.attachToTarget", { targetId, flatten: true })
  const tell = (method, params) => send(method, params, sessionId)
  await tell("Page.setFontSizes", { fontSizes: { standard: font } })
  await tell("Emulation.setDeviceMetricsOverride", { width, height, deviceScaleFactor: 1, mobile: false })
  await tell("Page.navigate", { url: `http://127.0.0.1:${server.address().port}/` })

  // Calls `question` in the page, on the elements that match, once there are any.
  async function ask(selector, question) {
    const expression = `(found => found.length ? (${question})(found) : undefined)([...document.querySelectorAll("${selector}")])`
    for (let tries = 0; tries < 200; tries++) {
      const { result } = await tell("Runtime.evaluate", { expression, returnByValue: true })
      if (result.value !== undefined) return result.value
      await sleep(100)
    }
    assert.fail(`nothing matches ${selector}`)
  }

  // It pauses first, or the page would take it for half of a double tap.
  async function click(selector) {
    await sleep(700)
    const { x, y } = await ask(selector, ([it]) => {
      it.scrollIntoView({ block: "nearest" })
      const box = it.getBoundingClientRect()
      return { x: box.x + box.width / 2, y: box.y + box.height / 2 }
    })
    for (const type of ["mousePressed", "mouseReleased"]) {
      await tell("Input.dispatchMouseEvent", { type, x, y, button: "left", clickCount: 1 })
    }
  }

  async function type(selector, text) {
    await ask(selector, ([it]) => (it.focus(), it.select(), true))
    await tell("Input.insertText", { text })
  }

  return { ask, click, type }
}

// Says which of these parts are out of the window, too narrow for what's in them, or on another.
function faults(parts) {
  return parts.flatMap(part => {
    const box = part.getBoundingClientRect()
    const name = part.ariaLabel ?? part.textContent
    const overlaps = other => {
      const it = other.getBoundingClientRect()
      return !other.contains(part) && !part.contains(other)
        && it.left < box.right && box.left < it.right && it.top < box.bottom && box.top < it.bottom
    }
    if (box.left < 0 || box.top < 0 || box.right > innerWidth || box.bottom > innerHeight) return `${name} is out of sight`
    if (part.scrollWidth > part.clientWidth) return `${name} is cut off`
    return parts.some(overlaps) ? `${name} overlaps` : []
  })
}

async function faults_on(font, width, height) {
  const tab = await open_tab(font, width, height)
  await tab.click("[aria-label='Add Juice']")
  assert.equal(await tab.ask("html", ([it]) => getComputedStyle(it).fontSize), `${font}px`)
  await tab.ask("html", () => (scrollTo(0, 0), true))
  const found = await tab.ask(".steps, .practice, header button", faults)

  await tab.click(".help")
  await tab.click(".note .primary")
  await tab.type("[inputmode=numeric]", "42")
  await tab.click("dialog .primary")
  const price = "[aria-label='Price of one Juice']"
  assert.equal(await tab.ask(price, ([it]) => it.value), "1.25")
  await sleep(700)
  const form = ".cashier :is(h2, .picture, b, label, input, button)"
  found.push(...await tab.ask(form, faults))
  await tab.type(price, "99.99")
  found.push(...await tab.ask(form, faults))

  await tab.click(".cashier .primary")
  assert.equal(await tab.ask(".tile.marked .price", ([it]) => it.textContent), "$99.99")
  return [...new Set(found)].map(fault => `${font} px at ${width} × ${height}: ${fault}`)
}

try {
  const found = []
  for (const device of devices) found.push(...await faults_on(...device))
  assert.deepEqual(found, [])
} finally {
  // Its helpers write to the profile too, and "close" waits for all that share its stderr.
  send("Browser.close")
  await once(chromium, "close")
  server.close()
  fs.rmSync(profile, { recursive: true, force: true, maxRetries: 10 })
}
