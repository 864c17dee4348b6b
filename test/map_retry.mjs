#!/usr/bin/env node
// A map that couldn't start fills when it's tried again, and the logbook and Undo are as they were.
// A page test has no real workers, so this drives the built site in Chromium.
import assert from "node:assert/strict"
import { spawn } from "node:child_process"
import { once } from "node:events"
import fs from "node:fs"
import http from "node:http"
import os from "node:os"
import path from "node:path"
import { setTimeout as sleep } from "node:timers/promises"

const { SITE, CHROME, CHROME_PATH } = process.env
const warning = "The map couldn't be started. Check your connection, and try again."

let fault = null
const server = http.createServer((request, response) => {
  if (fault === "busy") return response.writeHead(503).end()
  if (fault === "dropped") return request.socket.destroy()
  const name = request.url.split("?")[0]
  const file = path.join(SITE, name === "/" ? "index.html" : name)
  if (!fs.existsSync(file)) return response.writeHead(404).end()
  const type = file.endsWith(".js") ? "text/javascript" : "text/html"
  response.writeHead(200, { "content-type": type, "cache-control": "no-store" })
  response.end(fs.readFileSync(file))
})
await once(server.listen(0, "127.0.0.1"), "listening")
const origin = `http://127.0.0.1:${server.address().port}`

// Chromium speaks its DevTools protocol on descriptors 3 and 4, and quits when they're closed.
const profile = fs.mkdtempSync(path.join(os.tmpdir(), "tops-"))
const chromium = spawn(
  CHROME ?? CHROME_PATH ?? "chromium",
  ["--headless", "--no-sandbox", "--remote-debugging-pipe", `--user-data-dir=${profile}`],
  { stdio: ["ignore", "ignore", "ignore", "pipe", "pipe"] },
)
setTimeout(() => assert.fail("Chromium stopped answering"), 300_000).unref()

const waiting = []
let unread = ""
chromium.stdio[4].setEncoding("utf8").on("data", text => {
  const messages = (unread + text).split("\0")
  unread = messages.pop()
  for (const message of messages.map(it => JSON.parse(it))) waiting[message.id]?.(message)
})

async function call(method, params, sessionId) {
  const reply = await new Promise(resolve => {
    const id = waiting.push(resolve) - 1
    chromium.stdio[3].write(JSON.stringify({ id, method, params, sessionId }) + "\0")
  })
  assert.equal(reply.error, undefined)
  return reply.result
}

async function tryAgainAfter(kind) {
  const { targetId } = await call("Target.createTarget", { url: "about:blank" })
  const { sessionId } = await call("Target.attachToTarget", { targetId, flatten: true })
  const send = (method, params) => call(method, params, sessionId)
  const run = async expression => {
    const reply = await send("Runtime.evaluate", { expression, returnByValue: true })
    assert.equal(reply.exceptionDetails, undefined)
    return reply.result.value
  }

  const all = selector => `[...document.querySelectorAll("${selector}")]`
  const textOf = selector => run(`${all(selector)}.map(it => it.textContent).join(" ")`)
  const button = label =>
    `${all("button")}.find(it => (it.ariaLabel ?? it.textContent.trim()) === "${label}")`
  const click = label => run(`${button(label)}.click()`)
  const waitFor = async (selector, text) => {
    for (let tries = 0; !(await textOf(selector)).includes(text); tries++) {
      assert.ok(tries < 600, `${kind}: the page never said "${text}"`)
      await sleep(100)
    }
  }

  const setFault = to => {
    fault = to
    const conditions = { latency: 0, downloadThroughput: -1, uploadThroughput: -1 }
    return send("Network.emulateNetworkConditions", { ...conditions, offline: to === "offline" })
  }

  await send("Network.enable")
  await send("Page.navigate", { url: `${origin}/?top=1-2-3-4&pull=70&lean=10` })
  await waitFor(".swatch", "1 2 3 4")
  await click("Pull the string")
  await waitFor(".logbook tbody", "Toppled")
  await click("Wider")
  await waitFor(".swatch", "1 2 3 5")
  const logbook = await textOf(".logbook tbody")

  await setFault(kind)
  await click("Try every launch")
  await waitFor("body", warning)
  await waitFor(".filling", "Try every launch")
  assert.equal(await textOf(".count"), "0 of 70 done")

  await setFault(null)
  await click("Try every launch")
  await waitFor(".count", "70 of 70 done")
  assert.equal(await textOf(".logbook tbody"), logbook)
  await click("Undo")
  await waitFor(".swatch", "1 2 3 4")
  assert.equal(await run(`${button("Undo")}.disabled`), true)
  await call("Target.closeTarget", { targetId })
}

try {
  for (const kind of ["offline", "busy", "dropped"]) await tryAgainAfter(kind)
} finally {
  chromium.stdio[3].end()
  await once(chromium, "close")
  server.close()
  fs.rmSync(profile, { recursive: true, force: true, maxRetries: 10 })
}
