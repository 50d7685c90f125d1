#!/usr/bin/env node
// What a page test can't do to a tab: leave the page, crash, or open it over plain http. This does
// those to the built site, in Chromium.
import assert from "node:assert/strict"
import { spawn, spawnSync } from "node:child_process"
import { once } from "node:events"
import fs from "node:fs"
import http from "node:http"
import os from "node:os"
import path from "node:path"
import { setTimeout as sleep } from "node:timers/promises"

const program = process.env.CHROME_PATH ?? "chromium"
if (spawnSync(program, ["--version"]).error) {
  fs.writeFileSync(process.env.SKIP_FILE, "Chromium wasn't found")
  process.exit(0)
}

const types = { ".html": "text/html", ".js": "text/javascript", ".css": "text/css" }
const server = http.createServer((request, response) => {
  const { pathname } = new URL(request.url, "http://localhost")
  const file = path.join(process.env.SITE, pathname === "/" ? "index.html" : pathname)
  response.setHeader("content-type", types[path.extname(file)] ?? "text/html")
  fs.readFile(file, (error, body) => response.end(error ? "Another page" : body))
})
await once(server.listen(0, "127.0.0.1"), "listening")
const { port } = server.address()

const profile = fs.mkdtempSync(path.join(os.tmpdir(), "tabs-"))
const browser = spawn(
  program,
  [
    "--headless", "--no-sandbox", "--remote-debugging-pipe", `--user-data-dir=${profile}`,
    "--host-resolver-rules=MAP boat.test 127.0.0.1", "--no-proxy-server",
  ],
  { stdio: ["ignore", "ignore", "ignore", "pipe", "pipe"] },
)

// Chromium's debugging protocol is JSON, with a zero byte after each message.
const waiting = new Map()
let lastId = 0, unread = ""
browser.stdio[4].setEncoding("utf8").on("data", text => {
  const messages = (unread + text).split("\0")
  unread = messages.pop()
  for (const message of messages.map(it => JSON.parse(it))) waiting.get(message.id)?.(message.result)
})

function send(method, params = {}, sessionId) {
  browser.stdio[3].write(JSON.stringify({ id: ++lastId, method, params, sessionId }) + "\0")
  return new Promise(resolve => waiting.set(lastId, resolve))
}

async function openTab(host) {
  const { targetId } = await send("Target.createTarget", { url: `http://${host}:${port}/` })
  const { sessionId } = await send("Target.attachToTarget", { targetId, flatten: true })
  const tab = {
    send: (method, params) => send(method, params, sessionId),
    run: async expression => (await tab.send("Runtime.evaluate", { expression }))?.result?.value,
    text: async () => (await tab.run("document.body.innerText")) ?? "",
    async shows(wanted, meanwhile = () => {}) {
      for (let tries = 0; tries < 300 && !(await tab.text()).includes(wanted); tries++) {
        await meanwhile()
        await sleep(100)
      }
      assert((await tab.text()).includes(wanted), `no "${wanted}" in: ${await tab.text()}`)
    },
    pressWorkHere: () => tab.run("document.querySelector('main.empty button')?.click()"),
    // The example's 30 cm class has its ear bones, so nothing is asked.
    async record(number) {
      await tab.shows("Record fish")
      for (const [field, text] of [["length", "30"], ["weight", "250"]]) {
        await tab.run(`document.getElementById("${field}").focus()`)
        await tab.send("Input.insertText", { text })
      }
      await tab.run("document.querySelector('form.entry').requestSubmit()")
      await tab.shows(`Last recorded: fish ${number},`)
    },
  }
  return tab
}

async function tryTabs() {
  const first = await openTab("localhost")
  await first.record(176)
  const second = await openTab("localhost")
  await second.shows("open in another tab")

  // Reloading keeps the survey.
  for (let count = 0; count < 5; count++) {
    await first.run("document.body.replaceChildren(); location.reload()")
    await first.shows("Last recorded: fish 176,")
  }
  await second.shows("Close the other tab", second.pressWorkHere)

  // Leaving gives it up, and Back doesn't take it from the tab that has it by then.
  await first.run("location.assign('/elsewhere')")
  await first.shows("Another page")
  await second.shows("Last recorded: fish 176,", second.pressWorkHere)
  await second.record(177)
  await first.run("history.back()")
  await first.shows("open in another tab")

  // A crash gives it up too. The call is never answered.
  second.send("Page.crash")
  await first.shows("Last recorded: fish 177,", first.pressWorkHere)

  // With nobody else at work, Back goes on working.
  await first.run("location.assign('/elsewhere')")
  await first.shows("Another page")
  await first.run("history.back()")
  await first.record(178)

  const plain = await openTab("boat.test")
  await plain.record(176)
  assert.equal(await plain.run("'locks' in navigator"), false)
}

try {
  await Promise.race([tryTabs(), sleep(240_000, null, { ref: false }).then(() => assert.fail("it hung"))])
} finally {
  send("Browser.close")
  await once(browser, "exit")
  server.close()
  fs.rmSync(profile, { recursive: true, force: true, maxRetries: 5 })
}
