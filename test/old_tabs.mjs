#!/usr/bin/env node
// A tab that comes Back, or was frozen, has missed what other tabs saved. Page tests can't do
// either, or have two tabs act at once, so this drives the built site in Chromium.
import assert from "node:assert/strict"
import { spawn } from "node:child_process"
import { once } from "node:events"
import { existsSync, mkdtempSync, readFileSync, rmSync } from "node:fs"
import { createServer } from "node:http"
import { tmpdir } from "node:os"
import { extname, join } from "node:path"
import { setTimeout as sleep } from "node:timers/promises"

const { SITE, CHROME, CHROME_PATH } = process.env
const types = { ".js": "text/javascript", ".css": "text/css", ".svg": "image/svg+xml" }

const server = createServer((request, response) => {
  const path = join(SITE, request.url === "/" ? "index.html" : request.url)
  response.setHeader("content-type", types[extname(path)] ?? "text/html")
  response.end(existsSync(path) ? readFileSync(path) : "<p>Elsewhere</p>")
}).listen(0, "127.0.0.1")
await once(server, "listening")
const home = `http://127.0.0.1:${server.address().port}/`

// Chromium won't start as root unless its sandbox is off. Anyone else keeps the sandbox.
const sandboxFlags = process.getuid?.() === 0 ? ["--no-sandbox"] : []

const profile = mkdtempSync(join(tmpdir(), "old-tabs-"))
const chromium = spawn(
  CHROME_PATH ?? CHROME ?? "chromium",
  ["--headless", ...sandboxFlags, "--remote-debugging-pipe", "--force-prefers-reduced-motion", `--user-data-dir=${profile}`],
  { stdio: ["ignore", "ignore", "ignore", "pipe", "pipe"], timeout: 300_000 },
)

const exited = once(chromium, "exit")
const replies = new Map()
let unread = ""
chromium.stdio[4].setEncoding("utf8").on("data", text => {
  const messages = (unread + text).split("\0")
  unread = messages.pop()
  for (const message of messages.map(each => JSON.parse(each))) replies.get(message.id)?.(message)
})

function send(method, params = {}, sessionId = undefined) {
  const id = replies.size + 1
  chromium.stdio[3].write(JSON.stringify({ id, method, params, sessionId }) + "\0")
  const reply = new Promise(resolve => replies.set(id, message => resolve(message.result)))
  return Promise.race([reply, exited.then(() => assert.fail(`Chromium ended during ${method}`))])
}

async function openTab(browserContextId) {
  const { targetId } = await send("Target.createTarget", { url: home, browserContextId })
  const { sessionId } = await send("Target.attachToTarget", { targetId, flatten: true })
  const tab = {
    send: (method, params) => send(method, params, sessionId),
    run: async expression => (await tab.send("Runtime.evaluate", { expression, returnByValue: true }))?.result.value,
    async until(expression) {
      for (let tries = 0; tries < 600; tries++) {
        if (await tab.run(expression)) return
        await sleep(50)
      }

      assert.fail(`never true: ${expression}`)
    },
    async click(...labels) {
      for (const label of labels) {
        await tab.until(`(button => button && !button.click())([...document.querySelectorAll("button, [role=menuitem]")]
          .find(each => (each.ariaLabel ?? each.textContent.trim()) === "${label}"))`)
      }
    },
    // The page asks before it's left for just as long as something isn't saved.
    untilSaved: () => tab.until(`dispatchEvent(new Event("beforeunload", { cancelable: true }))`),
    async contents() {
      const texts = selector => tab.run(`[...document.querySelectorAll("${selector}")].map(each => each.textContent)`)
      await tab.click("Shapes")
      const shapes = await texts(".places .name, .places .mark")
      await tab.click("Drawings")
      const drawings = await tab.run(`[...document.querySelectorAll(".drawings polyline")].map(each => each.getAttribute("points")).join()`)
      return { bowls: await texts(".bowls button"), shapes, drawings, alerts: await texts(".alert") }
    },
  }

  return tab
}

// What the first tab does while the second works. Each gives a function that ends it.
const pastimes = {
  async "goes to another page and comes Back"(tab) {
    await tab.run(`window.isSamePage = true; location.href = "/elsewhere"`)
    await tab.until(`location.pathname === "/elsewhere"`)
    return async () => {
      await tab.run("history.back()")
      await tab.until("window.isSamePage")
    }
  },
  async "is frozen as it's hidden"(tab) {
    await tab.send("Page.setWebLifecycleState", { state: "frozen" })
    return () => tab.send("Page.setWebLifecycleState", { state: "active" })
  },
  async "looks at one bowl after another"(tab) {
    let isLooking = true
    const looks = (async () => {
      while (isLooking) {
        for (const child of ["first", "last"]) await tab.run(`document.querySelector(".bowls > :${child}-child").click()`)
      }
    })()
    return () => { isLooking = false; return looks }
  },
}

const errands = {
  async "rubs out, feeds and keeps"(tab) {
    await tab.click("Drawings", "Copy drawing 2 again", "Rub it out", "Yes, rub it out")
    await tab.until(`document.body.textContent.includes("has been rubbed out")`)
    // No two tracings are alike, so it may take more than three to teach a shape.
    while (!(await tab.run(`!!document.querySelector(".news.learned")`))) await tab.click("Trace a snail", "Feed the sea")
    await tab.click("See where it came from", "Keep it safe", "Close")
  },
  "empties the bowl": tab => tab.click("More about bowls", "Empty this bowl", "Empty it"),
}

try {
  for (const [pastime, begin] of Object.entries(pastimes)) {
    for (const [errand, work] of Object.entries(errands)) {
      console.log(`One tab ${pastime}, while another ${errand}.`)
      const { browserContextId } = await send("Target.createBrowserContext")
      const first = await openTab(browserContextId)
      await first.click("Trace a cat", "Feed the sea", "Trace a boat", "Feed the sea")
      await first.untilSaved()
      const before = await first.contents()
      const end = await begin(first)

      const second = await openTab(browserContextId)
      await second.click("Your bowl")
      await work(second)
      await sleep(1500)
      await second.untilSaved()
      const saved = await second.contents()
      assert.notDeepEqual(saved, before)

      await first.send("Page.bringToFront")
      await end()
      await first.send("Emulation.setFocusEmulationEnabled", { enabled: true })
      await sleep(2500)
      await first.until(`!document.hidden`)
      const third = await openTab(browserContextId)
      await third.click(saved.bowls.at(-1))
      for (const tab of [first, second, third]) assert.deepEqual(await tab.contents(), saved)

      await send("Target.disposeBrowserContext", { browserContextId })
    }
  }
} finally {
  server.close()
  chromium.kill()
  await exited
  rmSync(profile, { recursive: true, force: true, maxRetries: 5 })
}
