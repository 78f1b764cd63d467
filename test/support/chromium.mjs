// Serves the built site on the loopback address, and drives it in a headless Chromium.
import { spawn } from "node:child_process"
import { once } from "node:events"
import { cp, mkdtemp, readFile, rm } from "node:fs/promises"
import { createServer } from "node:http"
import { tmpdir } from "node:os"
import { extname, join } from "node:path"
import { test } from "node:test"
import { setTimeout as sleep } from "node:timers/promises"
import { helpers } from "./page.mjs"

const contentTypes = { ".html": "text/html", ".js": "text/javascript", ".css": "text/css" }
const buttonBits = { left: 1, right: 2, middle: 4 }

// While `network.fault` is set, it's given the response to each request for a worker's script,
// which is all that an open page loads. The script is sent only if it leaves that open.
async function serve(site, network) {
  const server = createServer(async (request, response) => {
    if (request.url.includes("worker")) await network.fault?.(response, network)
    if (response.writableEnded || response.destroyed) return
    const { pathname } = new URL(request.url, "http://127.0.0.1")
    const file = join(site, pathname === "/" ? "index.html" : pathname)
    const body = await readFile(file).catch(() => null)
    const type = contentTypes[extname(file)] ?? "application/octet-stream"
    response.writeHead(body ? 200 : 404, { "content-type": type }).end(body)
  })
  await once(server.listen(0, "127.0.0.1"), "listening")
  return server
}

// Returns a function that sends one command of the DevTools protocol, and waits for its answer.
function connect(browser) {
  const waiting = new Map()
  let lastId = 0
  let unread = ""
  browser.stdio[4].setEncoding("utf8").on("data", text => {
    const messages = (unread + text).split("\0")
    unread = messages.pop()
    for (const message of messages.map(it => JSON.parse(it))) waiting.get(message.id)?.(message)
  })
  browser.on("exit", () => {
    for (const answer of waiting.values()) answer({ error: { message: "Chromium quit" } })
  })

  return (method, params, sessionId) => new Promise((resolve, reject) => {
    waiting.set(++lastId, ({ result, error }) =>
      error ? reject(new Error(`${method}: ${error.message}`)) : resolve(result))
    browser.stdio[3].write(JSON.stringify({ id: lastId, method, params, sessionId }) + "\0")
  })
}

function onceAtFirstSight(code, args) {
  if (sessionStorage.wasSeen) return
  new MutationObserver((_, observer) => {
    if (!document.querySelector("main")) return
    observer.disconnect()
    sessionStorage.wasSeen = true
    code(...args)
  }).observe(document, { childList: true, subtree: true })
}

async function openTab(browser, url) {
  const sendToBrowser = connect(browser)
  const { targetId } = await sendToBrowser("Target.createTarget", { url: "about:blank" })
  const { sessionId } = await sendToBrowser("Target.attachToTarget", { targetId, flatten: true })
  const send = (method, params) => sendToBrowser(method, params, sessionId)
  const runBeforeEachLoad = (code, ...args) => send("Page.addScriptToEvaluateOnNewDocument", {
    source: `(${code})(...${JSON.stringify(args)})`,
  })
  const helperSources = Object.entries(helpers).map(([name, code]) => `${name}: ${code}`)
  await send("Page.enable")
  await runBeforeEachLoad(`() => window.page = { ${helperSources} }`)

  const touch = (type, ...touchPoints) => send("Input.dispatchTouchEvent", { type, touchPoints })

  // Runs a function in the page, and gives its result.
  async function run(code, ...args) {
    const expression = `(${code})(...${JSON.stringify(args)})`
    const { result, exceptionDetails } =
      await send("Runtime.evaluate", { expression, awaitPromise: true, returnByValue: true })
    if (exceptionDetails) throw new Error(exceptionDetails.exception.description)
    return result.value
  }

  const callHelper = name => (...args) => run(`page.${name}`, ...args)

  return {
    ...Object.fromEntries(Object.keys(helpers).map(name => [name, callHelper(name)])),
    send,
    run,
    runBeforeEachLoad,
    // Runs a function in the first moment that the page shows, the next time that it loads.
    runAtFirstSight: (code, ...args) =>
      runBeforeEachLoad(`args => (${onceAtFirstSight})(${code}, args)`, args),
    // Waits until the page shows, and has begun to save.
    async load() {
      await send("Page.navigate", { url })
      const isReady = () => page.becomesTrue(() => page.has("#progress:not([aria-busy=true])"))
      if (!await run(isReady)) throw new Error("the page didn't open")
    },
    // Presses the key in the place `code`, on a layout where it types `key`.
    async pressInPlace(key, code, { ctrl = false } = {}) {
      for (const type of ["keyDown", "keyUp"]) {
        await send("Input.dispatchKeyEvent", { type, key, code, modifiers: ctrl ? 2 : 0 })
      }
    },
    // The point that's these fractions of the way across and down an element.
    async pointIn(selector, across, down) {
      const box =
        await run(it => document.querySelector(it).getBoundingClientRect().toJSON(), selector)
      return { x: box.x + box.width * across, y: box.y + box.height * down }
    },
    async bePhone() {
      const screen = { width: 390, height: 720, deviceScaleFactor: 1, mobile: true }
      await send("Emulation.setDeviceMetricsOverride", screen)
      await send("Emulation.setTouchEmulationEnabled", { enabled: true, maxTouchPoints: 5 })
    },
    touch,
    async tap(point, milliseconds = 100) {
      await touch("touchStart", point)
      await sleep(milliseconds)
      await touch("touchEnd")
    },
    // `held` names the buttons that are down after the event.
    mouse: (type, button, held, point) => send("Input.dispatchMouseEvent", {
      type, button, buttons: held.reduce((bits, name) => bits | buttonBits[name], 0), ...point,
      clickCount: type === "mouseMoved" ? 0 : 1,
    }),
  }
}

function startBrowser(profile) {
  const flags = [
    "--headless",
    "--remote-debugging-pipe",
    "--disable-background-networking",
    "--autoplay-policy=document-user-activation-required",
    "--window-size=1280,800",
    `--user-data-dir=${profile}`,
  ]

  // Chromium is found and started by the same settings as for Stet's own page tests.
  if (process.env.STET_NO_BROWSER_SANDBOX === "1") flags.push("--no-sandbox")
  const program = process.env.CHROME ?? process.env.CHROME_PATH ?? "chromium"
  const stdio = ["ignore", "ignore", "ignore", "pipe", "pipe"]

  // It gets a process group of its own, so that none of its processes outlives the kill.
  const child = spawn(program, flags, { stdio, timeout: 300_000, detached: true })
  const closed = once(child, "close")
  return {
    child,
    async kill() {
      if (child.exitCode === null && child.signalCode === null) process.kill(-child.pid, "SIGKILL")
      await closed
    },
  }
}

const copy = (from, to) => cp(from, to, { recursive: true, verbatimSymlinks: true })
const remove = folder => rm(folder, { recursive: true, force: true, maxRetries: 10 })

// `use` is given a tab, the network and two functions. `crash` kills the browser. `reopen` gives a
// tab in the browser as that crash left it, however many times it's called.
async function withBrowser(use) {
  const network = { fault: null }
  const server = await serve(process.env.SITE, network)
  const url = `http://127.0.0.1:${server.address().port}/`
  const folder = await mkdtemp(join(tmpdir(), "marimba-"))
  const [profile, wreck] = [join(folder, "profile"), join(folder, "wreck")]
  let browser = startBrowser(profile)

  async function crash() {
    await browser.kill()
    await copy(profile, wreck)
  }

  async function reopen() {
    await browser.kill()
    await remove(profile)
    await copy(wreck, profile)
    browser = startBrowser(profile)
    return openTab(browser.child, url)
  }

  try {
    await use(await openTab(browser.child, url), { network, crash, reopen })
  } finally {
    network.fault = null
    await browser.kill()
    server.close()
    await remove(folder)
  }
}

// Each test gets a browser of its own, with nothing saved and no sound allowed yet.
export const testInChromium = (title, use) => test(title, () => withBrowser(use))
