#!/usr/bin/env node
// Works out the outlook in real workers, where a page test runs their jobs on the page's own thread.
import assert from "node:assert/strict"
import { withTab } from "./support/chromium.mjs"
import { click, thickness } from "./support/workshop.mjs"

// Waits for an element to show these words. Gives the longest that the page was kept busy, as a
// share of that wait.
async function stallUntil(selector, words) {
  const shown = () => document.querySelector(selector).textContent
  const start = performance.now()
  let longest = 0
  for (let last = start; shown() !== words; last = performance.now()) {
    if (last - start > 100_000) throw new Error(`${selector} still says "${shown()}"`)
    await new Promise(wake => setTimeout(wake, 5))
    longest = Math.max(longest, performance.now() - last)
  }
  return longest / (performance.now() - start)
}

await withTab(process.env.SITE, async tab => {
  await tab.load()
  await tab.press("x".repeat(68))

  // After the reload the bar is still, so that only the outlook could keep the page busy.
  await tab.load()
  const outlook = "Off course: the suggested cuts would stop 255 cents short"
  assert(await tab.run(stallUntil, "#outlook", outlook) < 0.5, "the page waited for the outlook")

  // Calling a search off ends its worker, and the next search needs another.
  await tab.press("m")
  await tab.run(stallUntil, "#search", "Looking back: shaving 2 of 68… Press again to stop.")
  await tab.press("m")
  assert.equal(await tab.run(thickness), 30)
  await tab.pressInPlace("ь", "KeyM")
  await tab.run(stallUntil, "#search", "Put back 7 shavings.")
  assert.equal(await tab.run(thickness), 37)
  assert.deepEqual([await tab.run(click, "Redo"), await tab.run(thickness)], [7, 30])

  // A worker has to be told the pitch too.
  await tab.run(click, "443 Hz", 1)
  await tab.run(stallUntil, "#outlook", "Off course: the suggested cuts would stop 264 cents short")
})

function failFirstWorker() {
  window.workers = 0
  window.Worker = class extends Worker {
    constructor(...args) {
      super(...args)
      if (++window.workers > 1) return
      this.terminate()
      setTimeout(() => this.dispatchEvent(new Event("error")))
    }
  }
}

await withTab(process.env.SITE, async tab => {
  await tab.runBeforeEachLoad(failFirstWorker)
  await tab.load()
  await tab.run(stallUntil, "#outlook", "On course: 77 cuts to go")
  assert(await tab.run(() => window.workers > 1), "no worker failed to load")
})
