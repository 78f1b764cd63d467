#!/usr/bin/env node
// Works out the outlook in real workers. A page test runs their jobs on the page's own thread.
import assert from "node:assert/strict"
import { testInChromium } from "./support/chromium.mjs"
import { shortBy } from "./support/page.mjs"

// This runs in the page. It gives the longest that the page was kept busy before the outlook came,
// as a share of the whole wait.
async function longestStallBefore(outlook) {
  const ticks = [performance.now()]
  const timer = setInterval(() => ticks.push(performance.now()), 5)
  await page.expectWords("#outlook", outlook)
  clearInterval(timer)
  ticks.push(performance.now())
  return Math.max(...ticks.slice(1).map((time, i) => time - ticks[i])) / (ticks.at(-1) - ticks[0])
}

testInChromium("the outlook and Back on course leave the page free", async tab => {
  await tab.load()
  await tab.press("x".repeat(68))

  // After the reload the bar is still, so that only the outlook could keep the page busy.
  await tab.load()
  assert(await tab.run(longestStallBefore, shortBy(255)) < 0.5, "the page waited for the outlook")

  // Calling a search off ends its worker, and the next search needs another.
  await tab.press("m")
  await tab.expectWords("#search", "Looking back: shaving 2 of 68… Press again to stop.")
  await tab.press("m")
  assert.equal(await tab.thickness(), 30)
  await tab.pressInPlace("ь", "KeyM")
  await tab.expectWords("#search", "Put back 7 shavings.")
  assert.equal(await tab.thickness(), 37)
  assert.deepEqual([await tab.clickUntilDisabled("Redo"), await tab.thickness()], [7, 30])

  // A worker has to be told the pitch too.
  await tab.click("443 Hz")
  await tab.expectWords("#outlook", shortBy(264))
})

function failFirstWorker() {
  window.workers = 0
  window.Worker = class extends Worker {
    constructor(...args) {
      super(...args)
      if (++window.workers > 1) return
      this.terminate()
      setTimeout(() => this.dispatchEvent(new Event("error")))
    }
  }
}

testInChromium("a worker that fails to load is replaced", async tab => {
  await tab.runBeforeEachLoad(failFirstWorker)
  await tab.load()
  await tab.expectWords("#outlook", "On course: 77 cuts to go")
  assert(await tab.run(() => window.workers > 1), "no worker failed to load")
})
