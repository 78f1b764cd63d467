// What the scripts that cut the network share.
import assert from "node:assert/strict"

// This runs in the page. It gives an element's words once they don't match, or else after a time.
async function wordsAfter(selector, pattern, milliseconds) {
  const words = () => document.querySelector(selector).textContent
  const end = performance.now() + milliseconds
  while (new RegExp(pattern).test(words()) && performance.now() < end) {
    await new Promise(wake => setTimeout(wake, 20))
  }
  return words()
}

export async function expectToAskForNetwork(tab, selector, when) {
  const words = await tab.run(wordsAfter, selector, "^Looking", 3000)
  assert.match(words, /needs the network/, `${when}, ${selector} says "${words}"`)
}

// It may take long on a busy machine.
export async function expectToFinish(tab, selector, words) {
  assert.equal(await tab.run(wordsAfter, selector, "^Looking|needs the network", 100_000), words)
}

export const shortBy = cents => `Off course: the suggested cuts would stop ${cents} cents short`

export async function digOffCourse(tab) {
  await tab.press("x".repeat(68))
  await expectToFinish(tab, "#outlook", shortBy(255))
}

export function countWorkers() {
  window.workers = new Set()
  window.Worker = class extends Worker {
    constructor(...args) {
      super(...args)
      workers.add(this)
      this.addEventListener("error", () => workers.delete(this))
    }

    terminate() {
      workers.delete(this)
      super.terminate()
    }
  }
}

// Stopping Back on course usually ends its worker, and another then has to be loaded. This starts
// and stops it until that has happened.
export async function startAndStopSearch() {
  do {
    for (const pause of [20, 500]) {
      const event = new KeyboardEvent("keydown", { key: "m", bubbles: true })
      document.querySelector("main").dispatchEvent(event)
      await new Promise(wake => setTimeout(wake, pause))
    }
  } while (workers.size > 0)
}
