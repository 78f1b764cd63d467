#!/usr/bin/env node
// Carves against a real browser's limit on storage, and with all eight histories full.
import assert from "node:assert/strict"
import { withTab } from "./support/chromium.mjs"
import { click, thickness } from "./support/workshop.mjs"

// After this, a save fits only if it's no longer than the one that it replaces.
function fillStorage() {
  let filler = ""
  for (let size = 2 ** 23; size >= 1; size /= 2) {
    try {
      localStorage.setItem("filler", filler + "x".repeat(size))
      filler += "x".repeat(size)
    } catch (error) {
      if (error.name !== "QuotaExceededError") throw error
    }
  }
}

await withTab(process.env.SITE, async tab => {
  await tab.load()
  await tab.press("xx")
  await tab.run(fillStorage)
  await tab.press("x")
  assert(await tab.run(() => !document.querySelector(".unsaved")), "the wood wasn't saved alone")
  await tab.load()
  assert.equal(await tab.run(thickness), 95)
  assert.equal(await tab.run(click, "Undo"), 0, "the wood was paired with an older history")

  // Once there's room again, a change to any bar saves the history.
  await tab.press("xxxxx")
  await tab.run(() => localStorage.removeItem("filler"))
  await tab.press("nx")
  await tab.load()
  assert.deepEqual([await tab.run(click, "Undo"), await tab.run(thickness)], [5, 95])
})

function fillHistories() {
  const key = Object.keys(localStorage).find(it => it.endsWith("marimba/C4"))
  const wood = seed => Array.from({ length: 29 }, (_, i) => 90 + (seed + i) % 11)
  const steps = Array.from({ length: 300 }, (_, i) => wood(i))
  const text = JSON.stringify({ profile: wood(300), history: { past: steps, undone: steps } })
  for (const bar of document.querySelectorAll(".bar b")) {
    localStorage.setItem(key.replace("C4", bar.textContent), text)
  }
}

// The same with long strokes, each of which is followed by a swap for the wood that it began with.
function fillHistoriesWithShavings() {
  const key = Object.keys(localStorage).find(it => it.endsWith("marimba/C4"))
  const [thick, thin] = [100, 30].map(shavings => Array(29).fill(shavings))
  const cuts = Array(70).fill([2, 7, 12, 17, 22, 27]).flat()
  const pairs = (first, second) => Array(150).fill([first, second]).flat()
  const history = {
    past: pairs(thick, thin), past_cuts: pairs(cuts, null),
    undone: pairs(thick, thin), undone_cuts: pairs(null, cuts),
  }
  const text = JSON.stringify({ profile: thick, history })
  for (const bar of document.querySelectorAll(".bar b")) {
    localStorage.setItem(key.replace("C4", bar.textContent), text)
  }
}

// In milliseconds. It's the quickest of many, since the machine is busy with other scripts.
async function shavingTime() {
  let least = Infinity
  for (let i = 0; i < 50; i++) {
    await new Promise(wake => setTimeout(wake, 30))
    const event = new KeyboardEvent("keydown", { key: "x", bubbles: true })
    const start = performance.now()
    document.querySelector("main").dispatchEvent(event)
    await null
    least = Math.min(least, performance.now() - start)
  }
  return least
}

await withTab(process.env.SITE, async tab => {
  await tab.load()
  const fresh = await tab.run(shavingTime)
  for (const fill of [fillHistories, fillHistoriesWithShavings]) {
    await tab.run(fill)
    await tab.load()
    const full = await tab.run(shavingTime)
    assert(full < 3 * fresh, `a shaving took ${full} ms after ${fill.name}, and ${fresh} ms before`)
    assert.equal(await tab.run(click, "Undo", 51), 51, "the full histories weren't read")
  }
})
