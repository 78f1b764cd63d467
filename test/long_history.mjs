#!/usr/bin/env node
// Carves with histories that are as long as a save can hold, and longer.
import assert from "node:assert/strict"
import { testInChromium } from "./support/chromium.mjs"

for (const [isReloaded, undos, last] of [[true, 300, 93], [false, 305, 98]]) {
  const keeper = isReloaded ? "a reload" : "an open tab"
  testInChromium(`${keeper} keeps ${undos} of 305 steps`, async tab => {
    await tab.load()
    await tab.press("xxxxx")
    for (let i = 0; i < 150; i++) {
      await tab.click("Fresh bar")
      await tab.press("x")
    }
    if (isReloaded) await tab.load()
    assert.deepEqual([await tab.clickUntilDisabled("Undo"), await tab.thickness()], [undos, last])
  })
}

// This runs in the page, and gives all eight bars the same save. C4 has to have one already.
function saveOnEveryBar(save) {
  const key = Object.keys(localStorage).find(it => it.endsWith("marimba/C4"))
  for (const bar of document.querySelectorAll(".bar b")) {
    localStorage.setItem(key.replace("C4", bar.textContent), JSON.stringify(save))
  }
}

function fullOfWholeStrokes() {
  const wood = seed => Array.from({ length: 29 }, (_, i) => 90 + (seed + i) % 11)
  const steps = Array.from({ length: 300 }, (_, i) => wood(i))
  return { profile: wood(300), history: { past: steps, undone: steps } }
}

// Each stroke has 420 shavings, and is followed by a swap for the wood that it began with.
function fullOfShavings() {
  const [thick, thin] = [100, 30].map(shavings => Array(29).fill(shavings))
  const cuts = Array(70).fill([2, 7, 12, 17, 22, 27]).flat()
  const pairs = (first, second) => Array(150).fill([first, second]).flat()
  const history = {
    past: pairs(thick, thin), past_cuts: pairs(cuts, null),
    undone: pairs(thick, thin), undone_cuts: pairs(null, cuts),
  }
  return { profile: thick, history }
}

// In milliseconds. It's the quickest of many, since the machine is busy with other scripts.
async function shavingTime() {
  let least = Infinity
  for (let i = 0; i < 50; i++) {
    await page.sleep(30)
    const start = performance.now()
    await page.press("x")
    least = Math.min(least, performance.now() - start)
  }
  return least
}

testInChromium("eight full histories don't slow a shaving much", async tab => {
  await tab.load()
  const fresh = await tab.run(shavingTime)
  for (const save of [fullOfWholeStrokes, fullOfShavings]) {
    await tab.run(saveOnEveryBar, save())
    await tab.load()
    const full = await tab.run(shavingTime)
    assert(full < 3 * fresh, `a shaving took ${full} ms with ${save.name}, and ${fresh} ms before`)
    assert.equal(await tab.click("Undo", 51), 51, "the full histories weren't read")
  }
})
