#!/usr/bin/env node
// Carves on an ordinary visit, while a real browser's storage is nearly full, slow or refused.
import assert from "node:assert/strict"
import { testInChromium } from "./support/chromium.mjs"
import { fillStorage, refuseStorage, slowDisk } from "./support/storage_faults.mjs"

testInChromium("wood is saved alone if there's no room for its history", async tab => {
  await tab.load()
  await tab.press("xx")

  // Stet copies each save in case of a crash, and then notes that under a key of its own. If its
  // first note finds no room, an instant reload passes for a crash, and gets the older copy.
  assert(await tab.run(() => page.becomesTrue(() => localStorage.length > 1)))
  await tab.run(fillStorage)
  await tab.press("x")
  assert(!await tab.has(".unsaved"), "the wood wasn't saved alone")
  await tab.load()
  assert.equal(await tab.thickness(), 95)
  assert.equal(await tab.clickUntilDisabled("Undo"), 0, "the wood was paired with an older history")

  // Once there's room again, a change to any bar saves the history.
  await tab.press("xxxxx")
  await tab.run(() => localStorage.removeItem("filler"))
  await tab.press("nx")
  await tab.load()
  assert.deepEqual([await tab.clickUntilDisabled("Undo"), await tab.thickness()], [5, 95])
})

async function cutAndMeasure() {
  page.press("x")
  await new Promise(requestAnimationFrame)
  window.firstThickness = page.thickness()
}

// The second disk doesn't answer until long after the page has stopped waiting.
for (const [storage, setUp, isSaved] of [
  ["works", () => {}, true],
  ["never answers", slowDisk, true],
  ["is refused", refuseStorage, false],
]) {
  testInChromium(`an early cut shows at once if the storage ${storage}`, async tab => {
    await tab.runBeforeEachLoad(setUp, 3_600_000)
    await tab.runAtFirstSight(cutAndMeasure)
    await tab.load()
    await tab.run(() => new Promise(requestAnimationFrame))
    assert.deepEqual([await tab.run(() => firstThickness), await tab.thickness()], [97, 97])
    assert.equal(await tab.has(".unsaved"), !isSaved)
    if (isSaved) assert.equal((await tab.savedWoods()).length, 2, "an early cut wasn't saved")
  })
}

testInChromium("an early choice of pitch is saved", async tab => {
  await tab.runAtFirstSight(() => page.click("442 Hz"))
  await tab.load()
  await tab.load()
  assert.equal(await tab.pitch(), "442 Hz")
})
