#!/usr/bin/env node
// Makes changes after a crash, while a slow disk keeps the newer saves from coming back.
import assert from "node:assert/strict"
import { setTimeout as sleep } from "node:timers/promises"
import { testInChromium } from "./support/chromium.mjs"
import { rewindStorage, slowDisk } from "./support/storage_faults.mjs"

// This runs in the page. It does each list of deeds to one bar, from the lowest up.
async function workOnBars(lists) {
  const bench = document.querySelector("#bench")
  for (const [i, deeds] of lists.entries()) {
    document.querySelectorAll(".bar")[i].click()
    for (const deed of deeds) {
      await null
      if (deed === "click") {
        const { x, y, width, height } = bench.getBoundingClientRect()
        const at = { clientX: x + width / 3, clientY: y + height * 0.8 }
        for (const type of ["pointerdown", "pointerup"]) {
          bench.dispatchEvent(new PointerEvent(type, { ...at, pointerId: 1, bubbles: true }))
        }
      } else if (deed.length === 1) {
        page.press(deed)
      } else {
        await page.click(deed)
      }
    }
  }
}

// What's done to a bar in time to be on disk, and what's done in the minute that a crash takes. The
// last two end with the wood that's on disk, so that just their histories are newer.
const kinds = [
  [[], ["c", "c"]],
  [["x", "x", "Undo"], ["c", "c"]],
  [["x", "x", "Undo"], ["c", "c", "Undo", "Undo"]],
  [["x", "Fresh bar"], ["c", "c", "Fresh bar"]],
]
const bars = [...kinds, ...kinds]
const changes = [
  ["x"], ["c"], ["click"], ["Undo"], ["Redo"], ["z"], ["x", "Fresh bar"], ["Undo", "x", "x"],
]

testInChromium("no early change to any bar costs saved work", async (first, { crash, reopen }) => {
  await first.load()
  await first.run(workOnBars, bars.map(([early]) => early))
  const onDisk = await first.run(() => ({ ...localStorage }))
  await first.run(workOnBars, [["443 Hz"]])
  await first.run(workOnBars, bars.map(([, late]) => late))
  const saved = await first.savedWoods()
  await sleep(10_000)
  await crash()

  for (let turn = 0; turn < kinds.length; turn++) {
    const deeds = bars.map((_, i) => changes[(i + turn) % changes.length])
    const pitches = turn === 0 ? ["442 Hz", "443 Hz"] : ["443 Hz"]
    if (turn === 0) deeds[0] = ["442 Hz", ...deeds[0]]
    const tab = await reopen()
    await tab.runBeforeEachLoad(rewindStorage, onDisk)
    await tab.runBeforeEachLoad(slowDisk, 3000)
    await tab.runAtFirstSight(workOnBars, deeds)
    await tab.load()
    await tab.run(() => diskReady)
    await sleep(1500)

    const kept = await tab.savedWoods()
    const lost = saved.filter(wood => !kept.includes(wood)).map(wood => wood.slice(0, 2))
    assert.deepEqual([...new Set(lost)].sort(), [], `wood was lost after ${JSON.stringify(deeds)}`)
    assert(pitches.includes(await tab.pitch()), "the pitch was lost")
  }
})

async function choosePitchAndCutD4() {
  await page.click("442 Hz")
  await page.press("nx")
  window.wasEarly = page.has("#progress[aria-busy=true]")
}

testInChromium("early changes that meet no newer save stay", async (first, { crash, reopen }) => {
  await first.load()
  await first.press("x")
  await sleep(6000)
  await first.press("c".repeat(76))
  assert.equal(await first.words("#progress"), "1 of 8 in tune")
  await sleep(10_000)
  await crash()

  const tab = await reopen()
  await tab.runBeforeEachLoad(slowDisk, 1000)
  await tab.runAtFirstSight(choosePitchAndCutD4)
  await tab.load()
  assert(await tab.run(() => wasEarly), "the wait was over before the changes")
  await tab.load()
  assert.deepEqual([await tab.pitch(), await tab.thickness()], ["442 Hz", 40])
  assert(await tab.has(".tuned [aria-label=C4]"), "C4 isn't in tune")
  await tab.press("n")
  const found = [await tab.thickness(), await tab.clickUntilDisabled("Undo"), await tab.thickness()]
  assert.deepEqual(found, [97, 1, 98])
})
