#!/usr/bin/env node
// No change, however early, costs work that was saved before a crash. This makes each kind of
// change to each kind of bar that a crash can leave, while a slow disk keeps the saves from coming
// back. It also checks that an ordinary visit doesn't pay for that.
import assert from "node:assert/strict"
import { setTimeout as sleep } from "node:timers/promises"
import { withTab } from "./support/chromium.mjs"
import { click, thickness } from "./support/workshop.mjs"

// This runs in the page. It does each list of deeds to one bar, from the lowest up.
async function workOnBars(lists) {
  const button = words =>
    [...document.querySelectorAll("button")].find(it => it.textContent === words)
  const bench = document.querySelector("#bench")
  for (const [i, deeds] of lists.entries()) {
    document.querySelectorAll(".bar")[i].click()
    for (const deed of deeds) {
      await null
      if (deed === "click") {
        const { x, y, width, height } = bench.getBoundingClientRect()
        const at = { clientX: x + width / 3, clientY: y + height * 0.8 }
        for (const type of ["pointerdown", "pointerup"]) {
          bench.dispatchEvent(new PointerEvent(type, { ...at, pointerId: 1, bubbles: true }))
        }
      } else if (deed.length === 1) {
        bench.dispatchEvent(new KeyboardEvent("keydown", { key: deed, bubbles: true }))
      } else {
        button(deed).click()
      }
    }
  }
}

// Nothing in IndexedDB can be opened for this long after the first try.
function slowDisk(milliseconds) {
  const open = IDBFactory.prototype.open
  IDBFactory.prototype.open = function (...args) {
    window.diskReady ??= new Promise(wake => setTimeout(wake, milliseconds))
    const request = open.apply(this, args)
    request.addEventListener("success", event => {
      event.stopImmediatePropagation()
      diskReady.then(() => request.dispatchEvent(new Event("success")))
    }, { once: true })
    return request
  }
}

// Chromium chooses when to put localStorage on disk, and so how much of it a crash takes.
function rewindStorage(texts) {
  localStorage.clear()
  Object.assign(localStorage, texts)
}

// Each wood that a bar's save has, on the bench or in its history.
function savedWoods() {
  return Object.keys(localStorage).filter(key => /marimba\/[A-G]\d$/.test(key)).flatMap(key => {
    const { profile, history } = JSON.parse(localStorage[key])
    return [profile, ...history?.past ?? [], ...history?.undone ?? []]
      .map(wood => `${key.slice(-2)} as ${wood}`)
  })
}

const pitch = () => document.querySelector(".pitch [aria-pressed=true]").textContent

// What's done to a bar in time to be on disk, and what's done in the minute that a crash takes. The
// last two end with the wood that's on disk, so that just their histories are newer.
const kinds = [
  [[], ["c", "c"]],
  [["x", "x", "Undo"], ["c", "c"]],
  [["x", "x", "Undo"], ["c", "c", "Undo", "Undo"]],
  [["x", "Fresh bar"], ["c", "c", "Fresh bar"]],
]
const bars = [...kinds, ...kinds]
const changes = [
  ["x"], ["c"], ["click"], ["Undo"], ["Redo"], ["z"], ["x", "Fresh bar"], ["Undo", "x", "x"],
]

await withTab(process.env.SITE, async (first, { crash }) => {
  await first.load()
  await first.run(workOnBars, bars.map(([early]) => early))
  const onDisk = await first.run(() => ({ ...localStorage }))
  await first.run(workOnBars, [["443 Hz"]])
  await first.run(workOnBars, bars.map(([, late]) => late))
  const saved = await first.run(savedWoods)
  await sleep(10_000)
  const reopen = await crash()

  for (let turn = 0; turn < kinds.length; turn++) {
    const deeds = bars.map((_, i) => changes[(i + turn) % changes.length])
    const pitches = turn === 0 ? ["442 Hz", "443 Hz"] : ["443 Hz"]
    if (turn === 0) deeds[0] = ["442 Hz", ...deeds[0]]
    const tab = await reopen()
    await tab.runBeforeEachLoad(rewindStorage, onDisk)
    await tab.runBeforeEachLoad(slowDisk, 3000)
    await tab.runAtFirstSight(workOnBars, deeds)
    await tab.load()
    await tab.run(() => diskReady)
    await sleep(1500)

    const kept = await tab.run(savedWoods)
    const lost = saved.filter(wood => !kept.includes(wood)).map(wood => wood.slice(0, 2))
    assert.deepEqual([...new Set(lost)].sort(), [], `wood was lost after ${JSON.stringify(deeds)}`)
    assert(pitches.includes(await tab.run(pitch)), "the pitch was lost")
  }
})

function refuseStorage() {
  for (const name of ["localStorage", "indexedDB"]) {
    const get = () => { throw new DOMException("Access is denied", "SecurityError") }
    Object.defineProperty(window, name, { get })
  }
}

async function cutAndMeasure() {
  const main = document.querySelector("main")
  main.dispatchEvent(new KeyboardEvent("keydown", { key: "x", bubbles: true }))
  await new Promise(requestAnimationFrame)
  window.firstThickness = parseInt(main.querySelector("#thickness").textContent)
}

// With no crash, an early cut shows at once, and it's saved if anything can be. The second disk
// doesn't answer until long after the page has stopped waiting.
for (const [setUp, isSaved] of [[() => {}, true], [slowDisk, true], [refuseStorage, false]]) {
  await withTab(process.env.SITE, async tab => {
    await tab.runBeforeEachLoad(setUp, 3_600_000)
    await tab.runAtFirstSight(cutAndMeasure)
    await tab.load()
    await tab.run(() => new Promise(requestAnimationFrame))
    assert.deepEqual([await tab.run(() => firstThickness), await tab.run(thickness)], [97, 97])
    assert.equal(await tab.run(() => !document.querySelector(".unsaved")), isSaved)
    if (isSaved) assert.equal((await tab.run(savedWoods)).length, 2, "an early cut wasn't saved")
  })
}

await withTab(process.env.SITE, async tab => {
  await tab.runAtFirstSight(click, "442 Hz", 1)
  await tab.load()
  await tab.load()
  assert.equal(await tab.run(pitch), "442 Hz", "an early choice of pitch wasn't saved")
})
