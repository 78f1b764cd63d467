#!/usr/bin/env node
// However the network fails, the outlook and Back on course say so within three seconds, and carry
// on by themselves once it's back. slow/lost_request.mjs has a request that's never answered.
import assert from "node:assert/strict"
import { setTimeout as sleep } from "node:timers/promises"
import { testInChromium } from "./support/chromium.mjs"
import { expectToAskForNetwork, expectToFinish, faults } from "./support/network.mjs"
import { shortBy } from "./support/page.mjs"
import { boxesOf } from "./support/pictures.mjs"

// This runs in the page, and keeps the workers that are alive in `window.workers`.
function countWorkers() {
  window.workers = new Set()
  window.Worker = class extends Worker {
    constructor(...args) {
      super(...args)
      workers.add(this)
      this.addEventListener("error", () => workers.delete(this))
    }

    terminate() {
      workers.delete(this)
      super.terminate()
    }
  }
}

// Stopping Back on course usually ends its worker, and another then has to be loaded. This starts
// and stops it until that has happened.
async function endWorkers() {
  do {
    for (const pause of [20, 500]) {
      page.press("m")
      await page.sleep(pause)
    }
  } while (workers.size > 0)
}

const firstScreen = "#bench, .track, #outlook, #search, .tools button"

function overflows(selector) {
  const { scrollHeight, clientHeight } = document.querySelector(selector)
  return scrollHeight > clientHeight + 1
}

// Digs C4 off course on a phone, and gives the places of all that's on its first screen.
async function digOnPhone(tab) {
  await tab.bePhone()
  await tab.runBeforeEachLoad(countWorkers)
  await tab.load()
  await tab.press("x".repeat(68))
  await expectToFinish(tab, "#outlook", shortBy(255))
  return tab.run(boxesOf, firstScreen)
}

async function expectSamePlaces(tab, places) {
  assert.deepEqual(await tab.run(boxesOf, firstScreen), places)
  assert(!await tab.run(overflows, "#outlook"), "the outlook's words don't fit")
}

testInChromium("Back on course waits for the network", async (tab, { network }) => {
  const places = await digOnPhone(tab)
  network.fault = faults.hangUp
  await tab.run(endWorkers)
  await tab.press("m")
  await expectToAskForNetwork(tab, "#search")
  assert.equal(await tab.thickness(), 30)
  await expectSamePlaces(tab, places)

  network.fault = null
  await expectToFinish(tab, "#search", "Put back 7 shavings.")
  assert.equal(await tab.thickness(), 37)
  await expectToFinish(tab, "#outlook", "On course: 49 cuts to go")
})

testInChromium("a search that's stopped as it waits stays stopped", async (tab, { network }) => {
  await digOnPhone(tab)
  network.fault = faults.hangUp
  await tab.run(endWorkers)
  await tab.press("m")
  await expectToAskForNetwork(tab, "#search")
  await tab.press("m")
  assert.equal(await tab.words("#search"), "")

  network.fault = null
  await sleep(6000)
  assert.deepEqual([await tab.thickness(), await tab.words("#search")], [30, ""])
  await tab.press("m")
  await tab.expectWords("#search", "Put back 7 shavings.", { meanwhile: ["Looking back"] })
  assert.equal(await tab.thickness(), 37)
})

testInChromium("the outlook waits for the network", async (tab, { network }) => {
  const places = await digOnPhone(tab)
  network.fault = faults.hangUp
  await tab.run(endWorkers)
  await tab.run(endWorkers)
  await tab.press("zzz")
  assert.equal(await tab.thickness(), 33)
  await expectToAskForNetwork(tab, "#outlook")
  await expectSamePlaces(tab, places)

  network.fault = null
  await expectToFinish(tab, "#outlook", shortBy(122))
  await expectSamePlaces(tab, places)
})

testInChromium("the apprentice tunes a bar without the network", async (tab, { network }) => {
  network.fault = faults.hangUp
  await tab.load()
  await expectToAskForNetwork(tab, "#outlook")
  await tab.click("Let the apprentice carve")
  await tab.expectWords("#progress", "1 of 8 in tune")
  assert.equal(await tab.words("#outlook"), "")
})

for (const name of ["hangUntilRestored", "signInPage"]) {
  testInChromium(`both get past ${name}, from the start and later`, async (tab, { network }) => {
    network.fault = faults[name]
    await tab.runBeforeEachLoad(countWorkers)
    await tab.load()
    await expectToAskForNetwork(tab, "#outlook")
    await tab.press("x".repeat(68))
    await expectToAskForNetwork(tab, "#outlook")
    network.fault = null
    await expectToFinish(tab, "#outlook", shortBy(255))

    // Back on course and another bar's outlook now want a worker each.
    network.fault = faults[name]
    await tab.run(endWorkers)
    await tab.press("nxbm")
    await expectToAskForNetwork(tab, "#search")
    network.fault = null
    await expectToFinish(tab, "#search", "Put back 7 shavings.")
    await tab.press("nz")
    await expectToFinish(tab, "#outlook", "On course: 70 cuts to go")
  })
}
