#!/usr/bin/env node
// Cuts the network under an open page, on a phone. The outlook and Back on course have to say so,
// and then carry on by themselves.
import assert from "node:assert/strict"
import { withTab } from "./support/chromium.mjs"
import {
  countWorkers, digOffCourse, expectToAskForNetwork, expectToFinish, shortBy, startAndStopSearch,
} from "./support/outage.mjs"
import { boxesOf } from "./support/pictures.mjs"
import { thickness } from "./support/workshop.mjs"

const firstScreen = "#bench, .track, #outlook, #search, .tools button"

function overflows(selector) {
  const { scrollHeight, clientHeight } = document.querySelector(selector)
  return scrollHeight > clientHeight + 1
}

// `use` is given a check that the first screen is as it was before the network was cut.
const withoutNetwork = use => withTab(process.env.SITE, async (tab, { network }) => {
  await tab.bePhone()
  await tab.runBeforeEachLoad(countWorkers)
  await tab.load()
  await digOffCourse(tab)
  const places = await tab.run(boxesOf, firstScreen)
  network.fault = response => response.destroy()
  await use(tab, network, async () => {
    assert.deepEqual(await tab.run(boxesOf, firstScreen), places)
    assert(!await tab.run(overflows, "#outlook"), "the outlook's words don't fit")
  })
})

await withoutNetwork(async (tab, network, expectSamePlaces) => {
  await tab.run(startAndStopSearch)
  await tab.press("m")
  await expectToAskForNetwork(tab, "#search", "After M three times")
  assert.equal(await tab.run(thickness), 30)
  await expectSamePlaces()

  network.fault = null
  await expectToFinish(tab, "#search", "Put back 7 shavings.")
  assert.equal(await tab.run(thickness), 37)
  await expectToFinish(tab, "#outlook", "On course: 49 cuts to go")
})

await withoutNetwork(async (tab, network, expectSamePlaces) => {
  await tab.run(startAndStopSearch)
  await tab.run(startAndStopSearch)
  await tab.press("zzz")
  assert.equal(await tab.run(thickness), 33)
  await expectToAskForNetwork(tab, "#outlook", "After Z three times")
  await expectSamePlaces()

  network.fault = null
  await expectToFinish(tab, "#outlook", shortBy(122))
  await expectSamePlaces()
})
