#!/usr/bin/env node
// A request for a worker is never answered, even once the network is back, so the page has to ask
// again. It takes about a minute. Run it with the built site's folder in SITE.
import { testInChromium } from "../test/support/chromium.mjs"
import { expectToAskForNetwork, expectToFinish, faults } from "../test/support/network.mjs"

testInChromium("the outlook gets past a lost request", async (tab, { network }) => {
  network.fault = faults.hangForever
  await tab.load()
  await expectToAskForNetwork(tab, "#outlook")
  network.fault = null
  await expectToFinish(tab, "#outlook", "On course: 77 cuts to go")
})
