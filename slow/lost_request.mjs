#!/usr/bin/env node
// A request for a worker is never answered, even once the network is back, so the page has to ask
// again. It takes about a minute. Run it with the built site's folder in SITE.
import { withTab } from "../test/support/chromium.mjs"
import { expectToAskForNetwork, expectToFinish } from "../test/support/outage.mjs"

await withTab(process.env.SITE, async (tab, { network }) => {
  network.fault = () => new Promise(() => {})
  await tab.load()
  await expectToAskForNetwork(tab, "#outlook", "When a request is lost")
  network.fault = null
  await expectToFinish(tab, "#outlook", "On course: 77 cuts to go")
})
