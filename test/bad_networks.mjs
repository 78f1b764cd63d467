#!/usr/bin/env node
// However the network fails, and whichever job meets that, the page doesn't say that it's looking
// for more than three seconds, and it finishes by itself afterward.
import { withTab } from "./support/chromium.mjs"
import { expectToAskForNetwork, expectToFinish, pressM, shortBy } from "./support/outage.mjs"

// test/no_network.mjs has a server that hangs up. A request that's lost is never answered, even once
// the network is back.
const faults = {
  "requests are lost": () => {},
  "a sign-in page answers": response =>
    response.writeHead(200, { "content-type": "text/html" }).end("<p>Sign in"),
}

for (const [name, fault] of Object.entries(faults)) {
  await withTab(process.env.SITE, async (tab, { network }) => {
    network.fault = fault
    await tab.load()
    await expectToAskForNetwork(tab, "#outlook", `When ${name} from the start`)
    await tab.press("x".repeat(68))
    await expectToAskForNetwork(tab, "#outlook", `When ${name} after some cuts`)
    network.fault = null
    await expectToFinish(tab, "#outlook", shortBy(255))

    // Back on course and another bar's outlook now want a worker each.
    network.fault = fault
    await pressM(tab, 2)
    await tab.press("nxb")
    await pressM(tab, 1)
    await expectToAskForNetwork(tab, "#search", `When ${name} to two jobs`)
    network.fault = null
    await expectToFinish(tab, "#search", "Put back 7 shavings.")
    await tab.press("nz")
    await expectToFinish(tab, "#outlook", "On course: 70 cuts to go")
  })
}
