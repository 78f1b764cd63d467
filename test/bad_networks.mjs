#!/usr/bin/env node
// However the network fails, and whichever job meets that, the page doesn't say that it's looking
// for more than three seconds, and it finishes by itself afterward.
import { setTimeout as sleep } from "node:timers/promises"
import { withTab } from "./support/chromium.mjs"
import {
  countWorkers, expectToAskForNetwork, expectToFinish, shortBy, startAndStopSearch,
} from "./support/outage.mjs"

// test/no_network.mjs has a server that hangs up, and slow/lost_request.mjs one that never answers.
const faults = {
  "requests hang": async (_, network) => {
    while (network.fault) await sleep(50)
  },
  "a sign-in page answers": response =>
    response.writeHead(200, { "content-type": "text/html" }).end("<p>Sign in"),
}

for (const [name, fault] of Object.entries(faults)) {
  await withTab(process.env.SITE, async (tab, { network }) => {
    network.fault = fault
    await tab.runBeforeEachLoad(countWorkers)
    await tab.load()
    await expectToAskForNetwork(tab, "#outlook", `When ${name} from the start`)
    await tab.press("x".repeat(68))
    await expectToAskForNetwork(tab, "#outlook", `When ${name} after some cuts`)
    network.fault = null
    await expectToFinish(tab, "#outlook", shortBy(255))

    // Back on course and another bar's outlook now want a worker each.
    network.fault = fault
    await tab.run(startAndStopSearch)
    await tab.press("nxbm")
    await expectToAskForNetwork(tab, "#search", `When ${name} to two jobs`)
    network.fault = null
    await expectToFinish(tab, "#search", "Put back 7 shavings.")
    await tab.press("nz")
    await expectToFinish(tab, "#outlook", "On course: 70 cuts to go")
  })
}
