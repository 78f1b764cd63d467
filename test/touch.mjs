#!/usr/bin/env node
// A browser allows sound once a finger has lifted, and not when it first comes down. This checks,
// with a real AudioContext, that the first tap of a visit is heard.
import assert from "node:assert/strict"
import { becomesTrue, withTab } from "./support/chromium.mjs"

function exposeContext() {
  window.AudioContext = class extends AudioContext {
    constructor() {
      super()
      window.context = this
    }
  }
}

// Each tap gets a new browser, since one that has allowed sound may remember that.
const expectHeard = (selector, down = 0.5) => withTab(process.env.SITE, async tab => {
  await tab.runBeforeEachLoad(exposeContext)
  await tab.load()
  await tab.tap(await tab.pointIn(selector, 0.5, down))
  const isHeard = await becomesTrue(tab, () => window.context?.state === "running")
  assert(isHeard, `a first tap on ${selector} is silent`)
})

await expectHeard("#bench", 0.3)
await expectHeard("#bench", 0.8)
for (const button of [".bar", ".listen button", ".name", ".advice button", ".tunes button"]) {
  await expectHeard(button)
}
