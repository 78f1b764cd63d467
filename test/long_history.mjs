#!/usr/bin/env node
// Makes a history of 305 steps. A reload keeps 300 of them, and a tab that stays open keeps all.
import assert from "node:assert/strict"
import { withTab } from "./support/chromium.mjs"
import { click, thickness } from "./support/workshop.mjs"

for (const [isReloaded, undos, last] of [[true, 300, 93], [false, 305, 98]]) {
  await withTab(process.env.SITE, async tab => {
    await tab.load()
    await tab.press("xxxxx")
    for (let i = 0; i < 150; i++) {
      await tab.run(click, "Fresh bar", 1)
      await tab.press("x")
    }
    if (isReloaded) await tab.load()
    assert.deepEqual([await tab.run(click, "Undo"), await tab.run(thickness)], [undos, last])
  })
}
