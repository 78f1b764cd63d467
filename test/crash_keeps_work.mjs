#!/usr/bin/env node
// Kills a real browser, which no page test can do, and looks for the saved work when it starts
// again. Chromium itself decides how much the crash takes, and how soon that comes back.
import assert from "node:assert/strict"
import { setTimeout as sleep } from "node:timers/promises"
import { testInChromium } from "./support/chromium.mjs"
import { tuningKeys } from "./support/page.mjs"

const finished = "8 of 8 in tune"
const within = 10_000

testInChromium("a tuned set comes back, whatever is pressed", async (first, { crash, reopen }) => {
  await first.load()

  // Chromium puts a visit's first saves on disk after five seconds, and then waits for a minute.
  await first.press("x")
  await sleep(6000)
  await first.click("443 Hz")
  await first.press(tuningKeys)
  await first.expectWords("#progress", finished, { within })
  await sleep(10_000)
  await crash()

  const untouched = await reopen()
  await untouched.load()
  await untouched.expectWords("#progress", finished, { within })
  await expectC4AsItWasLeft(untouched, "with no press")

  for (const [press, wayBack, slowdown] of [
    [{ key: "x" }, "Undo", 1],
    [{ key: "x" }, "Undo", 6],
    [{ key: "z", ctrlKey: true }, "Redo", 1],
    [{ key: "z" }, "Redo", 1],
  ]) {
    const when = `after ${JSON.stringify(press)} at 1/${slowdown} speed`
    const tab = await reopen()
    await tab.runAtFirstSight(it => page.pressKey(it), press)
    await tab.send("Emulation.setCPUThrottlingRate", { rate: slowdown })
    await tab.load()
    const isD4Back = () => page.becomesTrue(() => page.has(".tuned [aria-label=D4]"), 10_000)
    assert(await tab.run(isD4Back), `D4 was lost ${when}`)
    await tab.send("Emulation.setCPUThrottlingRate", { rate: 1 })
    await sleep(1000)
    const shown = await tab.thickness()
    await tab.load()
    assert.equal(await tab.thickness(), shown, `a reload changed C4 ${when}`)

    // If the saves were back before the press, it counts as an ordinary step.
    if (await tab.words("#progress") !== finished) await tab.click(wayBack)
    assert.equal(await tab.words("#progress"), finished, `C4 was lost ${when}`)
    await expectC4AsItWasLeft(tab, when)
  }
})

async function expectC4AsItWasLeft(tab, when) {
  assert.equal(await tab.pitch(), "443 Hz", `the pitch was lost ${when}`)
  const found = [await tab.thickness(), await tab.clickUntilDisabled("Undo"), await tab.thickness()]
  assert.deepEqual(found, [40, 76, 98], `C4's wood or history was lost ${when}`)
}
