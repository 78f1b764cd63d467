#!/usr/bin/env node
// Kills a browser that has two tuned bars, and presses a key as soon as the bar shows again.
import assert from "node:assert/strict"
import { setTimeout as sleep } from "node:timers/promises"
import { becomesTrue, withTab } from "./support/chromium.mjs"
import { click, says, thickness } from "./support/workshop.mjs"

function pressKey(press) {
  const event = new KeyboardEvent("keydown", { ...press, bubbles: true })
  document.querySelector("main").dispatchEvent(event)
}

const isD4Tuned = () => document.querySelector(".tuned [aria-label=D4]") !== null

await withTab(process.env.SITE, async (first, { crash }) => {
  await first.load()
  await first.press("x")
  await sleep(6000)
  await first.press("c".repeat(76) + "n" + "c".repeat(70))
  assert(await becomesTrue(first, says, "#progress", "2 of 8 in tune"))
  await sleep(10_000)
  const reopen = await crash()

  for (const [press, wayBack, slowdown] of [
    [{ key: "x" }, "Undo", 1],
    [{ key: "x" }, "Undo", 6],
    [{ key: "z", ctrlKey: true }, "Redo", 1],
    [{ key: "z" }, "Redo", 1],
  ]) {
    const after = `after ${JSON.stringify(press)} at 1/${slowdown} speed`
    const tab = await reopen()
    await tab.runAtFirstSight(pressKey, press)
    await tab.send("Emulation.setCPUThrottlingRate", { rate: slowdown })
    await tab.load()
    assert(await becomesTrue(tab, isD4Tuned), `D4 was lost ${after}`)
    await tab.send("Emulation.setCPUThrottlingRate", { rate: 1 })
    await sleep(1000)
    const shown = await tab.run(thickness)
    await tab.load()
    assert.equal(await tab.run(thickness), shown, `a reload changed C4 ${after}`)

    if (!await tab.run(says, "#progress", "2 of 8 in tune")) await tab.run(click, wayBack, 1)
    assert(await tab.run(says, "#progress", "2 of 8 in tune"), `C4 was lost ${after}`)
    assert.equal(await tab.run(thickness), 40)
    assert.deepEqual([await tab.run(click, "Undo"), await tab.run(thickness)], [77, 98])
  }

  const untouched = await reopen()
  await untouched.load()
  assert(await becomesTrue(untouched, says, "#progress", "2 of 8 in tune"))
})
