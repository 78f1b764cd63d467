#!/usr/bin/env node
// Presses keys as other layouts send them. A page test can't choose a key's place.
import assert from "node:assert/strict"
import { withTab } from "./support/chromium.mjs"
import { click, thickness } from "./support/workshop.mjs"

const onBench = () => document.querySelector(".bar[aria-pressed=true]").ariaLabel
const struck = () => [...document.querySelectorAll(".bar:has(.flash)")].map(it => it.ariaLabel)

await withTab(process.env.SITE, async tab => {
  // A shaving ends with a tap on its bar.
  for (const [press, ...expected] of [
    [["ф", "KeyA"], ["C4"], 98, "C4"],
    [["ч", "KeyX"], ["C4"], 97, "C4"],
    [["ч", "KeyX", { ctrl: true }], [], 98, "C4"],
    [["т", "KeyN"], [], 98, "D4"],
    [["α", "KeyA"], ["C4"], 98, "C4"],
    [["q", "KeyA"], [], 98, "C4"],
    [["a", "KeyQ"], ["C4"], 98, "C4"],
    [["x", "KeyB"], ["C4"], 97, "C4"],
    [["Dead", "KeyX"], [], 98, "C4"],
  ]) {
    await tab.load()
    await tab.pressInPlace(...press)
    const found = [await tab.run(struck), await tab.run(thickness), await tab.run(onBench)]
    assert.deepEqual(found, expected, `${JSON.stringify(press)} gave ${JSON.stringify(found)}`)
    await tab.run(click, "Undo")
  }
})
