#!/usr/bin/env node
// Kills a real browser, which no page test can do, and looks for the carving and its pitch
// when it starts again.
import assert from "node:assert/strict"
import { setTimeout as sleep } from "node:timers/promises"
import { becomesTrue, withTab } from "./support/chromium.mjs"
import { click } from "./support/workshop.mjs"

const isFinished = () => document.querySelector("#progress").innerText === "8 of 8 in tune"
const pitch = () => document.querySelector(".pitch [aria-pressed=true]").textContent

await withTab(process.env.SITE, async (tab, { crash }) => {
  await tab.load()

  // Chromium puts a visit's first saves on disk after five seconds, and then waits for a minute.
  await tab.press("c")
  await sleep(6000)
  await tab.run(click, "443 Hz", 1)
  await tab.press(("c".repeat(90) + "n").repeat(8))
  assert(await becomesTrue(tab, isFinished), "the suggested cuts didn't tune the set")
  await sleep(10_000)

  const reopen = await crash()
  const reopened = await reopen()
  await reopened.load()
  assert(await becomesTrue(reopened, isFinished), "the tuned set was lost in the crash")
  assert.equal(await reopened.run(pitch), "443 Hz", "the pitch was lost in the crash")
  assert.equal(await reopened.run(click, "Undo", 20), 20, "the history was lost in the crash")
})
