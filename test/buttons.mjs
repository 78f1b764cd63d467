#!/usr/bin/env node
// Lets go of the scraper in ways that a page test can't, since it holds one button at a time.
import assert from "node:assert/strict"
import { setTimeout as sleep } from "node:timers/promises"
import { withTab } from "./support/chromium.mjs"

// This runs in the page. The small picture of the bar doesn't flex, so only a cut changes it.
async function outline() {
  await new Promise(requestAnimationFrame)
  return document.querySelector(".slot polygon").getAttribute("points")
}

await withTab(process.env.SITE, async tab => {
  await tab.load()
  const point = await tab.pointIn("#bench", 0.5, 0.8)
  await tab.mouse("mousePressed", "left", ["left"], point)
  await tab.mouse("mousePressed", "right", ["left", "right"], point)
  await tab.mouse("mouseReleased", "left", ["right"], point)
  const left = await tab.run(outline)
  await sleep(1000)
  assert(await tab.run(outline) === left, "the scraper went on carving")
})
