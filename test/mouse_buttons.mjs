#!/usr/bin/env node
// Lets go of the scraper in ways that a page test can't, since it holds one button at a time.
import assert from "node:assert/strict"
import { setTimeout as sleep } from "node:timers/promises"
import { testInChromium } from "./support/chromium.mjs"

// This runs in the page. The small picture of the bar doesn't flex, so only a cut changes it.
async function outline() {
  await new Promise(requestAnimationFrame)
  return document.querySelector(".slot polygon").getAttribute("points")
}

// All that the page may hear of the left button's release. A menu swallows whatever comes after it
// opens, until it's closed.
const endings = [
  [["mouseReleased", "left", []]],
  [["mouseMoved", "none", []]],
  [["mousePressed", "right", ["left", "right"]]],
  ...["right", "middle"].map(other => [
    ["mousePressed", other, ["left", other]],
    ["mouseReleased", "left", [other]],
  ]),
]

testInChromium("a stroke ends however the left button is let go", async tab => {
  await tab.load()
  const under = along => tab.pointIn("#bench", along, 0.8)
  for (const ending of endings) {
    for (const [stroke, end] of [["hold", await under(0.5)], ["drag", await under(0.7)]]) {
      const what = `a ${stroke} that ends with ${JSON.stringify(ending)}`
      const before = await tab.run(outline)
      await tab.mouse("mousePressed", "left", ["left"], await under(0.5))
      await tab.mouse("mouseMoved", "left", ["left"], end)
      for (const event of ending) await tab.mouse(...event, end)
      const carved = await tab.run(outline)
      assert(carved !== before, `nothing was carved by ${what}`)

      await sleep(700)
      await tab.mouse("mouseMoved", "none", [], await under(0.2))
      assert(await tab.run(outline) === carved, `the scraper went on after ${what}`)
    }
  }
})
