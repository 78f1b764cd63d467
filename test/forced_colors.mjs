#!/usr/bin/env node
// Measures the page with forced colors on, as a high-contrast theme has them.
import assert from "node:assert/strict"
import { withTab } from "./support/chromium.mjs"
import { boxesOf, colorsIn, contrast } from "./support/pictures.mjs"

function setStyle(text) {
  window.sheet ??= document.head.appendChild(document.createElement("style"))
  sheet.textContent = text
}

// Each match is drawn alone on the page, so that nothing else can lend it contrast.
async function faintShapes(tab, selector) {
  await tab.run(setStyle, `main * { visibility: hidden } main :is(${selector}) { visibility: visible }`)
  const corner = { x: 0, y: 0, width: 1, height: 1 }
  const [page, ...shapes] = await colorsIn(tab, [corner, ...await tab.run(boxesOf, selector)])
  await tab.run(setStyle, "")
  assert(shapes.length >= 3, `there's no ${selector} for each tone`)
  return shapes.every(colors => contrast([...page, ...colors]) >= 3) ? [] : [selector]
}

function wordsIn(selector) {
  return [...document.querySelectorAll(selector)].flatMap(it => [...it.childNodes])
    .filter(node => node instanceof Text && node.data.trim())
    .map(node => {
      const range = new Range()
      range.selectNode(node)
      return { text: node.data, ...range.getBoundingClientRect().toJSON() }
    })
    .filter(box => box.width > 1)
}

async function faintWords(tab, selector) {
  const words = await tab.run(wordsIn, selector)
  const colors = await colorsIn(tab, words)
  return words.filter((_, i) => contrast(colors[i]) < 4.5).map(it => it.text)
}

await withTab(process.env.SITE, async tab => {
  const screen = { width: 1280, height: 1400, deviceScaleFactor: 2, mobile: false }
  await tab.send("Emulation.setDeviceMetricsOverride", screen)
  await tab.load()
  await tab.press("c".repeat(40))
  const figures = await tab.run(wordsIn, ".chart text")
  assert.deepEqual(figures.map(it => it.text), ["−33.1", "+14.6", "+25.9"])

  const faults = []
  for (const theme of ["light", "dark"]) {
    const media = { "forced-colors": "active", "prefers-color-scheme": theme, "prefers-reduced-motion": "reduce" }
    const features = Object.entries(media).map(([name, value]) => ({ name, value }))
    await tab.send("Emulation.setEmulatedMedia", { features })

    const faint = await faintWords(tab, ".chart text, .pitch button")
    for (const shape of [".needle", ".track", ".allowance"]) faint.push(...await faintShapes(tab, shape))
    faults.push(...faint.map(it => `${it} in the ${theme} theme`))

    const [needles, bands] = [await tab.run(boxesOf, ".needle"), await tab.run(boxesOf, ".allowance")]
    assert(needles[0].left > bands[0].right && [1, 2].every(i => needles[i].right < bands[i].left))

    // The chosen pitch is filled, and the others aren't.
    const fills = await colorsIn(tab, (await tab.run(boxesOf, ".pitch button"))
      .map(({ x, y }) => ({ x: x + 8, y: y + 4, width: 1, height: 1 })))
    if (contrast([...fills[0], ...fills[1]]) < 3) faults.push(`the choice in the ${theme} theme`)
  }
  assert.deepEqual(faults, [], `These are too faint: ${faults.join(", ")}`)
})
