#!/usr/bin/env node
// Measures the page with forced colors on, as a high-contrast theme has them.
import assert from "node:assert/strict"
import { testInChromium } from "./support/chromium.mjs"
import { boxesOf, colorsIn, contrast } from "./support/pictures.mjs"

function setStyle(text) {
  window.sheet ??= document.head.appendChild(document.createElement("style"))
  sheet.textContent = text
}

// Each match is drawn alone on the page, so that nothing else can lend it contrast.
async function faintShapes(tab, selector) {
  await tab.run(setStyle, `main * { visibility: hidden } main ${selector} { visibility: visible }`)
  const corner = { x: 0, y: 0, width: 1, height: 1 }
  const boxes = (await tab.run(boxesOf, selector)).filter(box => box.height >= 2)
  const [page, ...shapes] = await colorsIn(tab, [corner, ...boxes])
  await tab.run(setStyle, "")
  assert(shapes.length > 0, `there's no ${selector}`)
  return shapes.every(colors => contrast([...page, ...colors]) >= 3) ? [] : [selector]
}

function wordsIn(selector) {
  return [...document.querySelectorAll(selector)].flatMap(it => [...it.childNodes])
    .filter(node => node instanceof Text && node.data.trim())
    .map(node => {
      const range = new Range()
      range.selectNode(node)
      return { text: node.data, ...range.getBoundingClientRect().toJSON() }
    })
    .filter(box => box.width > 1)
}

async function faintWords(tab, selector) {
  const words = await tab.run(wordsIn, selector)
  const colors = await colorsIn(tab, words)
  return words.filter((_, i) => contrast(colors[i]) < 4.5).map(it => it.text)
}

const themes = ["light", "dark"]
const allWords = "main :not(:disabled, :disabled *, .sr-only)"
const allShapes = [".needle", ".track", ".allowance", ".shift", ".bent", ".wood", ".slot polygon"]

// Nothing moves, so a box stays where it was measured.
function useTheme(tab, theme) {
  const features = Object.entries({
    "forced-colors": "active", "prefers-color-scheme": theme, "prefers-reduced-motion": "reduce",
  }).map(([name, value]) => ({ name, value }))
  return tab.send("Emulation.setEmulatedMedia", { features })
}

// Every word has to be readable, and every shape that tells something has to show.
async function expectAllToShow(tab, when) {
  const faults = new Set()
  for (const theme of themes) {
    await useTheme(tab, theme)
    const faint = await faintWords(tab, allWords)
    for (const shape of allShapes) faint.push(...await faintShapes(tab, shape))
    for (const it of faint) faults.add(`${it} (${theme})`)
  }
  assert(faults.size === 0, `${when}, these are too faint: ${[...faults].join(", ")}`)
}

function pressEveryToggle() {
  for (const button of document.querySelectorAll("[aria-pressed]")) {
    Object.assign(button, { ariaPressed: "true", disabled: false })
  }
}

testInChromium("every word and every telling shape shows in both themes", async tab => {
  const screen = { width: 1280, height: 1400, deviceScaleFactor: 1.5, mobile: false }
  await tab.send("Emulation.setDeviceMetricsOverride", screen)
  await useTheme(tab, "light")
  await tab.load()
  await tab.press("c".repeat(40))
  await tab.expectWords("#outlook", "On course: 37 cuts to go", { within: 10_000 })
  const figures = await tab.run(wordsIn, ".chart text")
  assert.deepEqual(figures.map(it => it.text), ["−33.1", "+14.6", "+25.9"])
  await expectAllToShow(tab, "After 40 cuts")

  for (const theme of themes) {
    await useTheme(tab, theme)
    const needles = await tab.run(boxesOf, ".needle")
    const bands = await tab.run(boxesOf, ".allowance")
    assert(needles[0].left > bands[0].right && [1, 2].every(i => needles[i].right < bands[i].left))

    const fills = await colorsIn(tab, (await tab.run(boxesOf, ".pitch button"))
      .map(({ x, y }) => ({ x: x + 8, y: y + 4, width: 1, height: 1 })))
    assert(contrast([...fills[0], ...fills[1]]) >= 3, `the chosen pitch isn't plain (${theme})`)
  }

  await tab.press("c".repeat(37))
  await tab.run(pressEveryToggle)
  await expectAllToShow(tab, "In tune, with every button pressed")
})
