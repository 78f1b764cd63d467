#!/usr/bin/env node
// Presses keys as other layouts send them. A page test can't choose a key's place.
import assert from "node:assert/strict"
import { testInChromium } from "./support/chromium.mjs"

const onBench = () => document.querySelector(".bar[aria-pressed=true]").ariaLabel
const struck = () => [...document.querySelectorAll(".bar:has(.flash)")].map(it => it.ariaLabel)

testInChromium("Russian, Greek, French and Dvorak keys do what they should", async tab => {
  // A shaving ends with a tap on its bar.
  for (const [press, ...expected] of [
    [["ф", "KeyA"], ["C4"], 98, "C4"],
    [["ч", "KeyX"], ["C4"], 97, "C4"],
    [["ч", "KeyX", { ctrl: true }], [], 98, "C4"],
    [["т", "KeyN"], [], 98, "D4"],
    [["α", "KeyA"], ["C4"], 98, "C4"],
    [["q", "KeyA"], [], 98, "C4"],
    [["a", "KeyQ"], ["C4"], 98, "C4"],
    [["x", "KeyB"], ["C4"], 97, "C4"],
    [["Dead", "KeyX"], [], 98, "C4"],
  ]) {
    await tab.load()
    await tab.pressInPlace(...press)
    const found = [await tab.run(struck), await tab.thickness(), await tab.run(onBench)]
    assert.deepEqual(found, expected, `${JSON.stringify(press)} gave ${JSON.stringify(found)}`)
    await tab.clickUntilDisabled("Undo")
  }
})

const usKeys = [
  ...[..."abcdefghijklmnopqrstuvwxyz"].map(key => [key, `Key${key.toUpperCase()}`]),
  ...[..."0123456789"].flatMap(key => [[key, `Digit${key}`], [key, `Numpad${key}`]]),
  ["`", "Backquote"], ["-", "Minus"], ["=", "Equal"], ["[", "BracketLeft"], ["]", "BracketRight"],
  ["\\", "Backslash"], [";", "Semicolon"], ["'", "Quote"], [",", "Comma"], [".", "Period"],
  ["/", "Slash"], [" ", "Space"],
]
const modifiers = [
  {}, { shiftKey: true }, { ctrlKey: true }, { ctrlKey: true, shiftKey: true }, { metaKey: true },
  { altKey: true }, { repeat: true },
]

// These end with a Thai vowel mark, two Arabic letters on one key, and an Adlam letter.
const foreign = ["ж", "Ж", "λ", "ç", "№", "ש", "\u0e34", "لا", "\u{1e922}"]

// Says what each press does to C4 with the scraper at the middle, a step to undo and one to redo.
async function effectsOf(presses) {
  const all = selector => [...document.querySelectorAll(selector)]
  const state = () => all(".slot polygon").map(it => it.getAttribute("points")) +
    page.words(".summary") + all(".history button").map(it => it.disabled)

  async function reset() {
    all(".bar")[0].click()
    const { x, width, bottom } = all("#bench")[0].getBoundingClientRect()
    const underMiddle = { clientX: x + width / 2, clientY: bottom - 1, bubbles: true }
    all("#bench")[0].dispatchEvent(new PointerEvent("pointermove", underMiddle))
    await null
    all(".history button").at(-1).click()
    await page.press("xx")
    await page.pressKey({ key: "z", ctrlKey: true })
    window.start = state()
  }

  const effects = []
  for (const press of presses) {
    if (state() !== window.start) await reset()
    const flashes = all(".flash")
    await page.pressKey(press)
    const struck = all(".flash").filter(it => !flashes.includes(it))
    effects.push(`${struck.map(it => it.parentElement.ariaLabel)} ${state()}`)
  }
  return effects
}

// This names none of the page's own keys, so it covers those that are added later.
testInChromium("every key of another layout acts as a US key does", async tab => {
  await tab.load()
  const effects = new Set()
  for (const [key, code] of usKeys) {
    for (const held of modifiers) {
      // A foreign character goes by its place, and a US letter goes by itself in any place.
      const alike = foreign.map(other => ({ key: other, code, ...held }))
      if (code.startsWith("Key")) {
        alike.push(...["KeyA", "KeyB", "KeyX"].map(other => ({ key, code: other, ...held })))
      }
      const [expected, ...found] = await tab.run(effectsOf, [{ key, code, ...held }, ...alike])
      effects.add(expected)
      for (const [i, press] of alike.entries()) {
        assert(found[i] === expected, `${JSON.stringify(press)} doesn't act as the US key ${key}`)
      }
    }
  }

  // Eight bars, two cuts, two changes of bar, Undo, Redo and nothing.
  assert(effects.size >= 15, `only ${effects.size} effects were told apart`)
})
