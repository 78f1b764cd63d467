#!/usr/bin/env node
// Takes pictures just after taps on a phone, whose browser may lay a blue patch over what's tapped.
import assert from "node:assert/strict"
import { testInChromium } from "./support/chromium.mjs"
import { boxesOf, colorsIn } from "./support/pictures.mjs"

const isBlue = ([red, , blue]) => blue > red + 15

// A phone takes whatever has a hand for its cursor to be something to tap.
const highlighted = () => [...document.querySelectorAll("body *")]
  .filter(it => {
    const { cursor, webkitTapHighlightColor } = getComputedStyle(it)
    return cursor === "pointer" && webkitTapHighlightColor !== "rgba(0, 0, 0, 0)"
  })
  .map(it => it.id || it.localName)

testInChromium("a tap highlights nothing, and the keyboard's focus still shows", async tab => {
  await tab.bePhone()
  await tab.load()
  assert.deepEqual(await tab.run(highlighted), [], "a tap would highlight these")

  for (const [selector, down] of [["#bench", 0.3], ["#bench", 0.8], ["[aria-label=D4]", 0.5]]) {
    await tab.scrollTo(selector)

    // The mallet and the scraper are blue, but they aren't at the left.
    const [box] = await tab.run(boxesOf, selector)
    await tab.tap(await tab.pointIn(selector, 0.5, down))
    const [colors] = await colorsIn(tab, [{ ...box, width: box.width / 5 }])
    assert(!colors.some(isBlue), `a tap turned ${selector} blue`)
  }

  const tabKey = { type: "keyDown", key: "Tab", windowsVirtualKeyCode: 9 }
  await tab.send("Input.dispatchKeyEvent", tabKey)
  const focus = await tab.run(() => {
    const { outlineStyle, outlineWidth } = getComputedStyle(document.activeElement)
    return [document.activeElement.ariaLabel, outlineStyle, outlineWidth]
  })
  assert.deepEqual(focus, ["E4", "solid", "2px"], "the keyboard's focus doesn't show")
})
