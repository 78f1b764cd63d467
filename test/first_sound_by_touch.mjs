#!/usr/bin/env node
// A browser allows no sound until a finger has lifted. Its first gesture has to be heard, and no
// louder than the same one is later.
import { testInChromium } from "./support/chromium.mjs"
import { addMeter, compareWithLater, expectSoundToStart } from "./support/meter.mjs"

async function dragToAndFro(tab) {
  const left = await tab.pointIn("#bench", 0.06, 0.8)
  const right = await tab.pointIn("#bench", 0.94, 0.8)
  await tab.touch("touchStart", left)
  for (const [from, to] of [[left, right], [right, left], [left, right], [right, left]]) {
    for (let step = 1; step <= 10; step++) {
      await tab.touch("touchMove", { x: from.x + (to.x - from.x) * step / 10, y: from.y })
    }
  }
  await tab.touch("touchEnd")
}

const press = (selector, down, milliseconds) => async tab => {
  await tab.scrollTo(selector)
  await tab.tap(await tab.pointIn(selector, 0.5, down), milliseconds)
}

for (const [name, gesture] of [
  ["a drag", dragToAndFro],
  ["a hold", press("#bench", 0.8, 2000)],
  ["a tap on the top", press("#bench", 0.3)],
  ["a tap on the underside", press("#bench", 0.8)],
  ["a tap on the set", press(".bar", 0.5)],
]) {
  testInChromium(`${name} is heard, and is no louder the first time`, async tab => {
    await tab.bePhone()
    await addMeter(tab)
    await compareWithLater(tab, gesture, { isOneSound: name.startsWith("a tap") })
  })
}

for (const button of [".listen button", ".name", ".advice button", ".tunes button"]) {
  testInChromium(`a first tap on ${button} starts the sound`, async tab => {
    await addMeter(tab)
    await tab.load()
    await press(button, 0.5)(tab)
    await expectSoundToStart(tab)
  })
}
