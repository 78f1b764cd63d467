#!/usr/bin/env node
// Whatever keeps the sound from starting, the sounds that were asked for meanwhile don't pile up.
// Here each way of making several is tried on speakers that stay off until it's over.
import { setTimeout as sleep } from "node:timers/promises"
import { testInChromium } from "./support/chromium.mjs"
import { addMeter, compareWithLater } from "./support/meter.mjs"

function keepSpeakersOff() {
  const switchedOn = new Promise(resolve => window.switchOn = resolve)
  window.AudioContext = class extends AudioContext {
    constructor() {
      super()
      this.suspend()
    }

    resume() { return switchedOn.then(() => super.resume()) }
  }
}

const pressSlowly = keys => async tab => {
  for (const key of keys) {
    await tab.press(key)
    await sleep(200)
  }
}

async function dragTheMouse(tab) {
  const left = await tab.pointIn("#bench", 0.1, 0.8)
  const right = await tab.pointIn("#bench", 0.9, 0.8)
  await tab.mouse("mousePressed", "left", ["left"], left)
  for (let x = left.x; x < right.x; x += 30) {
    await tab.mouse("mouseMoved", "left", ["left"], { x, y: left.y })
  }
  await tab.mouse("mouseReleased", "left", [], right)
}

async function runTheApprentice(tab) {
  await tab.click("Let the apprentice carve")
  await sleep(1200)
  await tab.click("Stop the apprentice")
}

// The page's clock stands still, so that the keys come together however busy the machine is.
async function playAChord(tab) {
  await tab.run(() => {
    const now = performance.now()
    performance.now = () => now
  })
  await tab.press("adg")
  await tab.run(() => delete performance.now)
}

for (const [name, gesture] of [
  ["a mouse's drag", dragTheMouse],
  ["the apprentice's turn", runTheApprentice],
  ["a row of cuts", pressSlowly("xxxx")],
  ["a scale", pressSlowly("asdfg")],
  ["a chord", playAChord],
]) {
  testInChromium(`${name} is no louder for having waited`, async tab => {
    await addMeter(tab)
    await tab.runBeforeEachLoad(keepSpeakersOff)
    await compareWithLater(tab, async () => {
      // This key does nothing, but the browser then allows sound.
      await tab.pressInPlace("q", "KeyQ")
      await gesture(tab)
      await tab.run(() => switchOn())
    }, { isOneSound: name === "a chord" })
  })
}
