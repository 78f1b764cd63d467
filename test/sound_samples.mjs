#!/usr/bin/env node
// Listens to the built page. A page test only sees what's sent to the Speaker port, so this checks
// the samples that Web Audio makes of it. They're rendered offline, so no timing can change them.
import assert from "node:assert/strict"
import { testInChromium } from "./support/chromium.mjs"
import { tuningKeys } from "./support/page.mjs"

const rate = 44100
const silence = 0.001

// This runs in the page, and gives it an AudioContext that records five seconds of its output. Like
// one that a browser has blocked, it's silent until the page resumes it.
function installRecorder() {
  window.AudioContext = class extends OfflineAudioContext {
    constructor() {
      super(1, 5 * 44100, 44100)
      window.recorder = this
    }

    get state() { return this.wasResumed ? "running" : "suspended" }
    async resume() { this.wasResumed = true }

    async playUntil(seconds) {
      const paused = this.suspend(seconds)
      this.rendered = this.startRendering()
      await paused
    }

    async playToEnd() {
      if (!this.wasResumed) throw new Error("the page never resumed its AudioContext")
      await super.resume()
      return Array.from((await this.rendered).getChannelData(0))
    }
  }
}

// Records a visit that has some steps at its start, and more after two seconds.
async function record(tab, firstSteps, laterSteps) {
  await tab.load()
  await firstSteps()
  await tab.run(() => recorder.playUntil(2))
  await laterSteps()
  return tab.run(() => recorder.playToEnd())
}

// Gives three seconds of what the steps sound like. The page has no AudioContext until its first
// sound, so a bar is struck and left to die away before them.
async function listen(tab, steps) {
  const samples = await record(tab, () => tab.press("k"), steps)
  expectPeak("the first strike of a visit", during(samples, 0, 0.1), 0.2, 1)
  expectPeak("what's left of that strike", during(samples, 1.95, 2), 0, silence)
  expectPeak("the end of the recording", during(samples, 4.5, 5), 0, silence)
  return during(samples, 2, 5)
}

const during = (samples, from, to) => samples.slice(from * rate, to * rate)

const peakOf = samples => samples.reduce((largest, it) => Math.max(largest, Math.abs(it)), 0)

function expectPeak(what, samples, least, most) {
  const peak = peakOf(samples)
  assert(least <= peak && peak < most, `${what} peaks at ${peak}, outside ${least} to ${most}`)
}

function strengthAt(samples, hertz) {
  let real = 0, imaginary = 0
  samples.forEach((sample, i) => {
    real += sample * Math.cos(2 * Math.PI * hertz * i / rate)
    imaginary += sample * Math.sin(2 * Math.PI * hertz * i / rate)
  })
  return Math.hypot(real, imaginary)
}

// The strongest pitch within three semitones has to be this one, and stand well clear of the rest.
function expectTone(samples, hertz) {
  const start = during(samples, 0, 0.5)
  const nearby = Array.from({ length: 121 }, (_, i) => 5 * i - 300)
    .map(cents => ({ cents, strength: strengthAt(start, hertz * 2 ** (cents / 1200)) }))
    .sort((a, b) => b.strength - a.strength)
  const [strongest, median] = [nearby[0], nearby[60]]
  assert(Math.abs(strongest.cents) <= 5, `the tone at ${hertz} Hz is ${strongest.cents} cents off`)
  assert(strongest.strength > 8 * median.strength, `there's no clear tone at ${hertz} Hz`)
}

async function expectShownTones(tab, samples) {
  const shown =
    await tab.run(() => [...document.querySelectorAll(".hertz")].map(it => it.innerText))
  assert.equal(shown.length, 3)
  for (const pitch of shown) expectTone(samples, parseFloat(pitch))
}

// Anything past 1 is clipped.
const expectCleanChord = async tab =>
  expectPeak("a chord of all eight", await listen(tab, () => tab.press("asdfghjk")), 0.5, 1)

testInChromium("rough bars clunk at the pitches that are shown", async tab => {
  await tab.runBeforeEachLoad(installRecorder)
  const rough = await listen(tab, () => tab.press("a"))
  expectPeak("a rough bar", during(rough, 0, 0.05), 0.2, 1)
  expectPeak("a rough bar after half a second", during(rough, 0.5, 1), 0, silence)
  await expectShownTones(tab, rough)
  await expectCleanChord(tab)
})

testInChromium("tuned bars ring, and a shaving can be heard", async tab => {
  await tab.runBeforeEachLoad(installRecorder)
  await tab.load()
  await tab.press(tuningKeys)
  assert.equal(await tab.words("#progress"), "8 of 8 in tune")
  await expectCleanChord(tab)

  const tuned = await listen(tab, () => tab.press("a"))
  expectPeak("a tuned bar after half a second", during(tuned, 0.5, 1), 0.04, 1)
  await expectShownTones(tab, tuned)

  // The pointer stays down, since the end of a stroke would strike the bar too.
  const scrape = await listen(tab, async () => {
    await tab.mouse("mousePressed", "left", ["left"], await tab.pointIn("#bench", 0.5, 0.8))
  })
  expectPeak("a shaving", scrape, 0.02, Infinity)
})

testInChromium("each sound is as loud at the start of a visit as it is later", async tab => {
  await tab.runBeforeEachLoad(installRecorder)
  for (const button of [".bar", ".listen :last-child", ".tone-main .name", ".tone-second .name"]) {
    const click = () => tab.run(it => document.querySelector(it).click(), button)
    const twice = await record(tab, click, click)
    const usual = peakOf(during(twice, 2, 5))
    expectPeak(`a first click on ${button}`, during(twice, 0, 2), 0.9 * usual, 1.1 * usual)
  }

  // On a slow machine, the clock has started by the time that the first sound is ready.
  const usual = peakOf(await listen(tab, () => tab.press("a")))
  await tab.load()
  await tab.run(async () => {
    await new AudioContext().playUntil(0.5)
    window.AudioContext = function () { return recorder }
  })
  await tab.press("a")
  const late = await tab.run(() => recorder.playToEnd())
  expectPeak("a first strike that's late", late, 0.9 * usual, 1.1 * usual)
})

function removeWebAudio() {
  for (const name of Object.getOwnPropertyNames(window)) {
    if (/Audio|^(Gain|Oscillator)Node$/.test(name)) delete window[name]
  }
  window.errors = []
  console.error = (...parts) => errors.push(parts.join(" "))
  addEventListener("error", event => errors.push(event.message))
  addEventListener("unhandledrejection", event => errors.push(String(event.reason)))
}

testInChromium("a browser with no Web Audio can still play and carve", async tab => {
  await tab.runBeforeEachLoad(removeWebAudio)
  await tab.load()
  await tab.press("a")
  assert(await tab.has("[aria-label=C4] .flash"), "C4 didn't flash")
  await tab.press("x")
  assert.equal(await tab.thickness(), 97)
  await tab.press("c".repeat(76))
  assert.equal(await tab.words("#progress"), "1 of 8 in tune")
  assert.deepEqual(await tab.run(() => errors), [])
  assert(!await tab.has("[role=alert]:not(:empty)"), "the page shows an error")
})
