// Listens to a real AudioContext, whose clock stands still until the browser lets it run.
import assert from "node:assert/strict"

// This runs in the page, and keeps the output's highest peak in `window.peak`.
function installMeter() {
  const processor = `registerProcessor("meter", class extends AudioWorkletProcessor {
    process([channels]) {
      const peak = Math.max(0, ...channels.flatMap(samples => [...samples].map(Math.abs)))
      if (peak > 0.001) this.port.postMessage(peak)
      return true
    }
  })`
  window.peak = 0
  window.AudioContext = class extends AudioContext {
    constructor() {
      super()
      window.context = this

      // The delay gives the meter time to load.
      const speakers = this.destination
      const delay = new DelayNode(this, { delayTime: 1, maxDelayTime: 1 })
      delay.connect(speakers)
      Object.defineProperty(this, "destination", { value: delay })
      const script = URL.createObjectURL(new Blob([processor], { type: "text/javascript" }))
      this.audioWorklet.addModule(script).then(() => {
        const meter = new AudioWorkletNode(this, "meter")
        meter.port.onmessage = ({ data }) => window.peak = Math.max(peak, data)
        delay.connect(meter).connect(speakers)
      })
    }

    // A sound would lose its attack if a busy machine held the page up halfway through making it.
    get currentTime() {
      queueMicrotask(() => this.nextStart = null)
      return this.nextStart ??= super.currentTime + 0.3
    }
  }
}

export async function expectSoundToStart(tab) {
  const isRunning = () => page.becomesTrue(() => window.context?.state === "running", 10_000)
  assert(await tab.run(isRunning), "it's silent")
}

async function peakOf(tab, gesture) {
  await gesture(tab)
  await expectSoundToStart(tab)
  return tab.run(async () => {
    const end = context.currentTime + 1.5
    while (context.currentTime < end) await page.sleep(50)
    const highest = peak
    peak = 0
    return highest
  })
}

export async function addMeter(tab) {
  await tab.send("Page.setBypassCSP", { enabled: true })
  await tab.runBeforeEachLoad(installMeter)
}

// Begins a visit with the gesture, undoes it, and makes it again. A gesture with several sounds may
// be quieter the first time, when the earlier ones are missed.
export async function compareWithLater(tab, gesture, { isOneSound }) {
  await tab.load()
  const first = await peakOf(tab, gesture)
  await tab.clickUntilDisabled("Undo")
  const later = await peakOf(tab, gesture)
  await tab.clickUntilDisabled("Undo")
  const peaks = `it peaks at ${first}, and later at ${later}`
  assert(first > 0.25 && first <= 1.2 * later, peaks)
  if (isOneSound) assert(first >= 0.8 * later, peaks)
}
