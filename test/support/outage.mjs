// What the scripts that cut the network share.
import assert from "node:assert/strict"

export const hangUp = response => response.destroy()

// This runs in the page. It gives an element's words once they don't match, or else after a time.
async function wordsAfter(selector, pattern, milliseconds) {
  const words = () => document.querySelector(selector).textContent
  const end = performance.now() + milliseconds
  while (new RegExp(pattern).test(words()) && performance.now() < end) {
    await new Promise(wake => setTimeout(wake, 20))
  }
  return words()
}

export async function expectToAskForNetwork(tab, selector, when) {
  const words = await tab.run(wordsAfter, selector, "^Looking", 3000)
  assert.match(words, /needs the network/, `${when}, ${selector} says "${words}"`)
}

// It may take long on a busy machine.
export async function expectToFinish(tab, selector, words) {
  assert.equal(await tab.run(wordsAfter, selector, "^Looking|needs the network", 100_000), words)
}

export const shortBy = cents => `Off course: the suggested cuts would stop ${cents} cents short`

export async function digOffCourse(tab) {
  await tab.press("x".repeat(68))
  await expectToFinish(tab, "#outlook", shortBy(255))
}

// Stopping Back on course ends its worker, and another has to be loaded.
export async function pressM(tab, times) {
  for (let i = 0; i < times; i++) await tab.pressInPlace("m", "KeyM")
}
