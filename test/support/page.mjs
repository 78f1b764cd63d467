// What a script can do in the page and read from it. Code that runs in the page calls these as
// `page.press("x")`, and a script as `await tab.press("x")`. Their source is sent to the page, so
// they can use nothing else of this file.
export const helpers = {
  words: selector => document.querySelector(selector).textContent,
  has: selector => document.querySelector(selector) !== null,
  thickness: () => parseInt(page.words("#thickness")),
  pitch: () => page.words(".pitch [aria-pressed=true]"),

  // Each wood that a bar's save has, on the bench or in its history.
  savedWoods: () =>
    Object.keys(localStorage).filter(key => /marimba\/[A-G]\d$/.test(key)).flatMap(key => {
      const { profile, history } = JSON.parse(localStorage[key])
      return [profile, ...history?.past ?? [], ...history?.undone ?? []]
        .map(wood => `${key.slice(-2)} as ${wood}`)
    }),

  // `press` has a KeyboardEvent's fields, as in { key: "z", ctrlKey: true }.
  pressKey: press => {
    const event = new KeyboardEvent("keydown", { ...press, bubbles: true })
    document.querySelector("main").dispatchEvent(event)
  },

  // The keys come with no frame between them, so that hundreds take only seconds.
  press: keys => [...keys].forEach(key => page.pressKey({ key })),

  // Clicks a button this many times, or until it's disabled, and gives the number of clicks.
  click: async (label, times = 1) => {
    const button = [...document.querySelectorAll("button")].find(it => it.textContent === label)
    let count = 0
    for (; count < times && !button.disabled; count++) {
      button.click()
      await null
    }
    return count
  },

  clickUntilDisabled: label => page.click(label, 1000),
  scrollTo: selector => document.querySelector(selector).scrollIntoView({ block: "center" }),
  sleep: milliseconds => new Promise(wake => setTimeout(wake, milliseconds)),

  // Whether a condition comes true in time. The usual limit allows for a very busy machine.
  becomesTrue: async (condition, milliseconds = 100_000) => {
    const end = performance.now() + milliseconds
    while (!condition() && performance.now() < end) await page.sleep(5)
    return condition()
  },

  // Waits for an element to say these words. Until then, what it says has to begin with one of
  // `meanwhile`, if that's given.
  expectWords: async (selector, words, { within, meanwhile = [""] } = {}) => {
    const isOver = shown => shown === words || !meanwhile.some(start => shown.startsWith(start))
    await page.becomesTrue(() => isOver(page.words(selector)), within)
    const shown = page.words(selector)
    if (shown !== words) throw new Error(`${selector} says "${shown}", and not "${words}"`)
  },
}

export const shortBy = cents => `Off course: the suggested cuts would stop ${cents} cents short`

// The keys that take every suggested cut on all eight bars, and end on C4.
export const tuningKeys = ("c".repeat(90) + "n").repeat(8)
