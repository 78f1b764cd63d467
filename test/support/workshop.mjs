// What the scripts do in the page, by passing these to `tab.run`.
export const thickness = () => parseInt(document.querySelector("#thickness").textContent)

// Clicks a button `most` times, or until it's disabled, and gives the number of clicks.
export async function click(label, most = 1000) {
  const button = [...document.querySelectorAll("button")].find(it => it.textContent === label)
  let count = 0
  for (; count < most && !button.disabled; count++) {
    button.click()
    await null
  }
  return count
}

export const says = (selector, words) => document.querySelector(selector).textContent === words
