// Ways in which the network can fail, and what the page has to say about them.
import { setTimeout as sleep } from "node:timers/promises"

// Each is a value for `network.fault`.
export const faults = {
  hangUp: response => response.destroy(),
  signInPage: response =>
    response.writeHead(200, { "content-type": "text/html" }).end("<p>Sign in"),
  hangUntilRestored: async (_, network) => {
    while (network.fault) await sleep(50)
  },
  hangForever: () => new Promise(() => {}),
}

const pleas = {
  "#outlook": "The outlook needs the network, and will wait for it.",
  "#search": "Back on course needs the network. Press again to stop.",
}

// README.md gives the page three seconds to say so.
export const expectToAskForNetwork = (tab, selector) =>
  tab.expectWords(selector, pleas[selector], { within: 3000, meanwhile: ["Looking"] })

export const expectToFinish = (tab, selector, words) =>
  tab.expectWords(selector, words, { meanwhile: ["Looking", pleas[selector]] })
