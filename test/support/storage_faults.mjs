// Ways in which the browser's storage can fail. Each of these runs in the page.

// Nothing in IndexedDB can be opened for this long after the first try.
export function slowDisk(milliseconds) {
  const open = IDBFactory.prototype.open
  IDBFactory.prototype.open = function (...args) {
    window.diskReady ??= page.sleep(milliseconds)
    const request = open.apply(this, args)
    request.addEventListener("success", event => {
      event.stopImmediatePropagation()
      diskReady.then(() => request.dispatchEvent(new Event("success")))
    }, { once: true })
    return request
  }
}

// Chromium chooses when to put localStorage on disk, and so how much of it a crash takes.
export function rewindStorage(texts) {
  localStorage.clear()
  Object.assign(localStorage, texts)
}

export function refuseStorage() {
  for (const name of ["localStorage", "indexedDB"]) {
    const get = () => { throw new DOMException("Access is denied", "SecurityError") }
    Object.defineProperty(window, name, { get })
  }
}

// After this, a save fits only if it's no longer than the one that it replaces.
export function fillStorage() {
  let filler = ""
  for (let size = 2 ** 23; size >= 1; size /= 2) {
    try {
      localStorage.setItem("filler", filler + "x".repeat(size))
      filler += "x".repeat(size)
    } catch (error) {
      if (error.name !== "QuotaExceededError") throw error
    }
  }
}
