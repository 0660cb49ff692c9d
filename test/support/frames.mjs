// Takes over a page's clock and frames, so that a test says when each frame and each move comes.

// This runs in the page, so it can't use anything else in this file. Times are in seconds.
export function installFrames() {
  let now = 0
  let lastRequest = 0
  const requests = new Map()
  performance.now = () => now * 1000
  window.cancelAnimationFrame = request => requests.delete(request)
  window.requestAnimationFrame = callback => {
    requests.set(++lastRequest, callback)
    return lastRequest
  }

  const settle = () => scheduler.postTask(() => {}, { priority: "background" })

  async function drawFrame() {
    const callbacks = [...requests.values()]
    requests.clear()
    for (const callback of callbacks) callback(now * 1000)
    await settle()
  }

  function button(name) {
    const buttons = [...document.querySelectorAll("button")]
    return buttons.find(it => (it.ariaLabel ?? it.textContent) === name)
  }

  async function make({ at, click, keydown, keyup }) {
    if (click) {
      button(click).click()
    } else {
      const key = keydown ?? keyup
      const event = new KeyboardEvent(keydown ? "keydown" : "keyup", { key, bubbles: true })
      Object.defineProperty(event, "timeStamp", { value: at * 1000 })
      document.querySelector("main").dispatchEvent(event)
    }

    await settle()
  }

  return { setTime: time => (now = time), settle, drawFrame, button, make }
}
