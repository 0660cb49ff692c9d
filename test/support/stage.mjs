// Takes over a page's clock, frames and audio, so that a test says when each frame and move comes.

// This runs in the page, so it can't use anything else in this file. Times are in seconds.
export function installStage() {
  let now = 0
  let lastRequest = 0
  const requests = new Map()
  performance.now = () => now * 1000
  window.cancelAnimationFrame = request => requests.delete(request)
  window.requestAnimationFrame = callback => {
    requests.set(++lastRequest, callback)
    return lastRequest
  }

  const settle = () => scheduler.postTask(() => {}, { priority: "background" })

  async function drawFrame() {
    const callbacks = [...requests.values()]
    requests.clear()
    for (const callback of callbacks) callback(now * 1000)
    await settle()
  }

  function button(name) {
    const buttons = [...document.querySelectorAll("button")]
    return buttons.find(it => (it.ariaLabel ?? it.textContent) === name)
  }

  async function make({ at, click, keydown, keyup }) {
    if (click) {
      button(click).click()
    } else {
      const key = keydown ?? keyup
      const event = new KeyboardEvent(keydown ? "keydown" : "keyup", { key, bubbles: true })
      Object.defineProperty(event, "timeStamp", { value: at * 1000 })
      document.querySelector("main").dispatchEvent(event)
    }

    await settle()
  }

  async function waitForPlay() {
    while (!button("Play")) await drawFrame()
  }

  // For a test that only listens, where painting the inn would take most of the time.
  async function openUnseen() {
    await waitForPlay()
    document.body.style.display = "none"
  }

  // The page is given this offline context when it asks for a real one, and can't start it.
  function standInForAudio(context) {
    context.resume = async () => {}
    window.AudioContext = function () {
      return context
    }
  }

  const setTime = time => (now = time)
  return { setTime, settle, drawFrame, button, make, waitForPlay, openUnseen, standInForAudio }
}
