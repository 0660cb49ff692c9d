// Works the built page with Chromium's own mouse and keys, in real time. Unlike a page test, this
// can open a list, and hold two buttons of the mouse.
import { setTimeout as sleep } from "node:timers/promises"

import { withPage } from "./chromium.mjs"

const keys = {
  Space: { key: " ", windowsVirtualKeyCode: 32, text: " " },
  Enter: { key: "Enter", windowsVirtualKeyCode: 13, text: "\r" },
  Escape: { key: "Escape", windowsVirtualKeyCode: 27 },
  Tab: { key: "Tab", windowsVirtualKeyCode: 9 },
  ArrowUp: { key: "ArrowUp", windowsVirtualKeyCode: 38 },
  ArrowDown: { key: "ArrowDown", windowsVirtualKeyCode: 40 },
  End: { key: "End", windowsVirtualKeyCode: 35 },
  Meta: { key: "Meta", windowsVirtualKeyCode: 91 },
  F4: { key: "F4", windowsVirtualKeyCode: 115 },
}

const modifierBits = { Alt: 1, Shift: 8 }
const buttonBits = { left: 1, right: 2, middle: 4 }

export function play(address, steps) {
  return withPage(process.env.SITE, address, "", async page => {
    const size = { width: 1280, height: 800, deviceScaleFactor: 1, mobile: false }
    await page.send("Emulation.setDeviceMetricsOverride", size)
    const player = new Player(page)
    await player.waitFor(".notice")
    return steps(player)
  })
}

// A target is a selector, or a button's text.
class Player {
  #mouse = { x: 0, y: 0, buttons: 0 }

  constructor(page) {
    this.page = page
  }

  has(selector) {
    return this.page.evaluate(`document.querySelector(${JSON.stringify(selector)}) !== null`)
  }

  async waitFor(selector) {
    for (let tries = 0; !(await this.has(selector)); tries++) {
      if (tries === 1000) throw new Error(`there's still no ${selector}`)
      await sleep(20)
    }
  }

  drawn() {
    return this.page.evaluate("new Promise(done => requestAnimationFrame(() => setTimeout(done)))")
  }

  async isPushing() {
    await this.drawn()
    return this.has(".bead.push")
  }

  async middleOf(target) {
    await this.drawn()
    return this.page.evaluate(`(target => {
      const button = [...document.querySelectorAll("button")].find(it => it.textContent === target)
      const box = (button ?? document.querySelector(target)).getBoundingClientRect()
      return { x: box.x + box.width / 2, y: box.y + box.height / 2 }
    })(${JSON.stringify(target)})`)
  }

  // A name is such as "Space" or "Shift+Tab".
  #sendKey(type, name) {
    const [code, modifier] = name.split("+").reverse()
    const modifiers = modifierBits[modifier] ?? 0
    return this.page.send("Input.dispatchKeyEvent", { type, code, modifiers, ...keys[code] })
  }

  keyDown = name => this.#sendKey("keyDown", name)
  keyUp = name => this.#sendKey("keyUp", name)

  async press(...names) {
    for (const name of names) {
      await this.keyDown(name)
      await this.keyUp(name)
      await this.drawn()
    }
  }

  #sendMouse(type, button) {
    return this.page.send("Input.dispatchMouseEvent", { type, button, clickCount: 1, ...this.#mouse })
  }

  async moveTo(target) {
    Object.assign(this.#mouse, await this.middleOf(target))
    const held = Object.keys(buttonBits).find(button => this.#mouse.buttons & buttonBits[button])
    await this.#sendMouse("mouseMoved", held ?? "none")
  }

  mouseDown(button = "left") {
    this.#mouse.buttons |= buttonBits[button]
    return this.#sendMouse("mousePressed", button)
  }

  mouseUp(button = "left") {
    this.#mouse.buttons &= ~buttonBits[button]
    return this.#sendMouse("mouseReleased", button)
  }

  async click(target, button = "left") {
    await this.moveTo(target)
    await this.mouseDown(button)
    await this.mouseUp(button)
  }

  async tap(target) {
    const touchPoints = [await this.middleOf(target)]
    await this.page.send("Input.dispatchTouchEvent", { type: "touchStart", touchPoints })
    await this.page.send("Input.dispatchTouchEvent", { type: "touchEnd", touchPoints: [] })
  }
}
