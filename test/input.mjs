#!/usr/bin/env node
// Checks the input that a page test can't give.
import assert from "node:assert/strict"
import { test } from "node:test"

import { dice } from "./support/dice.mjs"
import { play } from "./support/player.mjs"

const waltz = "/?dance=waltz&tune=5"
const speedList = ".chooser label:last-child select"

// Nothing can end a lap of practice, however slow the machine is.
async function startPractising(player) {
  await player.click("Practise")
  await player.click("Start practising")
}

async function pauseHolding(player, key) {
  await player.keyDown(key)
  assert(await player.isPushing())
  await player.press("Escape")
}

async function carryOn(player) {
  await player.click("Carry on")
  await player.waitFor(".is-playing")
}

test("Space that's let go while the Speed list is open doesn't push", () =>
  play(waltz, async player => {
    await startPractising(player)
    await pauseHolding(player, "Space")
    await player.click(speedList)
    await player.waitFor("select:open")
    await player.keyUp("Space")
    await player.press("ArrowDown", "Enter")
    await carryOn(player)
    assert.match(await player.page.evaluate("document.body.textContent"), /bars 1 to 4 at 50%/)
    assert(!(await player.isPushing()))
  }))

test("Space that's held right through a pause, with no list opened, still pushes", () =>
  play(waltz, async player => {
    await startPractising(player)
    await pauseHolding(player, "Space")
    await carryOn(player)
    assert(await player.isPushing())
  }))

test("letting go of the left button pulls at once, with the right still down", () =>
  play(waltz, async player => {
    await player.click("Play")
    await player.moveTo(".stage")
    await player.mouseDown("left")
    await player.mouseDown("right")
    assert(await player.isPushing())
    await player.mouseUp("left")
    assert(!(await player.isPushing()))
  }))

// What's holding the bellows can't be used on the list too, so `busyFor` has the uses that need it.
const holders = {
  "Space": {
    hold: player => player.keyDown("Space"),
    letGo: player => player.keyUp("Space"),
    busyFor: ["Space"],
  },
  "the down arrow": {
    hold: player => player.keyDown("ArrowDown"),
    letGo: player => player.keyUp("ArrowDown"),
    busyFor: ["ArrowDown", "Alt+ArrowDown"],
  },
  "the mouse": {
    hold: player => player.moveTo(".score").then(() => player.mouseDown()),
    letGo: player => player.mouseUp(),
    busyFor: ["click"],
  },
}

const listKeys = "Space Enter F4 Alt+ArrowDown Alt+ArrowUp ArrowDown ArrowUp End Shift+Tab".split(" ")
const listUses = ["click", "tap", ...listKeys]

function useList(player, use) {
  if (use === "click") return player.click(speedList)
  if (use === "tap") return player.tap(speedList)
  return player.press(use)
}

for (const [holder, { hold, letGo, busyFor }] of Object.entries(holders)) {
  test(`whatever is done to a list, ${holder} pushes just while it's held`, () =>
    play(waltz, async player => {
      await startPractising(player)
      for (const use of listUses.filter(use => !busyFor.includes(use))) {
        await hold(player)
        await player.press("Escape", "Shift+Tab")
        await useList(player, use)
        await player.drawn()

        const isOpen = await player.has("select:open")
        if (isOpen) {
          await letGo(player)
          if (await player.has("select:open")) await player.press("Enter")
        }

        await player.press("Escape")
        await player.waitFor(".is-playing")
        assert.equal(await player.isPushing(), !isOpen, `after ${use}`)
        if (!isOpen) await letGo(player)
      }
    }))
}

test("on a Mac, an arrow in a list lets go, and so does Command, since both hide a release", () =>
  play(waltz, async player => {
    await player.page.evaluate(`void Object.defineProperty(navigator, "platform", { value: "Mac" })`)
    await startPractising(player)
    for (const keys of [["Shift+Tab", "ArrowUp"], ["Meta"]]) {
      await pauseHolding(player, "Space")
      await player.press(...keys)
      await carryOn(player)
      assert(!(await player.isPushing()), `after ${keys}`)
    }
  }))

// A headless Chromium opens no menu, so this leaves out the release that one would take.
test("wherever the browser's menu is opened, a key that's let go in it doesn't push", () =>
  play(waltz, async player => {
    await startPractising(player)
    for (const place of [".stage", ".gauges dl", ".notice h2", "h1"]) {
      await pauseHolding(player, "Space")
      await player.click(place, "right")
      await carryOn(player)
      assert(!(await player.isPushing()), `after a menu on ${place}`)
    }
  }))

test("whatever the mouse's buttons do, and wherever, it pushes just while the left holds on", () =>
  play(waltz, async player => {
    await startPractising(player)
    const below = dice()
    const held = new Set()
    const history = []
    let place = ".stage"
    let isGripping = false
    await player.moveTo(place)
    for (let count = 0; count < 200; count++) {
      const move = ["left", "left", "right", "middle", ".stage", ".score", "h1"][below(7)]

      // The browser's menu would open there.
      const isOutside = place === "h1"
      if (isOutside && !held.has(move) && (move === "right" || held.size > 0)) {
        await player.moveTo((place = ".stage"))
      } else if (!["left", "right", "middle"].includes(move)) {
        await player.moveTo((place = move))
      } else if (held.delete(move)) {
        await player.mouseUp(move)
        if (move === "left") isGripping = false
      } else {
        held.add(move)
        await player.mouseDown(move)
        if (move === "left") isGripping = !isOutside
      }

      history.push(`${[...held].join("+") || "nothing"} on ${place}`)
      assert.equal(await player.isPushing(), isGripping, history.slice(-5).join(", then "))
    }
  }))
