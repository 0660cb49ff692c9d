#!/usr/bin/env node
// Checks the input that a page test can't give.
import assert from "node:assert/strict"
import { test } from "node:test"

import { play } from "./support/player.mjs"

const waltz = "/?dance=waltz&tune=5"
const speedList = ".chooser label:last-child select"

// Nothing can end a lap of practice, however slow the machine is.
async function startPractising(player) {
  await player.click("Practise")
  await player.click("Start practising")
}

async function pauseHolding(player, key) {
  await player.keyDown(key)
  assert(await player.isPushing())
  await player.press("Escape")
}

async function carryOn(player) {
  await player.click("Carry on")
  await player.waitFor(".is-playing")
}

test("Space that's let go while the Speed list is open doesn't push", () =>
  play(waltz, async player => {
    await startPractising(player)
    await pauseHolding(player, "Space")
    await player.click(speedList)
    await player.waitFor("select:open")
    await player.keyUp("Space")
    await player.press("ArrowDown", "Enter")
    await carryOn(player)
    assert.match(await player.page.evaluate("document.body.textContent"), /bars 1 to 4 at 50%/)
    assert(!(await player.isPushing()))
  }))

test("Space that's held right through a pause, with no list opened, still pushes", () =>
  play(waltz, async player => {
    await startPractising(player)
    await pauseHolding(player, "Space")
    await carryOn(player)
    assert(await player.isPushing())
  }))

test("letting go of the left button pulls at once, with the right still down", () =>
  play(waltz, async player => {
    await player.click("Play")
    await player.moveTo(".stage")
    await player.mouseDown("left")
    await player.mouseDown("right")
    assert(await player.isPushing())
    await player.mouseUp("left")
    assert(!(await player.isPushing()))
  }))
