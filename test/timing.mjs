#!/usr/bin/env node
// Checks when the built page sounds each note, on a device that doesn't always keep up.
import assert from "node:assert/strict"
import { test } from "node:test"

import { dice } from "./support/dice.mjs"
import { range } from "./support/range.mjs"
import { frameRate, timeNotes } from "./support/stopwatch.mjs"

// The reel is the quickest dance. This one is over in 49.1 seconds, unless it has to wait.
const watch = troubles => timeNotes({ address: "/?dance=reel&tune=11", seconds: 52, ...troubles })
const steady = await watch()

function assertWithin10Ms(actual, expected, what) {
  const ms = (actual - expected) * 1000
  assert(Math.abs(ms) <= 10, `${what} is ${ms.toFixed(1)} ms out, at ${actual.toFixed(2)} s`)
}

test("three seconds after four dropped frames, every note begins when it would have", async () => {
  const { notes, gauges } = await watch({ dropped: range(5 * frameRate, 5 * frameRate + 4) })
  for (const it of [gauges, steady.gauges]) assert.deepEqual(it.slice(2), ["463", "212 of 212"])
  assert.equal(notes.length, 212)
  steady.notes.forEach(({ start }, i) => {
    if (start >= 8) assertWithin10Ms(notes[i].start, start, `note ${i}`)
  })
})

// When the game plays each note: a tick into its step, after a count-in of eight steps.
const step = 0.186
const playedAt = steady.notes.map(({ start }) => Math.floor(start / step) * step + step / 60)

// Every note has to sound once, in its turn, and for long enough to be heard. Unless there's been
// trouble in the last two seconds, it has to be 25 ms behind the game. From `freeze.at` on, the game
// is itself `freeze.lost` seconds late.
async function assertKeepsTime(troubles, freeze = { at: 0, lost: 0 }) {
  const { dropped = [], audioStart = 0 } = troubles
  const { notes, gauges } = await watch(troubles)
  assert.deepEqual(gauges, steady.gauges)
  assert.deepEqual(notes.map(it => it.hertz), steady.notes.map(it => it.hertz))

  const times = [0, audioStart, ...dropped.map(frame => (frame + 1) / frameRate)]
  notes.forEach(({ start, end }, i) => {
    const due = playedAt[i] + (playedAt[i] > freeze.at ? freeze.lost : 0)
    if (due < audioStart) return
    assert(end - start > 0.06, `note ${i} lasts only ${end - start} s`)
    assert(end <= (notes[i + 1]?.start ?? end), `note ${i} runs into the next`)
    if (times.some(time => time - 0.3 < due && due < time + 2)) return
    assertWithin10Ms(start, due + 0.025, `note ${i}`)
  })
}

test("with steady frames, the sound is 25 ms behind the game", () => assertKeepsTime({}))

test("with steady frames, the rhythm is exactly even", () => {
  const delays = steady.notes.map(({ start }, i) => start - playedAt[i])
  assert(Math.max(...delays) - Math.min(...delays) < 1e-6)
})

test("it's back in step within two seconds, wherever in a bar four frames are dropped", async () => {
  // A bar has 89 frames. Each dance tries fifteen of them, two bars apart.
  for (const first of [0, 15, 30, 45, 60, 75]) {
    const places = range(0, 15).map(i => Math.round((5 + 16 * step * i) * frameRate) + first + i)
    await assertKeepsTime({ dropped: places.flatMap(frame => range(frame, frame + 4)) })
  }
})

test("it's back in step after any slow start or ragged frames, whatever the buffer", async () => {
  const below = dice()
  for (const buffer of [0.003, 0.003, 0.005, 0.005, 0.01, 0.01]) {
    const dropped = []
    for (let frame = 1; frame < 48 * frameRate; frame += below(3) ? 1 + below(4) : 150 + below(90)) {
      // The game keeps going through this many, and waits if there are more.
      const count = 1 + below(13)
      dropped.push(...range(frame, (frame += count)))
    }

    await assertKeepsTime({ dropped, buffer, audioStart: below(1400) / 1000 })
  }
})

test("it's back in step when the audio starts long after the dance", async () => {
  await assertKeepsTime({ audioStart: 10 })
})

test("it's back in step after a freeze, even if a key was pressed in the middle of it", async () => {
  // The game plays the quarter of a second before the freeze ends, and that before each key.
  const dropped = range(5 * frameRate + 1, 6 * frameRate)
  await assertKeepsTime({ dropped }, { at: 5, lost: 0.75 })
  await assertKeepsTime({ dropped, moves: [{ at: 5.25, keyup: " " }] }, { at: 5, lost: 0.5 })
})

test("it's back in step after a long freeze, through which a held key was repeating", async () => {
  const dropped = range(5 * frameRate + 1, 7 * frameRate)
  const moves = range(0, 90).map(i => ({ at: 4 + i / 30, keydown: " " }))
  await assertKeepsTime({ dropped, moves }, { at: 5, lost: 1.75 })
})
