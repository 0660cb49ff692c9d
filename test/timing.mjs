#!/usr/bin/env node
// Checks when the built page sounds each note, on a device that doesn't always keep up.
import assert from "node:assert/strict"
import { test } from "node:test"

import { range } from "./support/ear.mjs"
import { frameRate, timeNotes } from "./support/stopwatch.mjs"

// The reel is the quickest dance. This one is over in 49.1 seconds.
const watch = troubles => timeNotes({ address: "/?dance=reel&tune=11", seconds: 50, ...troubles })
const steady = await watch()

function assertWithin10Ms(actual, expected, what) {
  const ms = (actual - expected) * 1000
  assert(Math.abs(ms) <= 10, `${what} is ${ms.toFixed(1)} ms out, at ${actual.toFixed(2)} s`)
}

test("three seconds after four dropped frames, every note begins when it would have", async () => {
  const { notes, gauges } = await watch({ dropped: range(5 * frameRate, 5 * frameRate + 4) })
  for (const it of [gauges, steady.gauges]) assert.deepEqual(it.slice(2), ["463", "212 of 212"])
  assert.equal(notes.length, 212)
  steady.notes.forEach(({ start }, i) => {
    if (start >= 8) assertWithin10Ms(notes[i].start, start, `note ${i}`)
  })
})
