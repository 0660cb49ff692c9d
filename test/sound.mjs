#!/usr/bin/env node
// Plays the built page in Chromium, and listens to the samples that it makes.
import assert from "node:assert/strict"
import { test } from "node:test"

import { Spectrum, best, hertz, loudness } from "./support/ear.mjs"
import { range } from "./support/range.mjs"
import { record } from "./support/recorder.mjs"
import { address, at, route, strokes, turn } from "./support/waltz.mjs"

// Waltz no. 2, with a word for each step. A dash holds the note before it. It's written out so that
// the sound is checked against something other than the game's own notes.
const melody = `
  B5 - G5 E5 C#5 - | G4 - - C#5 B4 - | G4 - E5 - C#5 B4 | A4 - D5 - E5 -
  D5 - B4 D5 E5 - | E5 - - C#5 C#5 - | B4 - C#5 - A4 B4 | F#4 - - - A4 -
  B5 - G5 E5 C#5 - | G4 - - C#5 B4 - | G4 - E5 - C#5 B4 | A4 - D5 - E5 -
  A5 - F#5 D5 E5 - | G5 - - C#6 A5 - | D5 - A4 - B4 A4 | E4 - - - - -
  G4 - C#5 - B4 E5 | D5 - - - F#5 - | A5 - B5 - A5 - | F#5 - - - E5 -
  B5 - A5 - G5 A5 | F#5 - - - D5 - | A4 - D5 - A5 - | D5 - - - E5 -
  G4 - C#5 - B4 E5 | D5 - - - F#5 - | A5 - B5 - A5 - | F#5 - - - E5 -
  G5 - E5 - B5 G5 | B5 - - - B5 - | F#5 - E5 - A5 - | E5 - - - - -
`
  .match(/[A-G]#?\d|-/g)
  .map((_, step, words) => words.slice(0, step + 1).findLast(word => word !== "-"))

// The left hand's reeds on each step of a bar.
const oomPahPah = (bass, chord) => [[bass], [bass], chord, [], chord, []]
const leftHand = {
  "v": oomPahPah("D2", ["D3", "F#3", "A3"]),
  "^": oomPahPah("E2", ["E3", "G3", "B3"]),
}

const play = (steps, moves, frameRate) => record({ address, seconds: at(steps), moves, frameRate })

// Checks that just these reeds sound during a step, and that they're in tune. At their loudest
// harmonic, a melody note is at about -20 dB, a chord's reed at -28, and noise and echoes at -46.
function assertReeds(sound, step, note, arrow, chords = leftHand, start = at(step)) {
  const spectrum = new Spectrum(sound, start + 0.06, start + 0.24)
  const reeds = [note, ...chords[arrow][step % 6]]
  for (const reed of reeds) {
    const cents = spectrum.centsOff(reed)
    assert(Math.abs(cents) <= 10, `step ${step}: ${reed} is ${cents} cents out`)

    // A melody note's reeds lie either side of it. An octave too high would have no odd harmonics.
    const harmonics = [-6, 0, 6].flatMap(tuning => [1, 3].map(n => n * hertz(reed, tuning)))
    const level = Math.max(...harmonics.map(frequency => spectrum.level(frequency)))
    assert(level > -30, `step ${step}: ${reed} is only at ${level} dB`)
  }

  const isHarmonic = (peak, reed) =>
    range(1, 28).some(n => hertz(reed, -10) * n - 6 < peak && peak < hertz(reed, 10) * n + 6)
  const strays = spectrum.peaks(-40).filter(peak => !reeds.some(reed => isHarmonic(peak, reed)))
  assert.deepEqual(strays, [], `step ${step}: ${reeds} don't account for ${strays} Hz`)
}

function assertLouder(sound, from, to, limit) {
  const level = loudness(sound, from, to)
  assert(level > limit, `from ${from} s to ${to} s, it's only at ${level} dB`)
}

function assertQuieter(sound, from, to, limit) {
  const level = loudness(sound, from, to)
  assert(level < limit, `from ${from} s to ${to} s, it's still at ${level} dB`)
}

// The music is at about -18 dB until this time, and then all that's left is the cellar's echo.
function assertFallsSilent(sound, time) {
  assertLouder(sound, time - 0.1, time, -25)
  assertQuieter(sound, time + 0.15, time + 0.2, -40)
  assertQuieter(sound, time + 0.5, time + 0.6, -60)
  assertQuieter(sound, time + 1.2, time + 1.3, -100)
}

// A reed's peaks are 50 dB high, and noise has them up to about 17 by chance. A short beep has no
// sharp peak, but nearly all of its power is in one place.
function hasPitch(sound, from, to) {
  const spectrum = new Spectrum(sound, from, to)
  return spectrum.sharpestPeak() > 22 || spectrum.shareOfLoudestPitch() > 0.35
}

function assertNoise(sound, from, to, level) {
  assertLouder(sound, from, to, level)
  assert(!hasPitch(sound, from, to), `from ${from} s to ${to} s, there's a pitch`)
}

const wholeTune = await play(208, strokes(route))

test("each step of a whole tune sounds its note and its bass or chord, and no other pitch", () => {
  assert.equal(melody.length, 192)
  melody.forEach((note, step) => assertReeds(wholeTune, step, note, route[step]))
})

test("a waltz in B minor sounds the other two chords, and the highest and lowest notes", async () => {
  const arrows = "vvvvvv^^^^^^^^^^^^vvvvv^^^^^vvvvvvvvvvvv^^^"
  const chords = {
    "v": oomPahPah("B2", ["B3", "D3", "F#3"]),
    "^": oomPahPah("A2", ["A3", "C#3", "E3"]),
  }

  const address = "/?dance=waltz&tune=79"
  const sound = await record({ address, seconds: at(44), moves: strokes(arrows) })
  const notes = [[0, "D5"], [2, "D5"], [6, "C#5"], [8, "B4"], [21, "D6"], [42, "C#4"]]
  for (const [step, note] of notes) assertReeds(sound, step, note, arrows[step], chords)
})

test("a lap at half speed has the same pitches, and only the count-in follows it", async () => {
  // These are bars 5 to 8, which are steps 24 to 47.
  const slowAt = step => 2 * at(step - 24)
  const moves = range(24, 48).map(step => turn(route[step], slowAt(step)))
  const sound = await record({ address, seconds: slowAt(56), moves, practice: [5, 8, "half"] })
  for (const step of range(24, 48)) {
    assertReeds(sound, step, melody[step], route[step], leftHand, slowAt(step))
  }

  // Applause would fill the gap between the second and third counts.
  assertNoise(sound, slowAt(49.5), slowAt(50.5), -45)
  assertQuieter(sound, slowAt(51.5), slowAt(51.9), -70)
  assertReeds(sound, 24, melody[24], "v", leftHand, slowAt(54))
})

test("twice through, the tune goes straight on from its last bar to its first", async () => {
  const arrows = route + "^^^^^^^^^^"
  const moves = strokes(arrows)
  const sound = await record({ address: `${address}&times=2`, seconds: at(203), moves })
  for (const step of range(186, 202)) assertReeds(sound, step, melody[step % 192], arrows[step])
})

test("a whole tune never clips", () => {
  assert(wholeTune.every(sample => Math.abs(sample) < 1))
})

test("a melody note is two reeds, six cents either side of it", () => {
  // By its fifth harmonic, the first C♯'s reeds are far enough apart to measure one at a time.
  const spectrum = new Spectrum(wholeTune, at(4) + 0.06, at(6) - 0.03)
  const level = cents => spectrum.level(5 * hertz("C#5", cents))
  assert.deepEqual([best(range(-14, 1), level), best(range(0, 15), level)], [-6, 6])
})

test("the wrong direction sounds the key's other reed, until the bellows turn", async () => {
  const arrows = "^^vvv^v^"
  const sound = await play(9, strokes(arrows))
  const heard = ["B5", "B5", "A5", "E5", "D5", "C#5", "F#4", "G4"]
  heard.forEach((note, step) => assertReeds(sound, step, note, arrows[step]))
})

for (const [limit, there, back, note] of [["shut", "v", "^", "G4"], ["open", "^", "v", "F#4"]]) {
  test(`bellows that are fully ${limit} are silent until they turn`, async () => {
    const sound = await play(15, strokes(there.repeat(13) + back))
    assertFallsSilent(sound, at(7))
    assertReeds(sound, 13, note, back)
  })
}

test("no reed is left sounding at a limit, even with only five frames a second", async () => {
  const sound = await play(12, [], 5)
  assertLouder(sound, at(6), at(7), -25)
  assertQuieter(sound, at(10), at(11), -60)
})

test("a pause silences the reeds and the water", async () => {
  assertFallsSilent(await play(11, [{ at: at(4.5), keydown: "Escape" }]), at(4.5))
})

test("Mute silences everything until it's pressed again", async () => {
  const sound = await play(6, [{ at: at(-1), click: "Mute" }, { at: at(3), click: "Mute" }])
  assertQuieter(sound, at(0), at(3), -100)
  assertReeds(sound, 4, "C#5", "^")
})

test("the count-in and the foot are noise, and a reed isn't", async () => {
  const sound = await play(15, [])
  for (const step of [-4, -2, 12]) assertNoise(sound, at(step - 1), at(step + 1), -45)
  assert(hasPitch(sound, at(0), at(2)))
})

// These two listen once the last note's echo has died.
test("the applause is noise, and nothing sounds after it", () => {
  assertNoise(wholeTune, at(192) + 1.2, at(192) + 2.2, -45)
  assertQuieter(wholeTune, at(206), at(207), -100)
})

test("the wave that ends a flooded dance is noise, and nothing sounds after it", async () => {
  // A twitch at the end of every step keeps the notes but lifts nothing, so step 65 is the last.
  const twitches = range(0, 66).map(i => turn(route[i] === "v" ? "^" : "v", at(i + 1) - 0.01))
  const sound = await play(80, [...strokes(route.slice(0, 66)), ...twitches])
  assertNoise(sound, at(70), at(72), -80)
  assertQuieter(sound, at(78), at(79), -100)
})
