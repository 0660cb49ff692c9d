// Measures a recording. Times are in seconds, and levels are in decibels below full scale.
import { range } from "./range.mjs"
import { sampleRate } from "./recorder.mjs"

const letters = ["C", "C#", "D", "D#", "E", "F", "F#", "G", "G#", "A", "A#", "B"]

// The frequency of a note such as "F#4", at concert pitch.
export function hertz(note, cents = 0) {
  const aboveA4 = letters.indexOf(note.slice(0, -1)) - 9 + 12 * (note.at(-1) - 4)
  return 440 * 2 ** (aboveA4 / 12 + cents / 1200)
}

const decibels = amplitude => 20 * Math.log10(amplitude + 1e-10)
const mean = numbers => numbers.reduce((sum, number) => sum + number, 0) / numbers.length

function excerpt(sound, from, to) {
  if (to * sampleRate > sound.length) throw new Error(`the recording ends before ${to} s`)
  return sound.subarray(Math.round(from * sampleRate), Math.round(to * sampleRate))
}

export function loudness(sound, from, to) {
  return decibels(Math.sqrt(mean(excerpt(sound, from, to).map(sample => sample ** 2))))
}

// How strong each frequency is between two times.
export class Spectrum {
  constructor(sound, from, to) {
    const samples = excerpt(sound, from, to)
    const size = 2 ** Math.ceil(Math.log2(samples.length * 4))
    const real = new Float64Array(size)
    const imaginary = new Float64Array(size)

    // Fading the excerpt in and out keeps a loud frequency from hiding its neighbors.
    real.set(samples.map((sample, i) => sample * Math.sin((Math.PI * i) / samples.length) ** 2))
    fourierTransform(real, imaginary)
    this.spacing = sampleRate / size
    this.levels = real
      .subarray(0, size / 2)
      .map((part, i) => decibels((4 * Math.hypot(part, imaginary[i])) / samples.length))
  }

  level(frequency) {
    const place = frequency / this.spacing
    const [below, above] = this.levels.subarray(Math.floor(place))
    return below + (above - below) * (place % 1)
  }

  // How many cents from this note the nearest reed is, judging by its first twelve harmonics.
  centsOff(note) {
    const harmonics = cents => range(1, 13).map(n => this.level(n * hertz(note, cents)))
    return best(range(-150, 151), cents => mean(harmonics(cents)))
  }

  // The most that any frequency up to 5 kHz stands above the 200 Hz around it.
  sharpestPeak() {
    const { levels, spacing } = this
    const reach = Math.round(100 / spacing)
    const height = i => levels[i] - mean(levels.subarray(i - reach, i + reach + 1))
    return Math.max(...range(reach, Math.round(5000 / spacing)).map(height))
  }

  // How much of the power is within a semitone of the loudest frequency, from 0 to 1.
  shareOfLoudestPitch() {
    const { levels } = this
    const loudest = levels.indexOf(levels.reduce((a, b) => Math.max(a, b)))
    const power = part => part.reduce((sum, level) => sum + 10 ** (level / 10), 0)
    return power(levels.subarray(loudest / 1.06, loudest * 1.06 + 1)) / power(levels)
  }

  // The frequencies that are louder than `level`, and than those on either side of them.
  peaks(level) {
    const { levels, spacing } = this
    return range(1, levels.length - 1)
      .filter(i => levels[i] > Math.max(level, levels[i - 1], levels[i + 1]))
      .map(i => i * spacing)
  }
}

export function best(choices, score) {
  const scores = choices.map(score)
  return choices[scores.indexOf(Math.max(...scores))]
}

// Cooley and Tukey's method, in place. The size has to be a power of two.
function fourierTransform(real, imaginary) {
  const size = real.length
  for (let i = 1, mirrored = 0; i < size; i++) {
    let bit = size >> 1
    for (; mirrored & bit; bit >>= 1) mirrored ^= bit
    mirrored ^= bit
    if (i > mirrored) continue
    for (const part of [real, imaginary]) [part[i], part[mirrored]] = [part[mirrored], part[i]]
  }

  for (let half = 1; half < size; half *= 2) {
    for (let offset = 0; offset < half; offset++) {
      const cos = Math.cos((Math.PI * offset) / half)
      const sin = -Math.sin((Math.PI * offset) / half)
      for (let even = offset; even < size; even += 2 * half) {
        const odd = even + half
        const turnedReal = real[odd] * cos - imaginary[odd] * sin
        const turnedImaginary = real[odd] * sin + imaginary[odd] * cos
        real[odd] = real[even] - turnedReal
        imaginary[odd] = imaginary[even] - turnedImaginary
        real[even] += turnedReal
        imaginary[even] += turnedImaginary
      }
    }
  }
}
