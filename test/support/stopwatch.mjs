// Times the melody while the old hand plays, on a page whose frames may be dropped and whose audio
// clock may be slow to start. Nothing is rendered, so it's much quicker than a recording.
import { runInPage } from "./chromium.mjs"
import { installStage } from "./stage.mjs"

export const frameRate = 60

// Times are in seconds after the click, and `dropped` has the numbers of the frames that never come.
// Each move waits for the next frame that does, as it would on a page that's busy. The audio clock
// stands still until `audioStart`, and then moves a `buffer` at a time.
export function timeNotes({ address, seconds, dropped = [], moves = [], audioStart = 0, buffer }) {
  const options = { seconds, frameRate, dropped, moves, audioStart, buffer }
  const setup = `(${installStopwatch})((${installStage})(), ${JSON.stringify(options)})`
  return runInPage(process.env.SITE, address, setup, "timeNotes()")
}

// This runs in the page, so it can't use anything else in this file.
function installStopwatch({ setTime, drawFrame, make, openUnseen, standInForAudio }, options) {
  const { seconds, frameRate, dropped, moves, audioStart, buffer = 128 / 48_000 } = options
  const context = new OfflineAudioContext(1, 128, 48_000)
  const audioTime = () => Math.max(0, performance.now() / 1000 - audioStart)
  Object.defineProperty(context, "currentTime", {
    get: () => Math.round(audioTime() / buffer) * buffer,
  })
  standInForAudio(context)

  // A melody note is known by its flatter reed. What's set for the past happens at once.
  const notes = new Map()
  const heardAt = time => Math.max(time, context.currentTime) + audioStart
  OscillatorNode.prototype.start = function (time) {
    if (this.detune.value < 0) notes.set(this, { hertz: this.frequency.value, start: heardAt(time) })
  }

  // A reed is stopped a tenth of a second after it's let go.
  OscillatorNode.prototype.stop = function (time) {
    if (notes.has(this)) notes.get(this).end = heardAt(time - 0.1)
  }

  window.timeNotes = async () => {
    await openUnseen()
    await make({ click: "Watch the old hand" })
    for (let frame = 0; frame / frameRate < seconds; frame++) {
      if (dropped.includes(frame)) continue
      setTime(frame / frameRate)
      while (moves[0]?.at <= frame / frameRate) await make(moves.shift())
      await drawFrame()
    }

    const gauges = [...document.querySelectorAll(".gauges dd")].map(gauge => gauge.textContent)
    return { notes: [...notes.values()], gauges }
  }
}
