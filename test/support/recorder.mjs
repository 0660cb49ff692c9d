// Records what the built page sends to the loudspeaker. The page isn't changed: the browser gives it
// an audio context that renders to memory, and frames that follow that context's clock. So the
// sound doesn't depend on how fast or how busy the machine is.
import { runInPage } from "./chromium.mjs"
import { installStage } from "./stage.mjs"

export const sampleRate = 48_000

// Each move is `{ at, click }`, `{ at, keydown }` or `{ at, keyup }`, in seconds after the start. That's
// Play, unless `practice` has a value for each field in the choice of bars.
export async function record({ address, seconds, moves = [], frameRate = 60, practice }) {
  const setup = `(${installRecorder})((${installStage})(), ${sampleRate}, ${seconds}, ${frameRate})`
  const call = `record(...${JSON.stringify([moves.toSorted((a, b) => a.at - b.at), practice])})`
  const base64 = await runInPage(process.env.SITE, address, setup, call)
  return new Float32Array(new Uint8Array(Buffer.from(base64, "base64")).buffer)
}

// This runs in the page, so it can't use anything else in this file.
function installRecorder(stage, sampleRate, seconds, frameRate) {
  const { setTime, settle, drawFrame, make, openUnseen, standInForAudio } = stage
  const context = new OfflineAudioContext(1, Math.ceil(seconds * sampleRate), sampleRate)
  const render = context.resume.bind(context)
  standInForAudio(context)

  async function startPractising(values) {
    await make({ click: "Practise" })
    for (const [i, value] of values.entries()) {
      const field = document.querySelectorAll("select")[i]
      field.value = value
      field.dispatchEvent(new Event("change", { bubbles: true }))
      await settle()
    }

    await make({ click: "Start practising" })
  }

  window.record = async (moves, practice) => {
    await openUnseen()
    await (practice ? startPractising(practice) : make({ click: "Play" }))

    let rendered
    for (let frame = 1; frame / frameRate < seconds - 0.01; frame++) {
      await drawFrame()
      const now = frame / frameRate
      setTime(now)
      const reached = context.suspend(now)
      if (rendered) render()
      else rendered = context.startRendering()
      await reached
      while (moves[0]?.at <= now) await make(moves.shift())
    }

    render()
    const reader = new FileReader()
    reader.readAsDataURL(new Blob([(await rendered).getChannelData(0)]))
    await new Promise(resolve => (reader.onload = resolve))
    return reader.result.split(",")[1]
  }
}
