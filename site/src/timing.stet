// Decides when the loudspeaker makes each sound. Times are in seconds.

// A tick is worked out a little after its time, at the next frame. Playing everything this late
// keeps the rhythm even.
const lead = 0.025

// The audio clock moves in jerks of about this much, which the rhythm mustn't follow.
const slack = 0.003

// A sound that's further out of step than that makes up nearly two thirds of it in this long.
const settling_time = 0.35

// While it catches up, a gap between two sounds keeps half of its length, or else this much.
const ample_gap = 0.1

// Sounds mustn't queue up without end while the audio clock is standing still.
const longest_queue = 0.5

// One moment, on the frames' clock and on the audio clock.
pub data Cue { game: F64, audio: F64 }

// When to make the sound that the game made at `time`. After a slow frame that may be too late
// already, so it's made at once, and those that follow it close up until they're back in step.
pub fn cue(time: F64, now: Cue, previous: Cue?) -> Cue {
  in_step = now.audio + (time - now.game) + lead
  var audio = in_step
  if previous is some(last) {
    gap = max(0.0, time - last.game)
    even = last.audio + gap
    goal = even.clamp(in_step - slack, in_step + slack)
    eased = goal + (even - goal) * (-gap / settling_time).exp()
    audio = max(eased, last.audio + min(gap / 2.0, ample_gap))
  }

  Cue { game: time, audio: audio.clamp(now.audio, now.audio + longest_queue) }
}
