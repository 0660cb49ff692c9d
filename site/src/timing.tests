type Wait = Int where 1 <= it <= 250

// The game makes a sound every 50 ms, and each is cued at the first frame that's no earlier. The
// audio clock began 7 seconds before the frames' did.
fn cues(waits_ms: [Int]) -> List<Cue> {
  var made = List<Cue>(), frame_ms = 0
  for wait in waits_ms {
    frame_ms += wait
    now = Cue { game: F64(frame_ms) / 1000.0, audio: 7.0 + F64(frame_ms) / 1000.0 }
    while made.size * 50 <= frame_ms {
      next = cue(F64(made.size) * 0.05, now, made.last())
      expect next.audio >= now.audio
      made.push(next)
    }
  }

  made
}

test "after any frames, sounds stay apart, and are back in step in two seconds" (
  waits: List<Wait>,
) {
  made = cues(waits.map(wait => Int(wait)) + List.filled(125, 16))
  for i in 1..made.size { expect made[i].audio - made[i - 1].audio > 0.024 }
  last = made[made.size - 1]
  expect (last.audio - 7.0 - last.game - 0.025).abs() < 0.005
}

test "a pause leaves no delay behind, even if the audio clock stopped for it" {
  before = Cue { game: 10.0, audio: 3.2 }
  audio = each(4.0, 63.0)
  after = cue(70.0, Cue { game: 70.01, audio }, before)
  expect (after.audio - audio - 0.015).abs() < 0.004
}
