// The rules that span several calls. Each function here plays the real game and looks at what came
// of it, as a test would, but its claims are proved for every input. The page never calls them.
import ./bellows { ticks_per_step }
import ./chart { BassKey, Direction, offers }
import ./dance { Dance }
import ./performance { Performance }
import ./tune { Tune }
import ./voicing { voicing }

// With air, and a direction that offers the tune's note, that note's reed sounds. This leaves out
// the last five ticks of a step, where the finger may be lifting.
pub fn offered_note_sounds(
  edit performance: Performance,
  direction: Direction,
  dance: Dance,
  bass_key: BassKey,
) -> Bool {
  require performance.tick < performance.tune.ticks()
  require performance.tick % ticks_per_step < ticks_per_step - 5
  require performance.bellows.room(direction) > 0
  require offers(direction, performance.tune.steps[performance.tick / ticks_per_step].pitch)
  claim result

  note = performance.tune.steps[performance.tick / ticks_per_step].pitch
  performance.play(direction)
  voicing(performance, dance, bass_key).right_hand == [note.midi]
}

// Whether the first note to end after the tick `start` does so this many ticks later.
spec fn note_lasts(tune: Tune, start: Int, ticks: Int) -> Bool {
  0 < ticks <= tune.steps.size * ticks_per_step - start and every tick in start..start + ticks {
    ((tick + 1) % ticks_per_step == 0 and tune.ends_note(tick / ticks_per_step))
      == (tick + 1 == start + ticks)
  }
}

// Plays a whole note, with any direction at each tick, and returns how many ticks sounded right.
pub fn play_note(edit performance: Performance, directions: [Direction]) -> Int {
  proved require performance.has_judged_all_heard()
  proved require note_lasts(performance.tune, performance.tick, directions.size)
  claim performance.verdicts.last() is some(verdict)
    and performance.verdicts == old performance.verdicts + [verdict]
    and (verdict == :right) == (result * 2 > directions.size)
    and performance.crowd.follows(old performance.crowd, verdict)

  // So the same holds of the next note.
  claim performance.has_judged_all_heard()

  var right_ticks = 0
  for played, direction in directions {
    invariant identical(performance.tune, old performance.tune)
    invariant performance.tick == old performance.tick + played
    invariant if played < directions.size {
      performance.has_heard(right_ticks, played)
        and performance.verdicts == old performance.verdicts
        and performance.crowd == old performance.crowd
    } else {
      performance.verdicts.last() is some(verdict)
        and performance.verdicts == old performance.verdicts + [verdict]
        and (verdict == :right) == (right_ticks * 2 > played)
        and performance.crowd.follows(old performance.crowd, verdict)
        and performance.has_judged_all_heard()
    }

    note = performance.tune.steps[performance.tick / ticks_per_step].pitch
    performance.play(direction)
    if performance.heard == note { right_ticks += 1 }
  }

  right_ticks
}
