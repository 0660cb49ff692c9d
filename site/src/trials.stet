// The rules that span several calls. Each function here plays the real game and looks at what came
// of it, as a test would, but its claims are proved for every input. The page never calls them.
import ./bellows { ticks_per_step }
import ./chart { BassKey, Direction, offers }
import ./dance { Dance }
import ./performance { Performance }
import ./voicing { voicing }

// With air, and a direction that offers the tune's note, that note's reed sounds. This leaves out
// the last five ticks of a step, where the finger may be lifting.
pub fn offered_note_sounds(
  edit performance: Performance,
  direction: Direction,
  dance: Dance,
  bass_key: BassKey,
) -> Bool {
  require performance.tick < performance.tune.ticks()
  require performance.tick % ticks_per_step < ticks_per_step - 5
  require performance.bellows.room(direction) > 0
  require offers(direction, performance.tune.steps[performance.tick / ticks_per_step].pitch)
  claim result

  note = performance.tune.steps[performance.tick / ticks_per_step].pitch
  performance.play(direction)
  voicing(performance, dance, bass_key).right_hand == [note.midi]
}
