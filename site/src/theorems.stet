// The rules that span several calls. Each function here plays the real game and looks at what came
// of it, as a test would, but its claims are proved for every input. The page never calls them.
import ./bellows { Air, long_strokes_pump_most, stroke_yield, ticks_per_step, yield_is_sum_of_flow }
import ./chart { BassKey, Direction, offers }
import ./dance { Dance }
import ./gig { Gig }
import ./passage { Bars, Passage }
import ./performance { Performance }
import ./tune { Tune }
import ./voicing { voicing }

// With air, and a direction that offers the tune's note, that note's reed sounds. This leaves out
// the last five ticks of a step, where the finger may be lifting.
pub fn offered_note_sounds(
  edit performance: Performance,
  direction: Direction,
  dance: Dance,
  bass_key: BassKey,
) -> Bool {
  require performance.tick < performance.tune.ticks()
  require performance.tick % ticks_per_step < ticks_per_step - 5
  require performance.bellows.room(direction) > 0
  require offers(direction, performance.tune.steps[performance.tick / ticks_per_step].pitch)
  claim result

  note = performance.tune.steps[performance.tick / ticks_per_step].pitch
  performance.play(direction)
  voicing(performance, dance, bass_key).right_hand == [note.midi]
}

// Whether a new stroke would begin here, and the tune has this many ticks left for it.
spec fn can_begin_stroke(performance: Performance, direction: Direction, ticks: Int) -> Bool {
  (direction != performance.bellows.direction or performance.bellows.travel == 0)
    and performance.tick + ticks <= performance.tune.steps.size * ticks_per_step
}

// Plays a stroke, which may stall at a limit, and returns the water that it lifted. That's the
// formula's yield for the distance that the bellows really moved.
pub fn play_stroke(edit performance: Performance, direction: Direction, ticks: Size) -> Int {
  proved require can_begin_stroke(performance, direction, ticks)
  spec room = old performance.bellows.room(direction)
  claim result == stroke_yield(min(ticks, room))
  claim (result > 0) == (min(ticks, room) > 3 * ticks_per_step)

  pumped_before = performance.pumped
  for played in 0..ticks {
    invariant performance.bellows.room(direction) == room - min(played, room)
    invariant min(played, room)
      == if direction == performance.bellows.direction { performance.bellows.travel } else { 0 }

    // The water so far is the yield of the distance so far.
    invariant performance.pumped == pumped_before + stroke_yield(min(played, room))

    proof yield_is_sum_of_flow(min(played + 1, room))
    performance.play(direction)
  }

  performance.pumped - pumped_before
}

// One stroke lifts more than two that add up to its length, wherever in whichever tunes they're
// played, unless it's too short to lift anything.
pub fn one_stroke_beats_two(
  edit whole: Performance,
  edit first: Performance,
  edit second: Performance,
  directions: [Direction; 3],
  first_ticks: Air,
  second_ticks: Air,
) -> Bool {
  proved require first_ticks > 0 and second_ticks > 0
  proved require 3 * ticks_per_step
    < first_ticks + second_ticks
    <= whole.bellows.room(directions[0])
  proved require can_begin_stroke(whole, directions[0], first_ticks + second_ticks)
  proved require can_begin_stroke(first, directions[1], first_ticks)
  proved require can_begin_stroke(second, directions[2], second_ticks)
  claim result

  proof long_strokes_pump_most(first_ticks, second_ticks)
  together = play_stroke(edit whole, directions[0], first_ticks + second_ticks)
  first_drops = play_stroke(edit first, directions[1], first_ticks)
  second_drops = play_stroke(edit second, directions[2], second_ticks)
  together > first_drops + second_drops
}

// Whether the first note to end after the tick `start` does so this many ticks later.
spec fn note_lasts(tune: Tune, start: Int, ticks: Int) -> Bool {
  0 < ticks <= tune.steps.size * ticks_per_step - start and every tick in start..start + ticks {
    ((tick + 1) % ticks_per_step == 0 and tune.ends_note(tick / ticks_per_step))
      == (tick + 1 == start + ticks)
  }
}

// Plays a whole note, with any direction at each tick, and returns how many ticks sounded right.
pub fn play_note(edit performance: Performance, directions: [Direction]) -> Int {
  proved require performance.has_judged_all_heard()
  proved require note_lasts(performance.tune, performance.tick, directions.size)
  claim performance.verdicts.last() is some(verdict)
    and performance.verdicts == old performance.verdicts + [verdict]
    and (verdict == :right) == (result * 2 > directions.size)
    and performance.crowd.follows(old performance.crowd, verdict)

  // So the same holds of the next note.
  claim performance.has_judged_all_heard()

  var right_ticks = 0
  for played, direction in directions {
    invariant performance.tick == old performance.tick + played
    invariant if played < directions.size {
      performance.has_heard(right_ticks, played)
        and performance.verdicts == old performance.verdicts
        and performance.crowd == old performance.crowd
    } else {
      performance.verdicts.last() is some(verdict)
        and performance.verdicts == old performance.verdicts + [verdict]
        and (verdict == :right) == (right_ticks * 2 > played)
        and performance.crowd.follows(old performance.crowd, verdict)
        and performance.has_judged_all_heard()
    }

    note = performance.tune.steps[performance.tick / ticks_per_step].pitch
    performance.play(direction)
    if performance.heard == note { right_ticks += 1 }
  }

  right_ticks
}

// Sets any passage beside the whole tune, played by the old hand from the top. The lap starts as
// the tune reaches its first bar, and by its last has as many notes and as much water as the tune
// added.
pub fn lap_goes_as_whole_tune(gig: Gig, bars: Bars) -> Bool {
  require bars.last <= gig.bar_count()
  claim result

  passage = Passage(gig, bars)
  var whole = gig.begin()
  whole.follow_route(until: (bars.first - 1) * gig.dance.bar * ticks_per_step)
  before = copy whole
  whole.follow_route(until: bars.last * gig.dance.bar * ticks_per_step)

  passage.opening.bellows == before.bellows
    and passage.opening.depth == before.depth
    and passage.old_hand.pumped == whole.pumped - before.pumped
    and passage.old_hand.right_notes() == whole.verdicts.size - before.verdicts.size
}
