// One playing of a tune, a tick at a time.
import ./bellows { Air, Bellows, capacity, flow, ticks_per_step }
import ./cellar { Depth, brim, depth_after, starting_depth }
import ./chart { Direction, Key, Pitch, finger, offers }
import ./crowd { Crowd, Hearing, Verdict, full_floor }
import ./route
import ./tune { Tune, route_has_room, route_air }

pub type Ending = finished | flooded | deserted

// The ticks from one turn of the bellows to the next, including any spent at a limit. If a lap took
// it over, `drops` has only what it has lifted since.
pub data Stroke { direction: Direction, start: Int, air: Air, ticks: Int = 0, drops: Int = 0 }

pub type Performance {
  pub readonly tune: Tune,
  // The drops that come in at each tick.
  pub readonly leak: Size,
  pub readonly tick: Int = 0,
  pub readonly bellows: Bellows = Bellows(),
  // What the right hand pressed in the latest tick, and what that sounded.
  pub readonly fingered: Key? = none,
  pub readonly heard: Pitch? = none,
  pub readonly depth: Depth = starting_depth,
  pub readonly pumped: Int = 0,
  pub readonly silent_ticks: Int = 0,
  pub readonly crowd: Crowd = Crowd(),
  // There's one for each note that has ended.
  pub readonly verdicts: List<Verdict> = [],
  pub readonly strokes: List<Stroke> = [],
  hearing: Hearing = Hearing {},
}
  claim 0 <= @tick <= @tune.steps.size * ticks_per_step
  claim if @heard is some(pitch) { offers(@bellows.direction, pitch) }
  claim @pumped >= 0

pub fn Performance.new(tune: Tune, leak: Size) -> Performance {
  claim result.tick == 0 and result.verdicts.is_empty() and result.has_judged_all_heard()
  claim identical(result.tune, tune) and result.leak == leak
  claim result.is_on_route() and result.pumped == 0

  Performance { tune, leak }
}

// Nothing that has been played so far will count toward the next verdict.
pub spec fn Performance.has_judged_all_heard(self) -> Bool {
  @hearing.right == 0 and @hearing.wrong == 0 and @hearing.silent == 0
}

// Whether this many ticks are waiting for a verdict, of which this many were right.
pub spec fn Performance.has_heard(self, right: Int, ticks: Int) -> Bool {
  @hearing.right == right and @hearing.right + @hearing.wrong + @hearing.silent == ticks
}

pub fn Performance.ending(self) -> Ending? {
  spec is_afloat = @depth < brim
  claim (result == :flooded) == not is_afloat
  claim (result == :deserted) == (is_afloat and @crowd.dancers == 0)

  // Nobody finishes under water or to an empty floor, even if that comes with the very last tick.
  claim (result == :finished)
    == (is_afloat and @crowd.dancers > 0 and @tick == @tune.steps.size * ticks_per_step)

  if @depth == brim { return Ending.flooded }
  if @crowd.dancers == 0 { return Ending.deserted }
  if @tick == @tune.ticks() { return Ending.finished }
  none
}

// The step that the next tick is in.
pub fn Performance.step(self) -> Int { @tick / ticks_per_step }

// The note that the tune asked for in the latest tick.
pub fn Performance.wanted(self) -> Pitch { @tune.steps[(@tick - 1) / ticks_per_step].pitch }

// How hard water is coming out of the pipe, from 0 to 1.
pub fn Performance.gush(self) -> F64 {
  if @heard is none { 0.0 } else { F64(flow(@bellows.travel)) / F64(flow(capacity)) }
}

pub fn Performance.right_notes(self) -> Int { @verdicts.count(verdict => verdict == :right) }

pub fn Performance.play(edit self, direction: Direction) {
  require @tick < @tune.ticks()
  spec step = old @tick / ticks_per_step
  spec wanted = old @tune.steps[step].pitch
  spec is_at_limit = old @bellows.air == if direction == :push { 0 } else { capacity }

  // Bellows at a limit are silent and lift nothing, while the flood rises.
  claim (@heard is none) == is_at_limit
  claim @silent_ticks == old @silent_ticks + if is_at_limit { 1 } else { 0 }
  claim if is_at_limit {
    @pumped == old @pumped and @depth == min(brim, old @depth + @leak)
  }

  // Any other pitch is on the chart for this direction, and is the right one if it can be.
  claim if @heard is some(pitch) {
    offers(direction, pitch) and (pitch == wanted) == offers(direction, wanted)
  }

  // Even a wrong pitch comes from a key that has the tune's note.
  claim @fingered is some(key)
    and (key.push == wanted or key.pull == wanted)
    and (is_at_limit or @heard == key.pitch(direction))

  // The bellows move one notch, and lift what a stroke of that length does.
  claim if not is_at_limit {
    @bellows.air == old @bellows.air + (if direction == :push { -1 } else { 1 })
      and @pumped == old @pumped + flow(@bellows.travel)
  }

  // A stroke goes on until the bellows turn, whatever the tune and the dancers do meanwhile.
  spec travel = if direction == old @bellows.direction { old @bellows.travel } else { 0 }
  claim @bellows.travel == travel + if is_at_limit { 0 } else { 1 }
  claim @bellows.direction == direction

  // The cellar loses just the water that's counted as pumped.
  claim @depth == max(0, min(brim, old @depth + @leak - (@pumped - old @pumped)))

  // The tune moves on by a tick, which counts for its note only if that note was heard.
  claim @tick == old @tick + 1 and identical(@tune, old @tune) and @leak == old @leak
  spec is_right = not is_at_limit and offers(direction, wanted)
  spec right = old @hearing.right + if is_right { 1 } else { 0 }
  spec wrong = old @hearing.wrong + if not is_right and not is_at_limit { 1 } else { 0 }
  spec silent = old @hearing.silent + if is_at_limit { 1 } else { 0 }
  spec has_note_ended = (old @tick + 1) % ticks_per_step == 0 and (old @tune).ends_note(step)
  claim if not has_note_ended {
    @hearing.right == right
      and @hearing.wrong == wrong
      and @hearing.silent == silent
      and @verdicts == old @verdicts
      and @crowd == old @crowd
  }

  // A note gets one verdict as it ends, and the dancers act on it.
  claim if has_note_ended {
    @verdicts.last() is some(verdict)
      and @verdicts == old @verdicts + [verdict]
      and (verdict == :right) == (right * 2 > right + wrong + silent)
      and @crowd.follows(old @crowd, verdict)
      and @has_judged_all_heard()
  }

  note = @tune.steps[@step()].pitch
  @squeeze(direction, finger(note, direction))
  @listen(note)
  @tick += 1
  if @tick % ticks_per_step == 0 and @tune.ends_note(@step() - 1) { @judge_note() }
}

fn Performance.squeeze(edit self, direction: Direction, key: Key) {
  if @strokes.last()?.direction != direction {
    @strokes.push(Stroke { direction, start: @tick, air: @bellows.air })
  }

  @fingered = key
  @heard = if @bellows.room(direction) > 0 { key.pitch(direction) } else { none }
  lifted = @bellows.work(direction)
  @pumped += lifted
  @depth = depth_after(@depth, @leak, lifted)
  edit stroke = @strokes[@strokes.size - 1]
  stroke.ticks += 1
  stroke.drops += lifted
}

fn Performance.listen(edit self, wanted: Pitch) {
  if @heard is none {
    @hearing.silent += 1
    @silent_ticks += 1
  } else if @heard == wanted {
    @hearing.right += 1
  } else {
    @hearing.wrong += 1
  }
}

fn Performance.judge_note(edit self) {
  verdict = @hearing.verdict()
  @verdicts.push(verdict)
  @crowd.hear(verdict)
  @hearing = Hearing {}
}

// The direction that the tune's own route takes at the next tick.
pub fn Performance.route_direction(self) -> Direction { @tune.route[@step()] }

// The bellows and the flood are as the old hand has them at this tick, and there's been no slip.
pub spec fn Performance.is_on_route(self) -> Bool {
  @bellows.air == route_air(@tune, @tick)
    and @bellows.direction == route.direction_after(@tune, @tick)
    and @bellows.travel == route.travel_after(@tune, @tick)
    and @depth == route.flood_after(@tune, @leak, @tick)
    and @is_flawless()
}

pub fn Performance.follow_route(edit self, until: Int) {
  proved require @tick <= until <= @tune.ticks()
  claim @tick == until and identical(@tune, old @tune) and @leak == old @leak
  claim if (old self).is_on_route() { @has_kept_route(old self) }

  while @tick < until {
    // The route has room for this tick, so it sounds.
    proof route_has_room(@tune, @tick)
    @play(@route_direction())
  }
}

// Since then, it has added just the water and the notes that the old hand does.
pub spec fn Performance.has_kept_route(self, since: Performance) -> Bool {
  @is_on_route()
    and @pumped - since.pumped
      == route.water_after(@tune, @tick) - route.water_after(@tune, since.tick)
    and @verdicts.size - since.verdicts.size
      == route.notes_after(@tune, @tick) - route.notes_after(@tune, since.tick)
}

// The same moment for a player who steps in here. The bellows, the water and the stroke that's
// under way stay as they are, and everything that's counted starts from nothing.
pub fn Performance.taken_over(self) -> Performance {
  claim identical(result.tune, @tune) and result.leak == @leak and result.tick == @tick
  claim result.bellows == @bellows and result.depth == @depth and result.crowd.dancers == 8
  claim result.pumped == 0 and result.verdicts.is_empty() and result.has_judged_all_heard()
  claim if @is_on_route() { result.is_on_route() }

  Performance {
    tune: @tune,
    leak: @leak,
    tick: @tick,
    bellows: @bellows,
    fingered: @fingered,
    heard: @heard,
    depth: @depth,
    strokes: if @strokes.last() is some(stroke) { [Stroke { ..stroke, drops: 0 }] } else { [] },
  }
}

// Plays the tune by its route. This ties the check of a tune to the game itself.
pub fn rehearse(tune: Tune, leak: Size) -> Performance {
  claim identical(result.tune, tune) and result.leak == leak
  claim result.tick == tune.ticks() or result.depth == brim
  claim result.silent_ticks == 0 and result.crowd.dancers == full_floor
  claim every verdict in result.verdicts { verdict == :right }

  var rehearsal = Performance(tune, leak)
  while rehearsal.ending() is none {
    invariant identical(rehearsal.tune, tune) and rehearsal.leak == leak and rehearsal.is_flawless()
    invariant rehearsal.bellows.air == route_air(tune, rehearsal.tick)

    // The route has room for this tick, so it sounds.
    proof route_has_room(tune, rehearsal.tick)
    rehearsal.play(rehearsal.route_direction())
  }

  rehearsal
}

spec fn Performance.is_flawless(self) -> Bool {
  @silent_ticks == 0
    and @crowd.dancers == full_floor
    and @hearing.right >= 0
    and @hearing.wrong == 0
    and @hearing.silent == 0
    and every verdict in @verdicts { verdict == :right }
}
