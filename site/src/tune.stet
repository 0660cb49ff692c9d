// A tune, together with a way to play it. No Tune can be made without one.
import ./bellows { capacity, starting_air, ticks_per_step }
import ./chart { Direction, Pitch, offers }

// An eighth note's worth of the melody. A tied step carries its note on into the next.
pub data Step { pitch: Pitch, is_tied: Bool = false }

pub data Note { pitch: Pitch, start: Int, length: Int }

// The route is the old hand's way through it, with a direction for each step.
pub type Tune { pub readonly steps: List<Step>, pub readonly route: List<Direction> }
  claim is_playable(@steps, @route)

// The route offers every note, and never brings the bellows to either limit.
pub spec fn is_playable(steps: [Step], route: [Direction]) -> Bool {
  route.size == steps.size
    and (every i in 0..steps.size { offers(route[i], steps[i].pitch) })
    and (every i in 0..=steps.size { 0 < air_after(route[..i]) < capacity })
}

pub spec fn air_after(route: [Direction]) -> Int {
  starting_air + ticks_per_step * (route.count(it => it == :pull) - route.count(it => it == :push))
}

// Where the route has the bellows at any tick, including those inside a step.
pub spec fn route_air(tune: Tune, tick: Int) -> Int {
  step = tick / ticks_per_step
  into_step = tick % ticks_per_step
  air_after(tune.route[..step]) + if tune.route.get(step) == :pull { into_step } else { -into_step }
}

// A route is only checked between its steps, but that's enough for every tick.
pub proof fn route_has_room(tune: Tune, tick: Int) {
  require 0 <= tick < tune.steps.size * ticks_per_step

  spec step = tick / ticks_per_step
  spec change = if tune.route[step] == :pull { 1 } else { -1 }
  claim 0 < route_air(tune, tick) < capacity
  claim route_air(tune, tick + 1) == route_air(tune, tick) + change
}

pub fn Tune.checked(steps: [Step], route: [Direction]) -> Tune? {
  claim (result is not none) == is_playable(steps, route)
  claim if result is some(tune) { tune.steps == steps and tune.route == route }

  if route.size != steps.size { return none }
  var air = starting_air
  for i, direction in route {
    air += if direction == :pull { ticks_per_step } else { -ticks_per_step }
    if not offers(direction, steps[i].pitch) or air <= 0 or air >= capacity { return none }
  }

  Tune { steps, route }
}

pub fn Tune.ticks(self) -> Int { @steps.size * ticks_per_step }

// Whether this step is the last of its note.
pub fn Tune.ends_note(self, step: Int) -> Bool {
  claim result == (step + 1 == @steps.size or not @steps[step].is_tied)

  not @steps[step].is_tied or step == @steps.size - 1
}

pub fn Tune.notes(self) -> List<Note> {
  var notes = List<Note>(), start = 0
  for i, step in @steps {
    if not @ends_note(i) { continue }
    notes.push(Note { pitch: step.pitch, start, length: i + 1 - start })
    start = i + 1
  }

  notes
}
