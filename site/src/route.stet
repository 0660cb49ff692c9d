// What the old hand's route comes to after so many ticks of the whole tune. Only proofs use these.
import ./bellows { priming_ticks, ticks_per_step }
import ./cellar { brim, starting_depth }
import ./chart { Direction }
import ./tune { Tune }

// The way that the bellows last moved. They start as if they had been pulled.
pub spec fn direction_after(tune: Tune, ticks: Int) -> Direction {
  if ticks <= 0 { :pull } else { tune.route.get((ticks - 1) / ticks_per_step) else :pull }
}

pub spec fn travel_after(tune: Tune, ticks: Int) -> Int {
  if ticks <= 0 { return 0 }
  if direction_after(tune, ticks) != direction_after(tune, ticks - 1) { return 1 }
  travel_after(tune, ticks - 1) + 1
}

spec fn lifted_at(tune: Tune, ticks: Int) -> Int {
  max(0, travel_after(tune, ticks) - priming_ticks)
}

pub spec fn water_after(tune: Tune, ticks: Int) -> Int {
  if ticks <= 0 { 0 } else { water_after(tune, ticks - 1) + lifted_at(tune, ticks) }
}

pub spec fn flood_after(tune: Tune, leak: Int, ticks: Int) -> Int {
  if ticks <= 0 { return starting_depth }
  max(0, min(brim, flood_after(tune, leak, ticks - 1) + leak - lifted_at(tune, ticks)))
}

// The notes that have ended.
pub spec fn notes_after(tune: Tune, ticks: Int) -> Int {
  if ticks <= 0 or ticks > tune.steps.size * ticks_per_step { return 0 }
  has_note_ended = ticks % ticks_per_step == 0 and tune.ends_note((ticks - 1) / ticks_per_step)
  notes_after(tune, ticks - 1) + if has_note_ended { 1 } else { 0 }
}
