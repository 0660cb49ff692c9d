// The bellows, which are also the pump.
//
// Time is counted in ticks, and a tune in steps, which are eighth notes. The bellows move at one
// speed, so air is counted in the ticks that it lasts. Water is counted in drops.
import ./chart { Direction }

pub const ticks_per_step = 60
pub const capacity_steps = 14
pub const capacity = capacity_steps * ticks_per_step
pub const starting_air = capacity / 2

// Each stroke has to draw water up the whole pipe before any comes out of the top.
pub const priming_ticks = 3 * ticks_per_step
pub const drops_per_pint = 3600

// At 0 the bellows are shut, and at `capacity` they're stretched as far as they go.
pub type Air = Int where 0 <= it <= capacity

pub type Bellows {
  pub readonly air: Air = starting_air,
  pub readonly direction: Direction = :pull,
  // How far they have moved since they last turned.
  pub readonly travel: Air = 0,
}
  claim @travel <= if @direction == :pull { @air } else { capacity - @air }

pub fn Bellows.new() -> Bellows { Bellows {} }

// How many more ticks they can move in this direction.
pub fn Bellows.room(self, direction: Direction) -> Air {
  claim if direction == :push { @air - result == 0 } else { @air + result == capacity }

  match direction {
    :push => @air
    :pull => capacity - @air
  }
}

// Moves the bellows for one tick, and returns the water that this lifts.
pub fn Bellows.work(edit self, direction: Direction) -> Size {
  spec is_at_limit = old @air == if direction == :push { 0 } else { capacity }
  claim @direction == direction
  claim if is_at_limit { @air == old @air and result == 0 }
  claim if not is_at_limit {
    @air == old @air + (if direction == :push { -1 } else { 1 })
      and @travel == (if direction == old @direction { old @travel + 1 } else { 1 })
      and result == flow(@travel)
  }

  if direction != @direction {
    @direction = direction
    @travel = 0
  }

  if @room(direction) == 0 { return 0 }
  @air += if direction == :push { -1 } else { 1 }
  @travel += 1
  flow(@travel)
}

// The drops lifted in one tick, this far into a stroke. The water keeps gathering speed.
pub fn flow(travel: Air) -> Size { max(0, travel - priming_ticks) }

// The first three eighth notes of a stroke lift nothing, and each tick after them lifts more.
pub proof fn flow_grows_once_primed(travel: Air) {
  claim if travel <= 3 * ticks_per_step {
    flow(travel) == 0
  } else {
    flow(travel) > flow(travel - 1)
  }
}

// The drops lifted by a whole stroke.
pub fn stroke_yield(travel: Air) -> Int { flow(travel) * (flow(travel) + 1) / 2 }

// A stroke's yield is just what its ticks add up to.
pub proof fn yield_is_sum_of_flow(travel: Air) {
  claim stroke_yield(0) == 0
  claim if travel > 0 {
    stroke_yield(travel) == stroke_yield(travel - 1) + flow(travel)
  }
}

// Breaking a stroke in two never lifts more, and lifts less if the whole would have lifted any.
pub proof fn long_strokes_pump_most(first: Air, second: Air) {
  require first > 0 and second > 0 and first + second <= capacity

  spec apart = stroke_yield(first) + stroke_yield(second)
  claim if first + second > priming_ticks {
    stroke_yield(first + second) > apart
  } else {
    apart == 0
  }
}

pub fn pints(drops: Int) -> Int { drops / drops_per_pint }

// This has no comma in its thousands, since the gauges and the result have none.
pub fn pints_in_words(count: Int) -> Text {
  if count == 1 { "1 pint" } else { "{count} pints" }
}
