// Rule 5's check of the flood: a route has to reach the end without perfect timing too.
import ./bellows { ticks_per_step }
import ./chart { Direction }
import ./dance { Dance }
import ./performance { Performance }

// How early or late a good player may be.
const leeway_micros = 60_000

pub type Leeway =
  | enough
  // The route gets through early or late, unless its first press is late too.
  | only_after_first_press
  | too_little

// Plays the old hand's route again, with every press and release early, and then late.
pub fn check(old_hand: Performance, dance: Dance) -> Leeway {
  claim terminates

  if old_hand.ending() != :finished { return :too_little }

  // A player who takes up the first stroke during the count-in begins it on time.
  for micros in [-leeway_micros, leeway_micros] {
    if not finishes(old_hand, dance, micros, opening: old_hand.tune.route[0]) { return :too_little }
  }

  // One who holds nothing during the count-in is pulling until the first press.
  if finishes(old_hand, dance, leeway_micros, opening: :pull) {
    :enough
  } else {
    :only_after_first_press
  }
}

// The bellows go the `opening` way until the player takes up the route.
fn finishes(old_hand: Performance, dance: Dance, late_micros: Int, opening: Direction) -> Bool {
  route = old_hand.tune.route

  // A turn counts for the whole of the tick that it's made in.
  lag = late_micros.floor_div(dance.tick_micros)
  var trial = Performance(old_hand.tune, old_hand.leak)
  while trial.ending() is none {
    step = (trial.tick - lag).floor_div(ticks_per_step)
    trial.play(if step < 0 { opening } else { route[min(step, route.size - 1)] })
  }

  trial.ending() == :finished
}
