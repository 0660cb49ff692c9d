// Helpers for the tests of the rules, which play a whole tune and open no page.
import ./bellows { ticks_per_step }
import ./chart { Direction }
import ./dance { Dance }
import ./gig { Gig }
import ./performance { Performance }

pub fn play_through(gig: Gig, choose: fn(Performance) -> Direction) -> Performance {
  var performance = gig.begin()
  while performance.ending() is none { performance.play(choose(performance)) }
  performance
}

// Follows the route this many milliseconds late. The first stroke is held from the count-in, so
// unlike `by_hand`, this player makes the first press on time.
pub fn with_lag(gig: Gig, ms: Int) -> Performance {
  lag = ms * 1000 / gig.dance.tick_micros
  route = gig.old_hand.tune.route
  play_through(gig, it => route[((it.tick - lag) / 60).clamp(0, route.size - 1)])
}

// The player starts with nothing held, and makes each of the route's presses and releases this many
// milliseconds late, the first included. As on the page, a tick goes the way that's held when it
// ends. This checks leeway.stet, and so has to stay apart from it.
pub fn by_hand(old_hand: Performance, dance: Dance, ms: Int) -> Performance {
  var performance = Performance(old_hand.tune, old_hand.leak), held = Direction.pull
  for step, direction in old_hand.tune.route {
    made_at = step * ticks_per_step * dance.tick_micros + ms * 1000
    while performance.ending() is none and (performance.tick + 1) * dance.tick_micros <= made_at {
      performance.play(held)
    }

    held = direction
  }

  while performance.ending() is none { performance.play(held) }
  performance
}
