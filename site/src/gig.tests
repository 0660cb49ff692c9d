import ./bellows { pints, ticks_per_step }
import ./chart { Direction, needed_direction }
import ./performance { Ending }
import ./player_helpers { by_hand, play_through, with_lag }
import ./stars { Star }

fn alternate(performance: Performance, steps: Int) -> Direction {
  // The first stroke starts from the middle, so it's half as long.
  if (performance.step() + steps / 2) / steps % 2 == 0 { :pull } else { :push }
}

// A newcomer doesn't look far. They turn for the next marked note when it's almost on them, or when
// they're about to run out of air.
fn newcomer(performance: Performance) -> Direction {
  direction = performance.bellows.direction
  for tick in [performance.tick, performance.tick + ticks_per_step / 2] {
    step = performance.tune.steps.get(tick / ticks_per_step) else continue
    if needed_direction(step.pitch) is some(needed) { return needed }
  }

  if performance.bellows.room(direction) < 20 { direction.reversed() } else { direction }
}

test "any number gives a gig whose route earns every star" (dance: Dance, number: Number) {
  set_time_limit(120s)
  gig = Gig(dance, number)
  performance = play_through(gig, it => it.route_direction())
  expect stars.earned(gig, performance) == Star.all
  expect performance.right_notes() == gig.notes.size
}

test "following the route 60 ms early or late still earns every star" {
  gig = Gig(each(Dance.all), each(1..=4))
  expect stars.earned(gig, with_lag(gig, each(-60, 60))) == Star.all
}

test "a number whose first draft only just outlasts the flood can still be played 60 ms late" {
  (dance, number) = each((Dance.reel, 3306), (Dance.jig, 3804), (Dance.polka, 42856))
  gig = Gig(dance, number)
  expect stars.earned(gig, with_lag(gig, 60)) == Star.all
}

test "doing nothing, or jiggling the bellows, loses" {
  gig = Gig(each(Dance.all), each(1..=4))
  expect stars.earned(gig, play_through(gig, _ => :pull)).is_empty()
  expect stars.earned(gig, play_through(gig, it => alternate(it, 1))).is_empty()
}

fn endings(dance: Dance, choose: fn(Performance) -> Direction) -> List<Ending?> {
  List.filled_by(20, i => play_through(Gig(dance, i + 1), choose).ending())
}

test "long strokes that ignore the tune nearly always empty the floor" {
  dance = each(Dance.all)
  expect endings(dance, it => alternate(it, 12)).count(ending => ending == :deserted) >= 16
}

test "a newcomer gets through most waltzes, but has to plan ahead for some jigs" {
  expect endings(:waltz, it => newcomer(it)).count(ending => ending == :finished) >= 16
  expect endings(:jig, it => newcomer(it)).count(ending => ending == :flooded) >= 2
}

fn twice(dance: Dance, number: Number) -> Gig {
  Gig(dance, number).twice_through() else panic("that tune can't be played twice")
}

test "twice through has every note again, and a route that earns every star" (
  dance: Dance,
  number: Number,
) {
  set_time_limit(120s)
  once = Gig(dance, number)
  gig = once.twice_through() else return
  length = once.old_hand.tune.steps.size
  expect gig.notes == once.notes + once.notes.map(it => Note { ..it, start: it.start + length })
  expect gig.bar_count() == 2 * once.bar_count()
  for ms in [-60, 0, 60] { expect stars.earned(gig, with_lag(gig, ms)) == Star.all }
}

test "the tunes that are offered first can all be played twice" {
  dance = each(Dance.all)
  expect Gig(dance, house_number(dance)).twice_through() is not none
}

test "a tune isn't played twice if it would run out of air, flood, or flood a late player" {
  (dance, number) = each((Dance.waltz, 231), (Dance.reel, 80), (Dance.jig, 2047))
  expect Gig(dance, number).twice_through() is none
}

test "a tune is still played twice if only a more careful route outlasts the flood" {
  gig = twice(:reel, each(263, 1311))
  steps = gig.old_hand.tune.steps
  greedy = Tune.checked(steps, planner.best_route(steps) else []) else panic("it has a route")
  expect leeway.check(rehearse(greedy, gig.old_hand.leak), :reel) == :too_little
  for ms in [-60, 0, 60] { expect stars.earned(gig, with_lag(gig, ms)) == Star.all }
}

test "a route that only just outlasts the flood earns every star with its first press late too" {
  (dance, number, title, notes, lifted) = each(
    (Dance.reel, 117, "The Cooper’s Dripping Boot", 236, 401),
    (Dance.jig, 58434, "Maggie’s Floating Bonnet", 168, 443),
  )

  gig = Gig(dance, number)
  expect gig.title == title and pints(gig.old_hand.pumped) == lifted
  late = by_hand(gig.old_hand, dance, 60)
  expect late.right_notes() == notes and stars.earned(gig, late) == Star.all
}

test "a leak is eased by as little as will do, and stays eased twice through" {
  (dance, number, usual) =
    each((Dance.reel, 117, 100), (Dance.jig, 58434, 131), (Dance.polka, 98584, 86))
  gig = Gig(dance, number)
  expect gig.old_hand.leak < usual and by_hand(gig.old_hand, dance, 60).ending() == :finished
  expect by_hand(rehearse(gig.old_hand.tune, gig.old_hand.leak + 1), dance, 60).ending() == :flooded
  if gig.twice_through() is some(longer) {
    expect longer.old_hand.leak == gig.old_hand.leak
    expect by_hand(longer.old_hand, dance, 60).ending() == :finished
  }
}

test "reel no. 8712 and the four like it play once, since the old hand tries only two routes" {
  expect Gig(:reel, each(8712, 17404, 68663, 71691, 93589)).twice_through() is none
}

test "a route that floods a late player only the second time through isn't offered twice" {
  once = Gig(:reel, 241)
  expect once.title == "Granny Doyle’s Sodden Kettle"
  expect (once.old_hand.right_notes(), pints(once.old_hand.pumped)) == (212, 431)
  expect once.old_hand.depth * 100 / brim == 60

  gig = once.twice_through() else return
  late = by_hand(gig.old_hand, :reel, 60)
  expect late.ending() == :finished and late.right_notes() == 424
}
