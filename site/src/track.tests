test "a long stroke fills the pipe, lifts water and then stalls" {
  expect legs(Stroke { direction: :push, start: 100, air: 300, ticks: 350 }) == [
    Leg { stage: :priming, from: Point { tick: 100, air: 300 }, to: Point { tick: 280, air: 120 } },
    Leg { stage: :lifting, from: Point { tick: 280, air: 120 }, to: Point { tick: 400, air: 0 } },
    Leg { stage: :stalled, from: Point { tick: 400, air: 0 }, to: Point { tick: 450, air: 0 } },
  ]
}

test "a forecast says when the real bellows lift water and stop" (
  pushed: u8,
  direction: Direction,
) {
  var bellows = Bellows()
  for _ in 0..pushed { _ = bellows.work(:push) }
  ahead = forecast(bellows, direction, 0)

  var tick = 0, dry_ticks = 0
  while bellows.room(direction) > 0 {
    if bellows.work(direction) == 0 { dry_ticks += 1 }
    tick += 1
  }

  expect ahead.limit == Point { tick, air: bellows.air }
  expect ahead.first_water?.tick == if 0 < dry_ticks < tick { some(dry_ticks) } else { none }
}
