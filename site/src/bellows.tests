fn work_for(edit bellows: Bellows, direction: Direction, steps: Int) -> Int {
  var drops = 0
  for _ in 0..steps * ticks_per_step { drops += bellows.work(direction) }
  drops
}

test "a stroke of three steps only fills the pipe" {
  var bellows = Bellows()
  expect work_for(edit bellows, :push, 3) == 0
  expect bellows.work(:push) == 1
}

test "a stroke from end to end lifts sixty pints, and half of one lifts eight" {
  var bellows = Bellows()
  expect pints(work_for(edit bellows, :push, 7)) == 8
  expect pints(work_for(edit bellows, :pull, 14)) == 60
  expect bellows.air == capacity
}

test "nothing moves at a limit until the bellows turn" (direction: Direction) {
  var bellows = Bellows()
  _ = work_for(edit bellows, direction, 7)
  expect bellows.room(direction) == 0
  expect work_for(edit bellows, direction, 5) == 0
  expect work_for(edit bellows, direction.reversed(), 4) == stroke_yield(4 * ticks_per_step)
}

test "the briefest turn lets the water fall back down the pipe" {
  var bellows = Bellows()
  _ = work_for(edit bellows, :push, 4)
  _ = bellows.work(:pull)
  expect work_for(edit bellows, :push, 3) == 0
}
