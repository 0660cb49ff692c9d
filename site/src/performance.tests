import ./bellows { stroke_yield }
import ./tune_helpers { strokes, tune_of }

fn played(tune: Tune, arrows: Str, leak: Size = 0) -> Performance {
  var performance = Performance(tune, leak)
  for direction in strokes(arrows) {
    for _ in 0..ticks_per_step {
      if performance.ending() is none { performance.play(direction) }
    }
  }

  performance
}

test "each note gets one verdict, however long it is" {
  performance = played(tune_of("D--AGG-", "vvvv^^^"), "^vvvv^^")
  expect performance.verdicts == [:right, :right, :wrong, :right]
  expect performance.crowd.dancers == 7 and performance.ending() == :finished
}

test "a note that's right for exactly half its length costs a dancer, and one tick more saves it" {
  (right_ticks, verdict, dancers) = each((60, Verdict.wrong, 7), (61, Verdict.right, 8))
  var performance = Performance(tune_of("D-", "vv"), 0)
  for tick in 0..120 {
    performance.play(if tick < right_ticks { :push } else { :pull })
  }

  expect performance.verdicts == [verdict] and performance.crowd.dancers == dancers
}

test "a push that goes on too long falls silent while the flood rises" {
  performance = played(tune_of("AAAAAADDDD", "^^^^vvvvvv"), "vvvvvvvvvv", leak: 100)
  expect performance.verdicts[6..] == [:right, :silent, :silent, :silent]
  expect performance.silent_ticks == 180
  expect performance.pumped == 240 * 241 / 2
  expect performance.depth == 360_000 + 600 * 100 - 240 * 241 / 2
}

test "it ends early if the water reaches the reeds" {
  performance = played(tune_of("AAAA", "vv^^"), "v^v^", leak: 3000)
  expect performance.ending() == :flooded and performance.tick == 120
}

test "it ends early if the last dancer leaves" {
  performance = played(tune_of("DGDGDGDGDG", "v^v^v^v^v^"), "^v^v^v^v^v")
  expect performance.ending() == :deserted and performance.verdicts.size == 8
}

test "the strokes account for every tick and every drop" (moves: List<(Direction, u8)>) {
  var performance = Performance(tune_of("A-------".repeat(8), "vvvv^^^^".repeat(8)), 0)
  for (direction, ticks) in moves {
    for _ in 0..Int(ticks) * 3 {
      if performance.ending() is none { performance.play(direction) }
    }
  }

  var tick = 0, air = 420
  for stroke in performance.strokes {
    expect stroke.start == tick and stroke.air == air
    end = (if stroke.direction == :pull { air + stroke.ticks } else { air - stroke.ticks }).clamp(
      0,
      840,
    )
    expect stroke.drops == stroke_yield((end - air).abs())
    tick += stroke.ticks
    air = end
  }

  expect tick == performance.tick and air == performance.bellows.air
  expect performance.strokes.sum(stroke => stroke.drops) == performance.pumped
}
