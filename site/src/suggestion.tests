fn bars(first: Int, last: Int) -> Bars { Bars { first, last } }

test "the four bars with the most spoiled notes win, and the earliest on a tie" {
  expect worst_bars([0, 3, 0, 0, 0, 1, 1, 1, 1, 0], 10) == bars(6, 9)
  expect worst_bars([0, 0, 0, 0, 0, 2, 0, 0, 0, 0, 2, 0], 12) == bars(3, 6)
  expect worst_bars([1, 0, 0, 0, 0, 0], 6) == bars(1, 4)
  expect worst_bars([0, 0, 0, 0, 0, 1], 6) == bars(3, 6)
}

test "with none spoiled, they end with the last bar played, or with bar 4" {
  expect worst_bars([0; 8], 7) == bars(4, 7)
  expect worst_bars([0; 8], 3) == bars(1, 4)
}

test "letting go after ten good bars suggests 10 to 13, and a flawless dance 29 to 32" {
  gig = Gig(:waltz, 2)
  var performance = gig.begin()
  performance.follow_route(until: 10 * 360)
  while performance.ending() is none { performance.play(:pull) }
  expect performance.ending() == :deserted
  expect after(gig, performance) == bars(10, 13)
  expect after(gig, gig.old_hand) == bars(29, 32)
}

test "a bar counts as played from its first tick" {
  (ticks, last) = each((11 * 360, 11), (11 * 360 + 1, 12))
  gig = Gig(:waltz, 2)
  var performance = gig.begin()
  performance.follow_route(until: ticks)
  expect after(gig, performance) == bars(last - 3, last)
}

test "a wrong note counts in its own bar" {
  // Step 42 starts bar 8 with an F♯, and step 57 is the C♯ in the middle of bar 10.
  (step, steps, bar) = each((42, 4, 8), (57, 1, 10))
  gig = Gig(:waltz, 2)
  var performance = gig.begin()
  performance.follow_route(until: step * 60)
  for _ in 0..steps * 60 { performance.play(performance.route_direction().reversed()) }
  performance.follow_route(until: (bar + 1) * 360)
  expect performance.verdicts.count(verdict => verdict != :right) == 1
  expect after(gig, performance) == bars(bar - 3, bar)
}
