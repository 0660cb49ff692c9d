import ./player_helpers { play_through }

test "the stars for notes and for water are earned apart" {
  gig = Gig(:waltz, 2)

  // A twitch now and then is too short to spoil a note, but it breaks a stroke in two.
  twitchy = play_through(gig, it => {
    if it.tick % 1500 == 0 { it.route_direction().reversed() } else { it.route_direction() }
  })

  expect earned(gig, twitchy) == [:finish, :melody]

  // The route played a step late lifts as much, but it spoils too many notes.
  route = gig.old_hand.tune.route
  expect earned(gig, play_through(gig, it => route[max(0, it.step() - 1)])) == [:finish, :water]
}

// Follows the route, but goes the other way at these ticks.
fn with_twitches(gig: Gig, ticks: [Int]) -> Performance {
  play_through(gig, it => {
    if ticks.has(it.tick) { it.route_direction().reversed() } else { it.route_direction() }
  })
}

test "90% of 526 pints is rounded down, so 473 earn the star for water and 472 don't" {
  gig = Gig(:waltz, 3)
  expect pints(gig.old_hand.pumped) == 526

  enough = with_twitches(gig, [900, 1500])
  expect pints(enough.pumped) == 473 and earned(gig, enough) == Star.all

  too_little = with_twitches(gig, [900, 1400])
  expect pints(too_little.pumped) == 472 and earned(gig, too_little) == [:finish, :melody]
}

test "the stars for twice through go by both times" {
  gig = Gig(:waltz, 5).twice_through() else panic("that tune can't be played twice")
  expect (gig.notes.size, pints(gig.old_hand.pumped)) == (196, 1154)
  expect (notes_needed(gig), pints_needed(gig)) == (187, 1038)
}
