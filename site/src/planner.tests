import ./bellows { Bellows }
import ./tune_helpers { melody, strokes }
import ./tune { Tune }

test "it pulls on the free notes to make room for a long push" {
  expect best_route(melody("AAAAAADDDDDDDDDDDD")) == strokes("^^^^^^vvvvvvvvvvvv")
}

test "a melody that needs too much air, or too quick a turn, has no route" {
  expect best_route(melody("AAAAAADDDDDDDDDDDDD")) is none
  expect best_route(melody("DDGDD")) is none
}

fn stroke_lengths(route: [Direction]) -> List<Int> {
  var lengths = List<Int>()
  for i, direction in route {
    if i == 0 or route[i - 1] != direction { lengths.push(0) }
    lengths[lengths.size - 1] += 1
  }

  lengths
}

// What a route lifts, or none if it isn't allowed.
fn worth(steps: [Step], route: [Direction]) -> Int? {
  _ = try Tune.checked(steps, route)
  lengths = stroke_lengths(route)
  if lengths.any(length => length < 2) { return none }
  lengths.sum(length => stroke_yield(length * 60))
}

fn best_of_all_routes(steps: [Step], edit route: List<Direction>) -> Int? {
  if route.size == steps.size { return worth(steps, route) }
  var found = List<Int>()
  for direction in Direction.all {
    route.push(direction)
    if best_of_all_routes(steps, edit route) is some(drops) { found.push(drops) }
    _ = route.pop()
  }

  found.max()
}

test "it lifts as much as the best of all routes, tried one by one" (picks: [u8; 10]) {
  steps = melody(picks.map(pick => ["A", "A", "A", "A", "D", "G"][pick % 6]).join(""))
  var scratch = List<Direction>()
  match best_of_all_routes(steps, edit scratch) {
    some(drops) => expect worth(steps, best_route(steps) else []) == drops
    none => expect best_route(steps) is none
  }
}

// The most that the flood rises while a route is played, tick by tick.
fn rise_under(route: [Direction], leak: Size) -> Int {
  var bellows = Bellows(), level = 0, highest = 0
  for direction in route {
    for _ in 0..60 {
      level += leak - bellows.work(direction)
      highest = max(highest, level)
    }
  }

  highest
}

test "given a leak, it keeps the flood as low as any route does" (picks: [u8; 10], leak: u8) {
  steps = melody(picks.map(pick => ["A", "A", "A", "A", "D", "G"][pick % 6]).join(""))
  var rises = List<Int>()
  for bits in 0..1024 {
    route = List.filled_by(10, i => Direction.all[(bits >> i) & 1])
    if worth(steps, route) is not none { rises.push(rise_under(route, leak)) }
  }

  expect best_route(steps, leak: leak).map(route => rise_under(route, leak)) == rises.min()
}
