import ./bellows { Bellows }
import ./helpers { melody, strokes }
import ./tune { Tune }

test "it pulls on the free notes to make room for a long push" {
  expect best_plan(melody("AAAAAADDDDDDDDDDDD")) == strokes("^^^^^^vvvvvvvvvvvv")
}

test "a melody that needs too much air, or too quick a turn, has no plan" {
  expect best_plan(melody("AAAAAADDDDDDDDDDDDD")) is none
  expect best_plan(melody("DDGDD")) is none
}

fn stroke_lengths(plan: [Direction]) -> List<Int> {
  var lengths = List<Int>()
  for i, direction in plan {
    if i == 0 or plan[i - 1] != direction { lengths.push(0) }
    lengths[lengths.size - 1] += 1
  }

  lengths
}

// What a plan lifts, or none if it isn't allowed.
fn worth(steps: [Step], plan: [Direction]) -> Int? {
  _ = try Tune.checked(steps, plan)
  lengths = stroke_lengths(plan)
  if lengths.any(length => length < 2) { return none }
  lengths.sum(length => stroke_yield(length * 60))
}

fn best_of_all_plans(steps: [Step], edit plan: List<Direction>) -> Int? {
  if plan.size == steps.size { return worth(steps, plan) }
  var found = List<Int>()
  for direction in Direction.all {
    plan.push(direction)
    if best_of_all_plans(steps, edit plan) is some(drops) { found.push(drops) }
    _ = plan.pop()
  }

  found.max()
}

test "it lifts as much as the best of all plans, tried one by one" (picks: [u8; 10]) {
  steps = melody(picks.map(pick => ["A", "A", "A", "A", "D", "G"][pick % 6]).join(""))
  var scratch = List<Direction>()
  match best_of_all_plans(steps, edit scratch) {
    some(drops) => expect worth(steps, best_plan(steps) else []) == drops
    none => expect best_plan(steps) is none
  }
}

// The most that the flood rises while a plan is played, tick by tick.
fn rise_under(plan: [Direction], leak: Size) -> Int {
  var bellows = Bellows(), level = 0, highest = 0
  for direction in plan {
    for _ in 0..60 {
      level += leak - bellows.work(direction)
      highest = max(highest, level)
    }
  }

  highest
}

test "given a leak, it keeps the flood as low as any plan does" (picks: [u8; 10], leak: u8) {
  steps = melody(picks.map(pick => ["A", "A", "A", "A", "D", "G"][pick % 6]).join(""))
  var rises = List<Int>()
  for bits in 0..1024 {
    plan = List.filled_by(10, i => Direction.all[(bits >> i) & 1])
    if worth(steps, plan) is not none { rises.push(rise_under(plan, leak)) }
  }

  expect best_plan(steps, leak: leak).map(plan => rise_under(plan, leak)) == rises.min()
}
