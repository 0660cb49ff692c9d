fn composed(dance: Dance, mode: Mode, seed: Int) -> Tune {
  var rng = random.new(seed)
  compose(dance, mode, edit rng)
}

// So no note crosses a bar line, and a passage has only whole notes, whatever the tune.
test "every rhythm fills its dance's cell, and the cells fill a bar" {
  dance = each(Dance.all)
  expect dance.bar % dance.cell == 0
  for rhythm in dance.rhythms() + [long_note(dance.cell)] {
    expect rhythm.bytes.sum(digit => Int(digit - '0')) == dance.cell
  }
}

test "a tune has whole parts, and ends on a long tonic" (dance: Dance, mode: Mode, seed: u16) {
  tune = composed(dance, mode, seed)
  expect tune.steps.size == dance.form().size * 16 * dance.cell
  last = tune.notes().last() else panic("a tune has notes")
  expect last.pitch.letter == mode.tonic.letter and last.length == dance.cell
  for direction in [some(Direction.push), some(Direction.pull), none] {
    expect tune.steps.any(step => needed_direction(step.pitch) == direction)
  }
}

test "a held note keeps one pitch" (dance: Dance, mode: Mode, seed: u16) {
  steps = composed(dance, mode, seed).steps
  expect steps.any(step => step.is_tied)
  for i, step in steps {
    if step.is_tied { expect steps.get(i + 1)?.pitch == step.pitch }
  }
}

test "a seed always gives the same tune, and another seed gives another" {
  expect composed(:jig, :e_dorian, 1).steps == composed(:jig, :e_dorian, 1).steps
  expect composed(:jig, :e_dorian, 1).steps != composed(:jig, :e_dorian, 2).steps
}

// If one draft in twenty will do, then 2,000 all fail about once in 10^44 times.
test "drafts are playable often enough that the composer won't run out" {
  dance = each(Dance.all)
  mode = each(Mode.all)
  var composer = Composer { dance, mode, rng: random.new(7), last: mode.tonic }
  var playable = 0
  for _ in 0..100 {
    if planner.best_route(composer.melody()) is not none { playable += 1 }
  }

  expect playable >= 5
}
