// Searches for the strokes that play a melody and lift the most water. This only proposes a route,
// and Tune.checked decides whether it's playable.
import ./bellows { capacity_steps, priming_ticks, starting_air, stroke_yield, ticks_per_step }
import ./chart { Direction, needed_direction }
import ./tune { Step }

// A person can't be asked to turn the bellows faster than this.
pub const shortest_stroke = 2

// A moment between two strokes. Air is counted in steps here.
data Turn { step: Int, air: Int, direction: Direction }

// The best way to go on from a turn: the next stroke's length, all that's lifted from there, and
// the most that the flood ever rises above where it is at the turn.
data Choice { length: Int, drops: Int, rise: Int }

type Choices { leak: Size, by_turn: List<Choice?> }

// With no leak nothing rises, so only the water counts.
fn Choice.merit(self) -> (Int, Int) { (-@rise, @drops) }

fn Turn.index(self) -> Int { (@step * capacity_steps + @air) * 2 + Int(@direction) }

fn Turn.after(self, length: Int) -> Turn {
  air = if @direction == :pull { @air + length } else { @air - length }
  Turn { step: @step + length, air, direction: @direction.reversed() }
}

// Returns none if every way to play the melody runs out of air or turns too fast. Given a leak, it
// puts keeping the flood low before lifting the most.
pub fn best_route(steps: [Step], leak: Size = 0) -> List<Direction>? {
  choices = weigh_turns(steps.map(step => needed_direction(step.pitch)), leak)
  var turn = try Direction.all
    .map(direction => Turn { step: 0, air: starting_air / ticks_per_step, direction })
    .max_by(opening => choices.at(opening)?.merit() else (Int.min_value(), 0))

  var route = List<Direction>()
  while turn.step < steps.size {
    choice = try choices.at(turn)
    route.grow_by(choice.length, turn.direction)
    turn = turn.after(choice.length)
  }

  route
}

fn Choices.at(self, turn: Turn) -> Choice? { @by_turn[turn.index()] }

// Works back from the end, so that each turn can look up the ones that might follow it.
fn weigh_turns(needs: [Direction?], leak: Size) -> Choices {
  var choices = Choices { leak, by_turn: List.filled((needs.size + 1) * capacity_steps * 2, none) }
  for step in reverse 0..=needs.size {
    for air in 1..capacity_steps {
      for direction in Direction.all {
        turn = Turn { step, air, direction }
        best = choices.best_stroke(turn, needs)
        choices.by_turn[turn.index()] = best
      }
    }
  }

  choices
}

fn Choices.best_stroke(self, turn: Turn, needs: [Direction?]) -> Choice? {
  if turn.step == needs.size { return Choice { length: 0, drops: 0, rise: 0 } }
  var best: Choice? = none
  for length in 1..=needs.size - turn.step {
    next = turn.after(length)
    if needs[next.step - 1] == next.direction or not (0 < next.air < capacity_steps) { break }
    if length < shortest_stroke { continue }
    rest = @at(next) else continue
    choice = @stroke_before(rest, length)
    if best is some(other) and other.merit() >= choice.merit() { continue }
    best = choice
  }

  best
}

fn Choices.stroke_before(self, rest: Choice, length: Int) -> Choice {
  ticks = length * ticks_per_step
  lifted = stroke_yield(ticks)

  // The flood rises until the stroke's flow has grown to match the leak.
  crest = min(ticks, priming_ticks + @leak)
  rise = max(crest * @leak - stroke_yield(crest), ticks * @leak - lifted + rest.rise)
  Choice { length, drops: lifted + rest.drops, rise }
}
