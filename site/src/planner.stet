// Searches for the strokes that play a melody and lift the most water. This only proposes a plan,
// and Tune.checked decides whether it's playable.
import ./bellows { capacity_steps, starting_air, stroke_yield, ticks_per_step }
import ./chart { Direction, needed_direction }
import ./tune { Step }

// A person can't be asked to turn the bellows faster than this.
pub const shortest_stroke = 2

// A moment between two strokes. Air is counted in steps here.
data Turn { step: Int, air: Int, direction: Direction }

// The best way to go on from a turn: the next stroke's length, and all that's lifted from there.
data Choice { length: Int, drops: Int }

type Choices { by_turn: List<Choice?> }

fn Turn.index(self) -> Int { (@step * capacity_steps + @air) * 2 + Int(@direction) }

fn Turn.after(self, length: Int) -> Turn {
  air = if @direction == :pull { @air + length } else { @air - length }
  Turn { step: @step + length, air, direction: @direction.reversed() }
}

// Returns none if every way to play the melody runs out of air or turns too fast.
pub fn best_plan(steps: [Step]) -> List<Direction>? {
  choices = weigh_turns(steps.map(step => needed_direction(step.pitch)))
  var turn = try Direction.all
    .map(direction => Turn { step: 0, air: starting_air / ticks_per_step, direction })
    .max_by(opening => choices.at(opening)?.drops else -1)

  var plan = List<Direction>()
  while turn.step < steps.size {
    choice = try choices.at(turn)
    plan.grow_by(choice.length, turn.direction)
    turn = turn.after(choice.length)
  }

  plan
}

fn Choices.at(self, turn: Turn) -> Choice? { @by_turn[turn.index()] }

// Works back from the end, so that each turn can look up the ones that might follow it.
fn weigh_turns(needs: [Direction?]) -> Choices {
  var choices = Choices { by_turn: List.filled((needs.size + 1) * capacity_steps * 2, none) }
  for step in reverse 0..=needs.size {
    for air in 1..capacity_steps {
      for direction in Direction.all {
        turn = Turn { step, air, direction }
        best = choices.best_stroke(turn, needs)
        choices.by_turn[turn.index()] = best
      }
    }
  }

  choices
}

fn Choices.best_stroke(self, turn: Turn, needs: [Direction?]) -> Choice? {
  if turn.step == needs.size { return Choice { length: 0, drops: 0 } }
  var best: Choice? = none
  for length in 1..=needs.size - turn.step {
    next = turn.after(length)
    if needs[next.step - 1] == next.direction or not (0 < next.air < capacity_steps) { break }
    if length < shortest_stroke { continue }
    rest = @at(next) else continue
    drops = stroke_yield(length * ticks_per_step) + rest.drops
    if drops > (best?.drops else -1) { best = Choice { length, drops } }
  }

  best
}
