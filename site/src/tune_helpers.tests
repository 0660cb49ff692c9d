// Helpers for the tests of the rules, which write out short tunes and open no page.
import ./chart { Direction, Pitch }
import ./tune { Step, Tune }

// Each letter is a step: D needs a push, G needs a pull, and A goes either way. A dash holds the
// note before it.
pub fn melody(letters: Str) -> List<Step> {
  var steps = List<Step>(), pitch = Pitch.a4
  for i, letter in letters.bytes {
    match letter {
      'D' => pitch = :d5
      'G' => pitch = :g4
      'A' => pitch = :a4
      else => {}
    }

    steps.push(Step { pitch, is_tied: letters.bytes.get(i + 1) == '-' })
  }

  steps
}

// A push is written "v", and a pull "^".
pub fn strokes(arrows: Str) -> List<Direction> {
  arrows.bytes.map(arrow => if arrow == 'v' { Direction.push } else { Direction.pull })
}

pub fn tune_of(letters: Str, arrows: Str) -> Tune {
  Tune.checked(melody(letters), strokes(arrows)) else panic("that route doesn't play that melody")
}
