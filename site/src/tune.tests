import ./tune_helpers { melody, strokes, tune_of }

fn is_accepted(letters: Str, arrows: Str) -> Bool {
  Tune.checked(melody(letters), strokes(arrows)) is not none
}

test "a route has to offer every note" {
  expect is_accepted("DAAG", "vv^^")
  expect not is_accepted("DAAG", "vvvv")
  expect not is_accepted("DAAG", "vv^")
}

test "a route may not so much as touch a limit" {
  expect is_accepted("DDDDDD", "vvvvvv") and is_accepted("GGGGGG", "^^^^^^")
  expect not is_accepted("DDDDDDD", "vvvvvvv") and not is_accepted("GGGGGGG", "^^^^^^^")
}

test "tied steps make one note" {
  expect tune_of("D--AAG-", "vvvv^^^").notes() == [
    Note { pitch: :d5, start: 0, length: 3 },
    Note { pitch: :a4, start: 3, length: 1 },
    Note { pitch: :a4, start: 4, length: 1 },
    Note { pitch: :g4, start: 5, length: 2 },
  ]
}
