fn letters_needing(direction: Direction?) -> List<Text> {
  Pitch.all[1..8].filter(pitch => needed_direction(pitch) == direction).map(it => "{it.letter}")
}

test "D and F♯ need a push, G and C♯ need a pull, and the rest go either way" {
  expect letters_needing(Direction.push) == ["D", "F♯"]
  expect letters_needing(Direction.pull) == ["G", "C♯"]
  expect letters_needing(none) == ["E", "A", "B"]
}

test "a note needs the same direction in every octave" (low: Pitch, high: Pitch) {
  if low.letter == high.letter { expect needed_direction(low) == needed_direction(high) }
}

test "a pitch's number agrees with its letter" (pitch: Pitch) {
  letters = ["C", "C♯", "D", "D♯", "E", "F", "F♯", "G", "G♯", "A", "A♯", "B"]
  expect letters[pitch.midi % 12] == pitch.letter
}

test "the fingers change keys to keep a note that goes either way" {
  expect finger(:a4, :push) == :outer3
  expect finger(:a4, :pull) == :inner2
}

test "the wrong direction sounds the other reed of the same key" {
  expect finger(:d5, :pull).pitch(:pull) == :c_sharp5
  expect finger(:g4, :push).pitch(:push) == :f_sharp4
}

test "a chord is made of notes that its direction offers" (key: BassKey, direction: Direction) {
  chord = key.chord(direction)
  tones = Pitch.all[1..8].filter(pitch => chord.has(pitch))
  expect tones.size == 3 and tones.all(pitch => offers(direction, pitch))
  expect chord.root - chord.bass == 12
}
