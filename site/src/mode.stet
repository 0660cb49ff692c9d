// The keys that this accordion can play in. Each has a home chord in one direction of the bellows,
// and an away chord in the other, so a tune's harmony and its strokes are nearly the same thing.
import ./chart { BassKey, Direction, Pitch }

pub table Mode | title: Str     | tonic: Pitch | home: Direction | bass_key: BassKey {
  d_major      | "D major"      | :d5          | :push           | :first
  a_mixolydian | "A mixolydian" | :a4          | :pull           | :first
  e_dorian     | "E dorian"     | :e5          | :pull           | :second
  b_minor      | "B minor"      | :b4          | :push           | :third
}

test "a mode's home chord is built on its tonic" (mode: Mode) {
  expect mode.bass_key.chord(mode.home).root % 12 == mode.tonic.midi % 12
}
