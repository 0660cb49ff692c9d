test "A is 440 Hz, and an octave doubles it" {
  expect hertz(69) == 440.0 and hertz(81) == 880.0
  expect hertz(62).to_fixed(2) == "293.66"
}

// The claims on `voicing` take each pattern as it's given, even one that's all rests.
test "the left hand begins each cell with a bass, and has a chord in it" (dance: Dance) {
  pattern = dance.oom_pah()
  expect dance.cell % pattern.size == 0 and pattern[0] == :bass and pattern.has(:chord)
}
