test "A is 440 Hz, and an octave doubles it" {
  expect hertz(69) == 440.0 and hertz(81) == 880.0
  expect hertz(62).to_fixed(2) == "293.66"
}
