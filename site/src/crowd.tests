test "a note has to be right for more than half of its length" {
  expect Hearing { right: 31, wrong: 29 }.verdict() == :right
  expect Hearing { right: 30, wrong: 30 }.verdict() == :wrong
  expect Hearing { right: 25, wrong: 15, silent: 20 }.verdict() == :silent
}

test "a slip costs a dancer, and six right notes in a row win one back" {
  var crowd = Crowd()
  for _ in 0..13 { crowd.hear(:right) }
  expect crowd.dancers == 8
  crowd.hear(:wrong)
  crowd.hear(:silent)
  for _ in 0..5 { crowd.hear(:right) }
  expect crowd.dancers == 6
  crowd.hear(:right)
  expect crowd.dancers == 7
}
