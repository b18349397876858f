test "nobody's turn comes when nobody is ready" {
  var turns = Turns.new(each(0, 1, 64, 65))
  expect turns.next() is none
}

test "turns go round, across the words of the bitmap" {
  var turns = Turns.new(192)
  for index in [191, 0, 63, 64, 130] { turns.set_ready(index, true) }
  for expected in [0, 63, 64, 130, 191, 0] { expect turns.next() == expected }
  turns.set_ready(63, false)
  turns.set_ready(64, false)
  expect turns.next() == 130
}
