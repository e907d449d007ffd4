test "a word is accounted for once, however many tokens come from it" {
  var coverage = Coverage()
  coverage.start(3)
  coverage.cover(1)
  coverage.cover(1)
  expect coverage.balance == 2 and coverage.next_uncovered() == 2
  coverage.cover(0)
  expect coverage.balance == 1 and coverage.next_uncovered() == 2
  coverage.cover(2)
  expect coverage.balance == 0 and coverage.next_uncovered() is none
}

test "the window moves on through words that weren't recognized" {
  var coverage = Coverage()
  coverage.start(100)
  expect coverage.window() == (0, 24)
  for _ in 0..50 { coverage.stray() }
  expect coverage.window() == (26, 74) and coverage.next_uncovered() == 26
  for _ in 0..500 { coverage.stray() }
  expect coverage.window() == (76, 100)
}
