test "a window leaves out a tenth of the odds at each end" {
  odds = Odds([1.0, 2.0, 4.0, 5.0, 6.0, 3.0, 3.0, 1.0])
  expect odds.window() == Window { first: 1, middle: 4, last: 6 }
  expect odds.chance_before(2).is_near(0.12, 0.000001)
}

test "a certainty is a window of one" {
  expect Odds([0.0, 7.0, 0.0]).window() == Window { first: 1, middle: 1, last: 1 }
  expect Odds([3.0]).window() == Window { first: 0, middle: 0, last: 0 }
}
