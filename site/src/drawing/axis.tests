import ../rules/helpers { northern }

test "an axis leaves a margin, but stays inside the spring" {
  expect around(northern(2025), [130, 70]) == Axis { season: northern(2025), first: 66, last: 134 }
  expect around(northern(2025), [100]).size() == 43
  expect around(northern(2025), [1, 183]).size() == 181
}

test "days are placed evenly, and ticks fall on their dates" {
  axis = Axis { season: northern(2025), first: 80, last: 129 }
  expect (axis.start(80), axis.middle(90), axis.start(130)) == (0.0, 21.0, 100.0)
  expect axis.ticks().map(it => (Int(it.day), it.label))
    == [(90, "1 Apr"), (104, "15 Apr"), (120, "1 May")]
}

test "a hill stops at its last day" {
  axis = Axis { season: northern(2025), first: 1, last: 9 }
  expect axis.hill([0.0, 0.1, 0.4, 0.2]) == "0,100 0.5,75 1.5,0 2.5,50 2.5,100"
}
