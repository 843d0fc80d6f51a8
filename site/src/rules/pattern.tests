// The clue from a spring in which the bird can only have come between two days.
fn between(year: Int, first: Int, last: Int) -> Clue {
  Clue { year, fits: List.filled_by(last + 1, day => if day >= first { 1.0 } else { 0.0 }) }
}

fn on_days(days: [Int]) -> List<Clue> {
  List.filled_by(days.size, at => between(2010 + at, days[at], days[at]))
}

fn shift_of(clues: [Clue]) -> Shift { learn(clues, none).shift() else panic("too few springs") }

test "a steady advance is found, and carried on to next spring" {
  clues = on_days([120, 119, 118, 117, 116, 115, 114, 113, 112, 111, 110])
  shift = shift_of(clues)

  // The prior pulls a slope a few percent toward level.
  expect shift.direction == :earlier and -1.0 <= shift.line.slope <= -0.94
  expect shift.least < -1.0 < shift.most
  expect shift.line.day_in(2010).is_near(120.0, 0.5)
  expect Odds(learn(clues, none).expectation(2021, none)).window().middle == 109
}

test "across a long gap, the shift's line is still in real years" {
  shift = shift_of([1990, 1995, 2000, 2020, 2030].map(it => between(it, 2110 - it, 2110 - it)))
  expect shift.line.year == 2007.0 and shift.line.slope.is_near(-1.0, 0.05)
  expect shift.line.day_in(1990).is_near(120.0, 0.5)
}

test "a retreat is called later, and noise is called nothing" {
  expect shift_of(on_days([90, 93, 94, 96, 99, 100, 103])).direction == :later
  expect shift_of(on_days([100, 104, 97, 103, 98, 102, 99])).direction == :unclear
}

test "two springs make no shift" { expect learn(on_days([120, 100]), none).shift() is none }

test "first sightings that get earlier only because she went out sooner make no shift" {
  lasts = [130, 126, 120, 112, 106, 101]
  expect shift_of(List.filled_by(6, at => between(2010 + at, 95, lasts[at]))).direction == :unclear
}

test "one bird in January doesn't move the usual date" {
  window =
    Odds(learn(on_days([100, 101, 99, 10, 100, 101, 99]), none).expectation(2017, none)).window()
  expect 98 <= window.middle <= 101 and window.first >= 90
}

test "a date that she gives stands in for past springs" {
  window = Odds(learn([], 80).expectation(2030, 80)).window()
  expect window.middle == 80 and 65 <= window.first <= 72 and window.last == 160 - window.first
}

test "a spring's own clue is left out of what's expected of it" {
  others = [between(2010, 100, 100), between(2012, 100, 100)]
  with_own = Odds(learn(others + [between(2011, 106, 106)], none).expectation(2011, none))
  without = Odds(learn(others, none).expectation(2011, none))
  for day in 0..most_days {
    expect with_own.chances[day].is_near(without.chances[day], 0.001)
  }
}

test "moving a usual day by one gives the odds that learning with it would" {
  clues = on_days([100, 104, 97][..each(0, 1, 3)])
  moved = Odds(learn(clues, 110).expectation(2016, 111))
  learned = Odds(learn(clues, 111).expectation(2016, 111))
  for day in 0..most_days {
    expect moved.chances[day].is_near(learned.chances[day], 0.00001)
  }
}
