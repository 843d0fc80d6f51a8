// How likely each of a row of choices is, such as each day on which a bird may have arrived.

// A stretch of positions in a row, such as the days of a spring. It may come from odds, or from a
// bird's first dates, and either end may since have been moved.
pub data Window { first: Size, middle: Size, last: Size } where first <= middle <= last

// Any part of the window that's before `start` moves up to it.
pub fn Window.no_sooner_than(self, start: Size) -> Window {
  Window { first: max(@first, start), middle: max(@middle, start), last: max(@last, start) }
}

pub type Odds { pub readonly chances: List<F64> }
  claim @chances.size > 0

// Scales the weights so that they add up to 1.
pub fn Odds.new(weights: [F64]) -> Odds {
  require weights.size > 0
  claim result.chances.size == weights.size

  total = weights.sum()
  Odds { chances: weights.map(weight => weight / total) }
}

// The middle four fifths of the odds.
pub fn Odds.window(self) -> Window {
  claim result.last < @chances.size

  first = @position_reaching(0.1)
  middle = max(first, @position_reaching(0.5))
  Window { first, middle, last: max(middle, @position_reaching(0.9)) }
}

// The first position by which the chances add up to `share`.
fn Odds.position_reaching(self, share: F64) -> Size {
  claim result < @chances.size

  var total = 0.0
  for position, chance in @chances {
    total += chance
    if total >= share { return position }
  }

  @chances.size - 1
}

pub fn Odds.chance_before(self, position: Size) -> F64 {
  require position <= @chances.size

  @chances[..position].sum()
}
