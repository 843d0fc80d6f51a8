// A stretch of a spring's days, laid across a chart. Places on it are percentages of its width.
import ../rules/odds { Window }
import ../rules/spring { Day, Spring }
import ../words

pub data Axis { season: Spring, first: Day, last: Day }
pub data Bar { start: F64, width: F64 }
pub data Tick { key day: Day, label: Text }

const margin = 4
const least_days = 42

// An axis with room for all these days, which is never so short that a day looks like a week.
pub fn around(season: Spring, days: [Int]) -> Axis {
  (low, high) = (days.min() else 60, days.max() else 140)
  room = max(margin, (least_days - (high - low)) / 2)
  Axis { season, first: max(low - room, 0), last: min(high + room, season.last_day()) }
}

pub fn Axis.size(self) -> Int { @last - @first + 1 }

pub fn Axis.has(self, day: Int) -> Bool { @first <= day <= @last }

// Where a day begins. It ends where the next begins.
pub fn Axis.start(self, day: Int) -> F64 { F64(day - @first) * 100.0 / F64(@size()) }

pub fn Axis.middle(self, day: Int) -> F64 { (@start(day) + @start(day + 1)) / 2.0 }

// A window's bar stops in the middle of its last day, so that it never pokes out past the dot for a
// first sighting.
pub fn Axis.bar(self, window: Window) -> Bar {
  claim if @first <= @last {
    every seen: Day {
      if window.last <= seen { result.start + result.width <= @middle(seen) + 1e-6 }
    }
  }

  Bar { start: @start(window.first), width: @middle(window.last) - @start(window.first) }
}

// The first of each month, and on a short axis the 15th too. Those at the very ends are left out,
// since their labels would be cut off.
pub fn Axis.ticks(self) -> List<Tick> {
  var ticks = List<Tick>()
  for day in @first..=@last {
    date = @season.date_on(day)
    is_marked = date.day == 1 or (date.day == 15 and @size() <= 75)
    if is_marked and 3.0 < @middle(day) < 97.0 {
      ticks.push(Tick { day, label: words.short_date(date) })
    }
  }

  ticks
}

// The outline of a hill that has a chance for each day, as the points of a polygon. It's measured
// in days across, and its peak is 100 high.
pub fn Axis.hill(self, chances: [F64]) -> Text {
  peak = chances.max() else return ""
  last = min(@last, chances.size - 1)
  var points = "0,100"
  for day in @first..=last {
    points.add(" {day - @first}.5,{(100.0 * (1.0 - chances[day] / peak)).to_fixed(0)}")
  }

  "{points} {max(last - @first, 0)}.5,100"
}
