// However long a long gap between a bird's springs is, its windows and usual dates are the same.
import ./helpers { complete }
import ./odds { Window }
import ./report { Question, study }
import ./spring { Day, Hemisphere, Spring }
import ./walk { Walk }

type Gap = Int where 1 <= it <= 3
type Extra = Int where 0 <= it <= 7

// A spring with a sighting, and the years from it to the next.
data Seen { first: Day, was_watched: Bool, gap: Gap, extra: Extra }

// `this_year` is the first sighting in the spring that's shown.
data Drawn {
  oldest: Seen,
  later: (Seen?, Seen?, Seen?),
  this_year: Day?,
  usual_day: Day?,
  hemisphere: Hemisphere,
}

fn walks_in(season: Spring, first: Day, was_watched: Bool) -> List<Walk> {
  day = min(first, season.last_day())
  sighting = complete("{season.date_on(day)}", 60, ["Swift"])
  if not was_watched or day == 0 { return [sighting] }
  [complete("{season.date_on(day - 1)}", 480), sighting]
}

// Each spring's window, and then any usual dates. Every gap of three years is made longer by
// `step` times its extra.
fn Drawn.dates(self, step: Int) -> List<Window?> {
  var season = Spring { year: 1901, hemisphere: @hemisphere }, walks = List<Walk>()
  for seen in [@oldest] + [@later.0, @later.1, @later.2].filter_map(it => it) {
    walks += walks_in(season, seen.first, seen.was_watched)
    season.year += if seen.gap == 3 { 3 + step * seen.extra } else { seen.gap }
  }

  if @this_year is some(first) { walks += walks_in(season, first, false) }
  question = Question {
    bird: "Swift",
    today: season.last_date(),
    hemisphere: @hemisphere,
    usual_date: @usual_day.map(day => Spring { ..season, year: 2001 }.date_on(day)),
  }

  report = study(walks, question)
  usual: Window? = if report.outlook is :awaited(ahead) { ahead.window } else { none }
  report.arrivals.map(it => it.estimate?.window) + [usual]
}

test "beyond three years, a gap's length never moves a bird's windows or usual dates" (
  drawn: Drawn,
) {
  set_time_limit(2m)

  // Only a northern spring has leap days, and steps of four years leave those where they were.
  expect drawn.dates(if drawn.hemisphere == :north { 4 } else { 1 }) == drawn.dates(0)
}
