// These draw diaries in which some springs were watched and some weren't, and compare the reports
// with the rules as README.md words them.
import time { Date }
import ./helpers { complete, date, forecast_of, northern }
import ./report { Question, Report, study }
import ./walk { Walk }

type Year = Int where 2019 <= it <= 2024
type Offset = Int where 0 <= it <= 45
type Length = Int where 1 <= it <= 300
type Record = sure | unsure | absent

// A walk within a few weeks of 29 February, so that walks are often near each other and a leap day.
data Outing { year: Year, offset: Offset, minutes: Length, is_complete: Bool, swift: Record }

fn Outing.walk(self) -> Walk {
  Walk {
    date: Date.from_day_number(date("{@year}-02-10").day_number() + @offset),
    minutes: @minutes,
    is_complete: @is_complete,
    accepted: if @swift == :sure { ["Swift"] } else { [] },
    unsure: if @swift == :unsure { ["Swift"] } else { [] },
  }
}

fn ask(walks: [Walk], today: Date) -> Report {
  study(walks, Question { bird: "Swift", today, hemisphere: :north })
}

fn first_date(walks: [Walk], year: Int) -> Date? {
  walks.filter(it => it.date.year == year and not it.accepted.is_empty()).map(it => it.date).min()
}

// The time on complete lists that missed the swift in the 21 days before the year's first.
fn minutes_watched(walks: [Walk], year: Int) -> Int {
  first = first_date(walks, year) else return 0
  misses = walks.filter(it => it.is_complete and it.accepted.is_empty() and it.unsure.is_empty())
  misses.filter(it => 1 <= time.days_between(it.date, first) <= 21).sum(it => Int(it.minutes))
}

test "a shift takes three watched springs, and is the same without the rest" (outings: [Outing]) {
  set_time_limit(120s)
  two_watched = [2017, 2018].flat_map(year => {
    [complete("{year}-03-01", 60), complete("{year}-03-05", 60, ["Swift"])]
  })

  walks = two_watched + outings.map(it => it.walk())
  watched = walks.filter(it => minutes_watched(walks, it.date.year) > 0)
  shift = ask(walks, date("2025-01-01")).shift
  expect (shift is none) == (Set.of(watched.map(it => Int(it.date.year))).size < 3)
  expect shift == ask(watched, date("2025-01-01")).shift
}

const years = List.filled_by(6, at => 2019 + at)

fn is_known_only_by_first_dates(walks: [Walk], report: Report) -> Bool {
  minutes = years.sum(year => minutes_watched(walks, year))
  walks.any(it => not it.accepted.is_empty()) and report.detection.chance_of_missing(minutes) > 0.1
}

test "a bird known only by first dates is due from a week before them to the last" (
  outings: [Outing],
  offset: Offset,
  is_leap_year: Bool,
) {
  set_time_limit(120s)
  season = northern(if is_leap_year { 2028 } else { 2027 })
  days = season.first_date().through(season.last_date())
  walks = outings.map(it => it.walk()) + days.map(day => complete("{day}", 1440))
  today = 35 + offset
  report = ask(walks, days[today])
  if not is_known_only_by_first_dates(walks, report) { return }

  // Each first date's place in this spring is the number of days that come before it.
  places = years.filter_map(year => first_date(walks, year)).map(first => {
    days.count(day => (day.month, day.day) < (first.month, first.day))
  })

  ahead = forecast_of(report)
  expect places.min() == ahead.window.first + 7 and places.max() == ahead.window.last
  if places.any(place => today <= place) { expect ahead.stage is :expected | :due }
}

test "only the unwatched springs of a bird known only by first dates lack a window" (
  outings: [Outing],
  last: Outing,
) {
  set_time_limit(120s)
  today = last.walk().date
  report = ask(outings.map(it => it.walk()), today)
  so_far = outings.map(it => it.walk()).filter(it => it.date <= today)
  for came in report.arrivals {
    is_unwatched = minutes_watched(so_far, came.spring.year) == 0
    expect (came.estimate is none)
      == (is_unwatched and is_known_only_by_first_dates(so_far, report))
    expect first_date(so_far, came.spring.year) == came.spring.date_on(came.first_seen)
  }
}
