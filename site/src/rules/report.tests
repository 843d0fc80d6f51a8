import ./helpers { DrawnWalk, DrawnWalk, complete, date, forecast_of, incomplete, northern }
import ./forecast { Stage }

fn ask(walks: [Walk], today: Str, usual_day: Day? = none) -> Report {
  usual_date = usual_day.map(day => northern(date(today).year).date_on(day))
  study(walks, Question { bird: "Swift", today: date(today), hemisphere: :north, usual_date })
}

// An hour's complete list on each day. The swift is on one in every `period`, or on none if it's 0.
fn daily(first: Str, last: Str, period: Int = 0) -> List<Walk> {
  days = date(first).through(date(last))
  List.filled_by(days.size, at => {
    complete("{days[at]}", 60, if period > 0 and at % period == 0 { ["Swift"] } else { [] })
  })
}

// Three springs of daily walks, with the first sighting on 1 May.
fn history(period: Int) -> List<Walk> {
  [2021, 2022, 2023].flat_map(year => {
    daily("{year}-04-01", "{year}-04-30") + daily("{year}-05-01", "{year}-06-12", period)
  })
}

fn latest_dates(report: Report) -> (Text, Text) {
  last = report.arrivals.last() else panic("it was never seen")
  window = last.estimate?.window else panic("it has no window")
  ("{last.spring.date_on(window.first)}", "{last.spring.date_on(window.last)}")
}

fn chance_here(report: Report) -> F64 {
  :learned(_, some(chance)) = forecast_of(report).basis else panic("it has only first dates")
  chance
}

fn stage(walks: [Walk], today: Str) -> Stage { forecast_of(ask(walks, today)).stage }

test "an easy bird that she looked for daily came on the day that she saw it" {
  expect latest_dates(ask(history(1), "2023-07-01")) == ("2023-05-01", "2023-05-01")
}

test "a shy bird may have been there for days" {
  (first, last) = latest_dates(ask(history(6), "2023-07-01"))
  expect "2023-04-18" <= first <= "2023-04-27" and last <= "2023-05-01"
}

test "a window covers the days that she stayed home, and not those that she searched" {
  walks = daily("2023-03-01", "2023-04-10") + daily("2023-04-21", "2023-06-01", 1)

  // Each of the eleven days from 11 to 21 April is about as likely, so one goes from each end.
  expect latest_dates(ask(walks, "2023-07-01")) == ("2023-04-12", "2023-04-20")
}

test "after a long absence, the other springs say when it probably came" {
  walks = history(1) + [complete("2025-06-01", 60, ["Swift"])]
  (first, last) = latest_dates(ask(walks, "2025-07-01"))
  expect "2025-04-22" <= first < "2025-05-01" < last <= "2025-05-12"
}

test "a sighting on the first or last day of spring has a window, given a usual date" {
  expect latest_dates(ask([incomplete("2024-01-01", 1, ["Swift"])], "2024-01-01", usual_day: 104))
    == ("2024-01-01", "2024-01-01")
  expect latest_dates(ask([incomplete("2024-06-30", 1, ["Swift"])], "2024-06-30", usual_day: 104)).1
    < "2024-06-30"
}

test "a bird is expected, then due, and then unsettled for as long as she stays home" {
  expect stage(history(1), "2024-04-10") == :expected
  expect stage(history(1), "2024-04-30") == :due
  expect stage(history(1), "2024-06-30") == :unsettled
}

test "one walk makes an easy bird overdue, and a shy one takes many" {
  one = [complete("2024-05-20", 60)]
  expect stage(history(1) + one, "2024-05-31") == :overdue
  expect stage(history(6) + one, "2024-05-31") == :unsettled
  expect stage(history(6) + daily("2024-05-12", "2024-05-31"), "2024-05-31") == :overdue
}

test "incomplete lists, doubtful records and early walks make nothing overdue" {
  walk = each(
    incomplete("2024-05-20", 1440),
    Walk { ..complete("2024-05-20", 1440), unsure: ["Swift"] },
    complete("2024-04-20", 1440),
    complete("2024-06-01", 1440),
  )

  expect stage(history(1) + [walk], "2024-05-31") == :unsettled
}

test "searching in vain makes it less likely to be here" {
  at_home = chance_here(ask(history(1), "2024-04-30"))
  searching = chance_here(ask(history(1) + daily("2024-04-01", "2024-04-30"), "2024-04-30"))
  expect at_home.is_near(0.5, 0.05) and searching < 0.02
}

test "a bird with no past has no forecast, unless she gives a date" {
  expect ask([], "2024-04-10").outlook is :unknown
  expect forecast_of(ask([], "2024-04-10", usual_day: 100)).stage == :due
  expect ask(history(1), "2024-07-01").outlook is :not_found
}

test "walks after the date asked about are left out" {
  expect ask(history(1), "2023-04-30").arrivals.map(it => Int(it.spring.year)) == [2021, 2022]
}

test "first dates give way to a date of hers, or to enough misses over all the springs" {
  firsts: List<Walk> = [
    incomplete("2022-05-01", 60, ["Swift"]),
    incomplete("2023-05-01", 60, ["Swift"]),
  ]
  expect forecast_of(ask(firsts, "2024-04-01", usual_day: 120)).basis is :learned(_, _)

  // A bird that she knows nothing about takes 435 minutes.
  walks = firsts + [complete("2022-04-20", 215), complete("2023-04-20", 215)]
  expect forecast_of(ask(walks, "2024-04-01")).basis is :first_dates
  expect forecast_of(ask(walks + [complete("2023-04-21", 5)], "2024-04-01")).basis is :learned(_, _)
}

test "usual dates from first dates go by day and month, and stay within the spring" {
  (seen, hemisphere, first, last) = each(
    ("2024-05-08", Hemisphere.north, "2025-05-01", "2025-05-08"),
    ("2023-03-03", :north, "2024-02-25", "2024-03-03"),
    ("2024-02-29", :north, "2025-02-22", "2025-03-01"),
    ("2024-01-03", :north, "2025-01-01", "2025-01-03"),
    ("2024-06-30", :north, "2025-06-23", "2025-06-30"),
    ("2024-07-02", :south, "2025-07-01", "2025-07-02"),
    ("2024-12-31", :south, "2025-12-24", "2025-12-31"),
  )

  question = Question { bird: "Swift", today: date(last), hemisphere }
  ahead = forecast_of(study([incomplete(seen, 60, ["Swift"]), complete(last, 1440)], question))
  season = spring.latest(question.today, hemisphere)
  expect season.date_on(ahead.window.first) == date(first)
  expect season.date_on(ahead.window.last) == date(last) and ahead.stage == :due
}

test "learned dates run on to the earliest date, by day and month, north and south" {
  set_time_limit(2m)
  (seen, hemisphere, last) = each(
    ("2024-05-08", Hemisphere.north, "2025-05-08"),
    ("2023-05-08", :north, "2024-05-08"),
    ("2024-02-29", :north, "2025-03-01"),
    ("2024-06-30", :north, "2025-06-30"),
    ("2024-11-08", :south, "2025-11-08"),
    ("2024-12-31", :south, "2025-12-31"),
  )

  // Five first dates, four years apart, and one long miss on the day before the oldest.
  firsts = List.filled_by(5, at => Date { ..date(seen), year: date(seen).year - 4 * at })
  miss = Date.from_day_number(firsts[4].day_number() - 1)
  walks = firsts.map(day => incomplete("{day}", 60, ["Swift"]))
    + [complete("{miss}", 480), complete(last, 1440)]
  ahead = forecast_of(study(walks, Question { bird: "Swift", today: date(last), hemisphere }))
  :learned(odds, _) = ahead.basis else panic("it has only first dates")
  expect odds.window().last < ahead.window.last and odds.window().first == ahead.window.first
  expect spring.latest(date(last), hemisphere).date_on(ahead.window.last) == date(last)
  expect ahead.stage == :due
}

test "any diary gives real odds, and windows that end by the first sighting" (drawn: [DrawnWalk]) {
  set_time_limit(120s)
  walks = drawn.map(it => it.walk("Swift"))
  report = ask(walks, "2025-06-30")
  if report.outlook is :awaited(ahead) and ahead.basis is :learned(_, chance) {
    expect chance is some(it) and 0.0 <= it <= 1.0
  }

  for came in report.arrivals {
    if came.estimate is some(it) { expect it.odds.chances.sum().is_near(1.0, 0.000001) }
    last = came.estimate?.window.last else came.first_seen
    for walk in walks {
      if walk.accepted.is_empty() or walk.date.year != came.spring.year { continue }
      expect came.spring.date_on(last) <= walk.date
    }
  }
}

test "walks in the other half of the year count for nothing" (
  drawn: [DrawnWalk],
  others: [DrawnWalk],
) {
  set_time_limit(120s)
  walks = drawn.map(it => it.walk("Swift"))
  (spring_walks, today) =
    (walks.filter(walk => walk.date.month <= 6), each("2025-06-30", "2025-12-31"))
  autumn = others.map(it => it.walk("Swift", :south))
  expect ask(autumn + walks, today) == ask(spring_walks, today)
}

// The proofs take the usual dates and the chance of a miss as they come, so this shows that neither
// puts being overdue out of reach. The shyest bird is met once in 100 hours, and takes 231.
test "any bird can be made overdue by looking for it" (drawn: [DrawnWalk]) {
  set_time_limit(120s)
  past = [incomplete("2025-03-01", 60, ["Swift"])] + drawn.map(it => it.walk("Swift"))
  at_home = forecast_of(ask(past, "2026-06-30"))
  season = spring.latest(date("2026-06-30"), :north)
  last = season.date_on(at_home.window.last)
  expect stage(past, "{last}") == :due
  if last == season.last_date() { return }

  searches = List.filled(10, complete("{last}", 1440))
  expect at_home.stage == :unsettled and stage(past + searches, "2026-06-30") == :overdue
}

test "a whole spring of day-long searches doesn't round the odds away" {
  var walks = history(1) + daily("2024-01-01", "2024-06-30")
  for edit walk in walks { walk.minutes = 1440 }
  walks += List.filled(400, complete("2024-06-30", 1440))
  expect 0.0 <= chance_here(ask(walks, "2024-06-30")) <= 1.0
  walks.push(incomplete("2024-06-30", 1, ["Swift"]))
  expect latest_dates(ask(walks, "2024-06-30")) == ("2024-06-30", "2024-06-30")
}
