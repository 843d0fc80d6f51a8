// What a start date does to a bird's report.
import ./helpers {
  DrawnWalk, DrawnWalk, complete, date, forecast_of, incomplete, wintering_blackcap,
}
import ./forecast
import ./odds { Window }
import ./report { Question, Report, study }
import ./spring { Hemisphere, Spring }

fn from_march(today: Str) -> Question {
  Question {
    bird: "Blackcap",
    today: date(today),
    hemisphere: :north,
    start_date: date("2001-03-01"),
  }
}

fn span(season: Spring, days: Window) -> Text {
  "{season.date_on(days.first)} to {season.date_on(days.last)}"
}

fn latest_window(report: Report) -> Text {
  came = report.arrivals.last() else panic("it was never seen")
  span(came.spring, came.estimate?.window else panic("it has no window"))
}

test "a winter sighting isn't the arrival, and the winter's walks teach nothing" {
  (walks, question) = (wintering_blackcap(), from_march("2027-04-10"))
  report = study(walks, question)
  expect latest_window(report) == "2027-04-02 to 2027-04-02"
  expect (report.detection.finds, report.detection.searches) == (8, 8)
  expect study(walks.filter(walk => walk.date.month > 2), question) == report
  expect latest_window(study(walks, Question { ..question, start_date: none }))
    == "2027-01-11 to 2027-02-09"
}

test "a walk on the start date counts, and one on the day before doesn't, in a leap year too" {
  (eve, day) = each(("2027-02-28", "2027-03-01"), ("2028-02-29", "2028-03-01"))
  before = each(complete(eve, 60), complete(eve, 60, ["Blackcap"]))
  came = study([before, complete(day, 60, ["Blackcap"])], from_march(day)).arrivals[0]
  expect came.first_date() == date(day) and not came.was_watched
}

test "one end of a window moves up to the start date, or both do" {
  (usual, window) =
    each(("2001-03-05", "2027-03-01 to 2027-03-16"), ("2001-02-05", "2027-03-01 to 2027-03-01"))

  question = Question { ..from_march("2027-06-10"), usual_date: date(usual) }
  expect latest_window(study([incomplete("2027-06-10", 60, ["Blackcap"])], question)) == window
}

test "usual dates that were all before the start date move to it, and searches count from there" {
  walks = [complete("2027-02-20", 1440), complete("2027-03-01", 30), complete("2027-03-02", 45)]
  (today, stage, searched) = each(
    ("2027-02-28", forecast.Stage.expected, 0),
    ("2027-03-01", :due, 30),
    ("2027-03-02", :unsettled, 75),
  )

  ahead =
    forecast_of(study(walks, Question { ..from_march(today), usual_date: date("2001-02-05") }))
  expect span(helpers.northern(2027), ahead.window) == "2027-03-01 to 2027-03-01"
  expect ahead.stage == stage and ahead.minutes_searched == searched
}

test "a start date from the other hemisphere's spring has no effect" (drawn: [DrawnWalk]) {
  set_time_limit(2m)
  (hemisphere, today, start) =
    each((Hemisphere.north, "2025-06-30", "2001-09-01"), (:south, "2025-12-31", "2001-03-01"))
  walks = drawn.map(it => it.walk("Blackcap", hemisphere))
  question = Question { bird: "Blackcap", today: date(today), hemisphere }
  expect study(walks, Question { ..question, start_date: date(start) }) == study(walks, question)
}
