// What passing through does to a bird's report.
import time
import ./forecast { Stage }
import ./helpers { complete, date, forecast_of, incomplete, passing_wheatear }
import ./report { Question, study }
import ./walk { Walk }

fn passing(today: Str) -> Question {
  Question { bird: "Wheatear", today: date(today), hemisphere: :north, passes_through: true }
}

fn stage(walks: [Walk], question: Question) -> Stage { forecast_of(study(walks, question)).stage }

test "the weeks after it has moved on don't make it seem hard to find" {
  report = study(passing_wheatear(), passing("2027-05-10"))
  expect (report.detection.finds, report.detection.searches) == (4, 7)
  window = report.arrivals[0].estimate?.window else panic("it has no window")
  expect report.arrivals[0].spring.date_on(window.first) == date("2027-03-21")
}

test "it's due until seven days after its usual dates, whether or not she looks" {
  (today, wanted) = each(
    ("2027-04-23", Stage.expected),
    ("2027-04-24", :due),
    ("2027-05-23", :due),
    ("2027-05-24", :past),
    ("2027-06-30", :past),
  )

  question = Question { ..passing(today), usual_date: date("2001-05-05") }
  expect stage([], question) == wanted
  expect stage([complete("2027-05-16", 1440)], question) == wanted
}

test "so is one that's known only by first dates, up to the end of spring" {
  (seen, today, wanted) = each(
    ("2026-04-10", "2027-04-17", Stage.due),
    ("2026-04-10", "2027-04-18", :past),
    ("2026-06-29", "2027-06-30", :due),
  )

  expect stage([incomplete(seen, 60, ["Wheatear"])], passing(today)) == wanted
}

test "after spring it's not found, and with no past or date of hers it has no date yet" {
  expect study(passing_wheatear(), passing("2028-07-01")).outlook is :not_found
  expect study([], passing("2028-05-01")).outlook is :unknown
}

test "its shift is learned from the seven days too, when a spring wasn't watched" {
  watched = [2025, 2026, 2027].flat_map(year => {
    passing_wheatear().map(walk => Walk { ..walk, date: time.Date { ..walk.date, year } })
  })

  (question, unwatched) = (passing("2027-06-30"), incomplete("2024-04-01", 60, ["Wheatear"]))
  shift = study(watched, question).shift
  expect shift is not none and study(watched + [unwatched], question).shift == shift
  expect study(watched, Question { ..question, passes_through: false }).shift != shift
}
