// Where a bird stands in a spring in which she hasn't yet seen it.
import time { Date }
import ./arrival { Arrival }
import ./detection { Detection, passage_days }
import ./evidence { Evidence }
import ./odds { Odds, Window }
import ./pattern { Pattern }
import ./spring { Day, Spring }
import ./visit { Visit }

// A bird is `unsettled` when its usual dates have passed, but she hasn't looked enough to know. One
// that passes through is `past` instead, however much she looks, since it may have come and gone.
pub type Stage = expected | due | unsettled | overdue | past

// A bird is taken to stay away in one spring for every nine in which it comes. Otherwise a late
// bird would seem sure to be here, however long she had looked for it.
const odds_of_staying_away = 1.0 / 9.0

const days_before_first_dates = 7

// What the usual dates rest on. First dates alone give no odds for each day, and a bird that passes
// through has no `chance_here`, since the odds don't say when it leaves.
pub type Basis = first_dates | learned(odds: Odds, chance_here: F64?)

// `window` says when it usually comes. `minutes_searched` is the time that she has spent on
// complete lists without it since the last day of that window, including that day.
pub data Forecast { window: Window, basis: Basis, stage: Stage, minutes_searched: Int }

pub spec fn Forecast.has_right_stage(
  self,
  detection: Detection,
  season: Spring,
  today: Date,
  passes_through: Bool,
) -> Bool {
  opaque
  if @window.last > season.last_day() { return false }
  (first, last) = (season.date_on(@window.first), season.date_on(@window.last))
  has_looked_enough = detection.chance_of_missing(@minutes_searched) <= 0.1
  is_late = if passes_through { time.days_between(last, today) > 7 } else { today > last }
  match @stage {
    :expected => today < first
    :due => first <= today and not is_late
    :unsettled => is_late and not passes_through and not has_looked_enough
    :overdue => is_late and not passes_through and has_looked_enough and @minutes_searched > 0
    :past => is_late and passes_through
  }
}

// The usual dates run from a week before the earliest first date to the latest, by day and month,
// but neither end is before the `start` day.
pub spec fn Forecast.spans_first_dates(
  self,
  arrivals: [Arrival],
  season: Spring,
  start: Day,
) -> Bool {
  opaque
  if not arrivals.all(came => came.spring.hemisphere == season.hemisphere) { return false }
  @basis is :first_dates and spans(@window, anniversaries(arrivals, season), start)
}

// Learned dates are the middle of the odds, but end no sooner than the `earliest` day, and neither
// end is before the `start` day.
pub spec fn Forecast.runs_on_to(self, earliest: Day, start: Day) -> Bool {
  :learned(odds, _) = @basis else return earliest <= @window.last
  @window.first == max(odds.window().first, start)
    and @window.last == max(max(odds.window().last, earliest), start)
}

spec fn spans(window: Window, days: [Day], start: Day) -> Bool {
  days.min() is some(earliest)
    and window.first == max(earliest - 7, start)
    and days.max() is some(latest)
    and window.last == max(latest, start)
}

// A bird's earliest date is the earliest of its first sightings and her usual day, by day and
// month.
pub spec fn is_earliest(day: Day, arrivals: [Arrival], usual_day: Day?, season: Spring) -> Bool {
  (usual_day == day or (any came in arrivals { season.day_like(came.first_date()) == day }))
    and day <= (usual_day else day)
    and (every came in arrivals { day <= (season.day_like(came.first_date()) else day) })
}

pub fn earliest_day(arrivals: [Arrival], usual_day: Day?, season: Spring) -> Day? {
  proved require every came in arrivals { came.spring.hemisphere == season.hemisphere }
  claim never panics
  claim (result is none) == (arrivals.is_empty() and usual_day is none)
  claim if result is some(day) { is_earliest(day, arrivals, usual_day, season) }

  seen = anniversaries(arrivals, season).min() else return usual_day
  some(min(seen, usual_day else seen))
}

// Thin walks can put the odds weeks too early, so the usual dates run on to the `earliest` day.
pub fn make(
  evidence: Evidence,
  detection: Detection,
  habits: Pattern,
  earliest: Day,
  visit: Visit,
  today: Day,
) -> Forecast {
  proved require today <= visit.season.last_day() and earliest <= visit.season.last_day()
  claim never panics
  claim result.runs_on_to(earliest, visit.start)

  season = visit.season
  expected = habits.expectation(season.year, visit.usual_day)
  odds = Odds(expected[..=season.last_day()])
  escapes = arrival.chances_of_escape(evidence.minutes_missed(season)[..=today], detection)
  basis = Basis.learned(odds, if visit.passes_through { none } else { chance_here(odds, escapes) })
  likely = odds.window()
  window = Window { ..likely, last: max(likely.last, earliest) }.no_sooner_than(visit.start)
  judge(evidence, detection, window, basis, visit, today)
}

pub fn from_first_dates(
  evidence: Evidence,
  detection: Detection,
  arrivals: [Arrival],
  visit: Visit,
  today: Day,
) -> Forecast {
  proved require every came in arrivals { came.spring.hemisphere == visit.season.hemisphere }
  proved require not arrivals.is_empty()
  claim never panics
  claim result.spans_first_dates(arrivals, visit.season, visit.start)
  claim every came in arrivals {
    visit.season.anniversary_of(came.first_date()) <= result.window.last
  }

  window = window_over(anniversaries(arrivals, visit.season)).no_sooner_than(visit.start)
  judge(evidence, detection, window, :first_dates, visit, today)
}

// The days of this spring that have the same day and month as the first sightings.
fn anniversaries(arrivals: [Arrival], season: Spring) -> List<Day> {
  proved require every came in arrivals { came.spring.hemisphere == season.hemisphere }
  claim never panics
  claim result.size == arrivals.size
  claim every at, came in arrivals { result[at] == season.anniversary_of(came.first_date()) }
  claim every day in result { day <= season.last_day() }

  arrivals.map(it => season.anniversary_of(it.first_date()))
}

fn window_over(days: [Day]) -> Window {
  proved require not days.is_empty()
  claim never panics
  claim spans(result, days, 0)

  (some(earliest), some(last)) = (days.min(), days.max()) else panic("it has been seen")
  first = max(earliest - days_before_first_dates, 0)
  Window { first, middle: (first + last) / 2, last }
}

fn judge(
  evidence: Evidence,
  detection: Detection,
  window: Window,
  basis: Basis,
  visit: Visit,
  today: Day,
) -> Forecast {
  spec last_due = window.last + if visit.passes_through { 7 } else { 0 }

  proved require window.last <= visit.season.last_day()
  claim result.window == window and identical(result.basis, basis)
  claim result.has_right_stage(
    detection,
    visit.season,
    visit.season.date_on(today),
    visit.passes_through,
  )
  claim (result.stage == :expected) == (today < result.window.first)
  claim (result.stage == :due) == (result.window.first <= today <= last_due)
  claim (result.stage == :overdue)
    == (today > last_due
      and not visit.passes_through
      and detection.is_enough(result.minutes_searched))
  claim result.minutes_searched == evidence.minutes_missed_since(visit.season, result.window.last)

  minutes_searched = evidence.minutes_missed_since(visit.season, window.last)
  stage = stage_on(today, window, visit.passes_through, detection.is_enough(minutes_searched))
  Forecast { window, basis, stage, minutes_searched }
}

fn stage_on(today: Day, window: Window, passes_through: Bool, has_looked_enough: Bool) -> Stage {
  if today < window.first { return :expected }
  if passes_through {
    return if today <= window.last + passage_days { :due } else { :past }
  }

  if today <= window.last { return :due }
  if has_looked_enough { :overdue } else { :unsettled }
}

// Weighs its having come and escaped her against its being still on the way, or not coming at all.
fn chance_here(odds: Odds, escapes: [F64]) -> F64 {
  require escapes.size <= odds.chances.size

  var here = 0.0
  for day, escape in escapes { here += odds.chances[day] * escape }
  elsewhere = odds.chances[escapes.size..].sum() + odds_of_staying_away
  here / (here + elsewhere)
}
