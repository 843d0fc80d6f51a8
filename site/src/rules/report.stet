// All that the diary says about one bird, as of a given date.
import time { Date }
import ./arrival { Arrival }
import ./detection { Detection }
import ./evidence { Evidence, Period }
import ./forecast { Forecast }
import ./line { Line }
import ./pattern { Pattern, Shift }
import ./spring { Day, Hemisphere, Spring }
import ./visit { Visit }
import ./walk { Walk }

part claims/report
part proofs/report

// Where the bird stands in the latest spring. It's `not_found` once that spring is over, and
// `unknown` if there's neither a past spring nor a date of hers to expect it by.
pub type Outlook = arrived(Arrival) | awaited(Forecast) | not_found | unknown

// `arrivals` has one for each spring with an accepted sighting, oldest first.
pub data Report {
  key bird: Text,
  detection: Detection,
  arrivals: List<Arrival>,
  shift: Shift?,
  outlook: Outlook,
}

// `usual_date` is when she says that the bird usually comes, if she has said, and walks before its
// `start_date` count for nothing. A shift can double the work, so a screen that shows none can do
// without.
pub data Question {
  bird: Text,
  today: Date,
  hemisphere: Hemisphere,
  usual_date: Date? = none,
  start_date: Date? = none,
  passes_through: Bool = false,
  wants_shift: Bool = true,
}

fn Question.period(self) -> Period {
  Period { today: @today, start_date: @start_date, hemisphere: @hemisphere }
}

// The spring that's asked about, in which her usual date means its day and month.
fn Question.this_spring(self) -> Visit {
  claim never panics
  claim is_this_spring(result, self)

  season = spring.latest(@today, @hemisphere)
  usual_day = if @usual_date is some(given) { season.day_like(given) } else { none }
  Visit { season, start: season.start_day(@start_date), usual_day, passes_through: @passes_through }
}

// Any of the bird's springs, whether it's this one or an earlier one.
fn Question.visit_in(self, season: Spring, this_spring: Visit) -> Visit {
  proved require this_spring.start == this_spring.season.start_day(@start_date)
  claim never panics
  claim result.season == season and result.start == season.start_day(@start_date)

  if season == this_spring.season { return this_spring }
  start = season.start_day(@start_date)
  Visit { season, start, usual_day: @fixed_usual_day(), passes_through: @passes_through }
}

// The earlier springs' windows and the shift count her usual date in the year that it's kept with,
// so that they don't all move whenever a leap year comes.
fn Question.fixed_usual_day(self) -> Day? {
  given = try @usual_date
  Spring { year: given.year, hemisphere: @hemisphere }.day_of(given)
}

pub fn study(walks: [Walk], question: Question) -> Report {
  // There's always a report.
  claim never panics
  claim terminates
  claim result.bird == question.bird

  // No window ends after any accepted sighting of that spring.
  claim every came in result.arrivals { ends_by_every_sighting(came, walks, question) }

  // Each first sighting is one that she really logged, by today, and isn't a winter sighting.
  claim every came in result.arrivals { was_logged(came, walks, question) }

  // Every spring with an accepted sighting has one arrival.
  claim has_every_spring(result.arrivals, walks, question)
  claim result.arrivals.strictly_sorted((a, b) => a.spring.year < b.spring.year)

  // No window and no usual dates begin before its start date.
  claim every came in result.arrivals {
    if came.estimate is some(it) {
      not is_before_start_date(came.spring.date_on(it.window.first), question)
    }
  }

  claim if result.outlook is :awaited(ahead) {
    spec season = spring.latest(question.today, question.hemisphere)
    not is_before_start_date(season.date_on(ahead.window.first), question)
  }

  // A window is the middle of its odds, with each end moved up to that date if it would be sooner.
  claim keep_to_start_date(result.arrivals, question)

  // A bird is overdue only if she has searched for it in vain since it should have come, for long
  // enough that she'd have missed it at most one time in ten.
  claim if result.outlook is :awaited(ahead) and ahead.stage == :overdue {
    spec minutes = walks.sum(walk => minutes_in_vain(walk, question, ahead.window.last))
    minutes > 0 and result.detection.chance_of_missing(minutes) <= 0.1
  }

  // A bird that passes through is never overdue, and never needs a look.
  claim if question.passes_through and result.outlook is :awaited(ahead) {
    ahead.stage != :overdue and ahead.stage != :unsettled
  }

  // It alone is given no chance of being here unseen.
  claim has_right_chance(result.outlook, question)

  // No bird is overdue on or before its earliest date.
  claim if result.outlook is :awaited(ahead) and ahead.stage == :overdue {
    is_past_earliest_date(walks, question)
  }

  // Learned usual dates are the middle of the odds, but end no sooner than that date, and move up
  // to the start date as a window does.
  claim waits_for_earliest_date(result.outlook, result.arrivals, question)

  // Until she sees it, a bird with a past spring or a usual date is awaited all spring.
  claim has_right_kind(result.outlook, result.arrivals, question)

  // It's then due on just its usual dates, and after them overdue as soon as she has looked enough.
  // One that passes through is due for seven days more, and then past.
  claim if result.outlook is :awaited(ahead) {
    spec season = spring.latest(question.today, question.hemisphere)
    ahead.has_right_stage(result.detection, season, question.today, question.passes_through)
      and ahead.minutes_searched
        == walks.sum(walk => minutes_in_vain(walk, question, ahead.window.last))
  }

  // A bird that she has seen this spring is never due or overdue, and is shown with that window.
  claim shows_this_spring(result.outlook, result.arrivals, question)

  // A spring is watched just when the walks say so, and a shift takes three such.
  claim every came in result.arrivals {
    came.was_watched == (minutes_watched(walks, question, came) > 0)
  }

  claim (result.shift is not none)
    == (question.wants_shift and result.arrivals.count(came => came.was_watched) >= 3)

  // Only the unwatched springs of a bird that's known only by first dates lack a window, and only
  // such a bird's usual dates are its first dates.
  claim follows_first_dates(result, question, is_known_only_by_first_dates(result, walks, question))

  report = from_evidence(evidence.gather(walks, question.bird).within(question.period()), question)
  proof arrivals_follow_walks(walks, question, report.arrivals)
  proof first_dates_follow_walks(walks, question, report)
  proof if report.outlook is :awaited(ahead) { searches_add_up(walks, question, ahead.window.last) }
  proof overdue_follows_earliest_date(walks, question, report)
  report
}

// What has been learned of a bird. With `has_only_first_dates`, its habits are too little known to
// give usual dates, or a window for a spring that wasn't watched.
data Model {
  known: read Evidence,
  detection: Detection,
  habits: Pattern,
  has_only_first_dates: Bool,
}

// The method, step by step.
fn from_evidence(known: Evidence, question: Question) -> Report {
  proved require has_no_winter_sighting(known, question)
  claim never panics
  claim result.bird == question.bird
  claim are_springs_seen(result.arrivals, known, question.hemisphere)
  claim keep_to_start_date(result.arrivals, question)
  claim is_fair(result.outlook, known, result.detection, question)
  claim shows_this_spring(result.outlook, result.arrivals, question)
  claim has_right_kind(result.outlook, result.arrivals, question)
  claim has_right_chance(result.outlook, question)
  claim waits_for_earliest_date(result.outlook, result.arrivals, question)

  claim every came in result.arrivals { came.was_watched == known.was_watched(came.spring) }
  claim (result.shift is not none)
    == (question.wants_shift and result.arrivals.count(came => came.was_watched) >= 3)
  claim follows_first_dates(
    result,
    question,
    has_only_first_dates(known, result.detection, question.this_spring()),
  )

  this_spring = question.this_spring()
  springs = known.springs_seen(question.hemisphere)

  // 1. Learn how readily she finds the bird, and from that, when it tends to come.
  (detection, habits) = learn(known, springs, question.fixed_usual_day(), question.passes_through)

  // 2. Judge whether she has watched enough for those habits to be trusted.
  model = Model {
    known,
    has_only_first_dates: has_only_first_dates(known, detection, this_spring),
    detection,
    habits,
  }

  // 3. Work out when it came in each spring in which she saw it.
  arrivals = model.arrivals_in(springs, this_spring, question)

  // 4. Look for a shift over the springs that were watched.
  shift = shift_for(known, model.habits, arrivals, question)

  // 5. Say where it stands this spring.
  outlook = model.outlook_in(this_spring, arrivals, question)
  Report { bird: question.bird, detection: model.detection, arrivals, shift, outlook }
}

fn learn(
  known: Evidence,
  springs: [Spring],
  usual_day: Day?,
  passes_through: Bool,
) -> (Detection, Pattern) {
  proved require known.has_sightings_in(springs)
  claim never panics
  claim result.1.spring_count() == springs.size

  detection = detection.learn(known, springs, passes_through)
  clues = springs.map(season => arrival.clue(known, detection, season))
  (detection, pattern.learn(clues, usual_day))
}

// Whether she has looked too little before her first sightings to tell how early the bird comes.
fn has_only_first_dates(known: Evidence, detection: Detection, this_spring: Visit) -> Bool {
  claim never panics

  springs = known.springs_seen(this_spring.season.hemisphere)
  if springs.is_empty() or this_spring.usual_day is not none { return false }
  not detection.is_enough(known.minutes_watched_over(springs))
}

fn Model.arrivals_in(
  self,
  springs: [Spring],
  this_spring: Visit,
  question: Question,
) -> List<Arrival> {
  proved require springs == @known.springs_seen(question.hemisphere)
  proved require is_this_spring(this_spring, question) and has_no_winter_sighting(@known, question)
  claim never panics
  claim are_springs_seen(result, @known, question.hemisphere)
  claim keep_to_start_date(result, question)
  claim every came in result {
    came.was_watched == @known.was_watched(came.spring)
      and (came.estimate is none) == (@has_only_first_dates and not came.was_watched)
  }

  springs.map(season => @arrival_in(question.visit_in(season, this_spring)))
}

fn Model.arrival_in(self, visit: Visit) -> Arrival {
  proved require @known.first_seen(visit.season) is some(first) and visit.start <= first
  claim never panics
  claim result.keeps_to(visit.start)
  claim result.spring == visit.season and @known.first_seen(visit.season) == result.first_seen
  claim result.was_watched == @known.was_watched(visit.season)
  claim (result.estimate is none) == (@has_only_first_dates and not result.was_watched)

  came = arrival.by_first_sighting(@known, visit.season)
  if @has_only_first_dates and not came.was_watched { return came }
  Arrival { ..came, estimate: arrival.estimate(@known, @detection, @habits, visit) }
}

// `habits` was learned from every spring. If any wasn't watched, all is learned again without it,
// since even how readily she found the bird that year would sway the shift.
fn shift_for(known: Evidence, habits: Pattern, arrivals: [Arrival], question: Question) -> Shift? {
  proved require are_springs_seen(arrivals, known, question.hemisphere)
  proved require habits.spring_count() == arrivals.size
  claim never panics
  claim (result is not none)
    == (question.wants_shift and arrivals.count(came => came.was_watched) >= 3)

  watched = watched_springs(arrivals)
  if not question.wants_shift or watched.size < pattern.springs_for_a_shift { return none }
  if watched.size == arrivals.size { return habits.shift() }
  (_, watched_habits) = learn(known, watched, question.fixed_usual_day(), question.passes_through)
  watched_habits.shift()
}

fn watched_springs(arrivals: [Arrival]) -> List<Spring> {
  claim result == springs_watched(arrivals)

  arrivals.filter(it => it.was_watched).map(it => it.spring)
}

fn Model.outlook_in(self, visit: Visit, arrivals: [Arrival], question: Question) -> Outlook {
  proved require is_this_spring(visit, question)
  proved require every came in arrivals { came.spring.hemisphere == question.hemisphere }
  proved require if @has_only_first_dates { not arrivals.is_empty() }
  claim never panics
  claim is_fair(result, @known, @detection, question)
  claim shows_this_spring(result, arrivals, question)
  claim has_right_kind(result, arrivals, question)
  claim has_right_chance(result, question)
  claim waits_for_earliest_date(result, arrivals, question)
  claim if result is :awaited(ahead) {
    spec season = spring.latest(question.today, question.hemisphere)
    if @has_only_first_dates {
      ahead.spans_first_dates(arrivals, season, season.start_day(question.start_date))
    } else {
      ahead.basis is :learned(_, _)
    }
  }

  claim if @has_only_first_dates { waits_for_first_dates(result, arrivals, question.today) }

  if arrivals.first_where(it => it.spring == visit.season) is some(came) { return :arrived(came) }
  today = visit.season.day_of(question.today) else return :not_found
  earliest = forecast.earliest_day(arrivals, visit.usual_day, visit.season) else return :unknown
  if @has_only_first_dates {
    return :awaited(forecast.from_first_dates(@known, @detection, arrivals, visit, today))
  }

  :awaited(forecast.make(@known, @detection, @habits, earliest, visit, today))
}

// The median, over the springs, of the day on which it probably came, or else was first seen.
pub fn Report.typical_day(self) -> Day? {
  days = @arrivals.map(it => it.estimate?.window.middle else it.first_seen).sorted()
  some(try days.get(days.size / 2))
}

// The trend that she'd get from taking each first sighting for the arrival.
pub fn Report.notebook_line(self) -> Line? {
  if @arrivals.size < pattern.springs_for_a_shift { return none }
  line.through(@arrivals.map(it => (Int(it.spring.year), Int(it.first_seen))))
}
