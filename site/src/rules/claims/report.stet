// The words that the claims on a report use, and the rules that compare two reports.
part of report

// A date is before the bird's start date, by day and month, and that is in her hemisphere's spring.
spec fn is_before_start_date(date: Date, question: Question) -> Bool {
  start = question.start_date else return false
  Spring { year: start.year, hemisphere: question.hemisphere }.has(start)
    and spring.is_later_in_year(start, date)
}

// Her usual date as a day of the spring that's asked about.
spec fn Question.usual_day(self) -> Day? {
  given = @usual_date else return none
  spring.latest(@today, @hemisphere).day_like(given)
}

spec fn is_this_spring(visit: Visit, question: Question) -> Bool {
  visit.season == spring.latest(question.today, question.hemisphere)
    and visit.start == visit.season.start_day(question.start_date)
    and visit.usual_day == question.usual_day()
    and visit.passes_through == question.passes_through
}

// She is sure of the bird on this walk, and it's no winter sighting.
spec fn is_accepted(walk: Walk, question: Question) -> Bool {
  walk.accepted.has(question.bird) and not is_before_start_date(walk.date, question)
}

// This is a complete list without the bird, and not before its start date.
spec fn is_miss(walk: Walk, question: Question) -> Bool {
  is_listed = walk.accepted.has(question.bird) or walk.unsure.has(question.bird)
  walk.is_complete and not is_listed and not is_before_start_date(walk.date, question)
}

spec fn has_no_winter_sighting(known: Evidence, question: Question) -> Bool {
  every date in known.sightings { not is_before_start_date(date, question) }
}

spec fn keep_to_start_date(arrivals: [Arrival], question: Question) -> Bool {
  every came in arrivals { came.keeps_to(came.spring.start_day(question.start_date)) }
}

spec fn ends_by_every_sighting(came: Arrival, walks: [Walk], question: Question) -> Bool {
  opaque
  every walk in walks {
    if is_accepted(walk, question) and came.spring.has(walk.date) {
      came.last_date() <= came.first_date() <= walk.date
    }
  }
}

spec fn was_logged(came: Arrival, walks: [Walk], question: Question) -> Bool {
  opaque
  came.spring.hemisphere == question.hemisphere
    and came.spring.has(came.first_date())
    and came.first_date() <= question.today
    and (any walk in walks {
      is_accepted(walk, question) and walk.date == came.first_date()
    })
}

spec fn has_every_spring(arrivals: [Arrival], walks: [Walk], question: Question) -> Bool {
  opaque
  every walk in walks {
    spec season = Spring { year: walk.date.year, hemisphere: question.hemisphere }
    if is_accepted(walk, question) and walk.date <= question.today and season.has(walk.date) {
      any came in arrivals { came.spring == season }
    }
  }
}

spec fn are_springs_seen(arrivals: [Arrival], known: Evidence, hemisphere: Hemisphere) -> Bool {
  arrivals.map(came => came.spring) == known.springs_seen(hemisphere)
    and every came in arrivals { known.first_seen(came.spring) == came.first_seen }
}

spec fn shows_this_spring(outlook: Outlook, arrivals: [Arrival], question: Question) -> Bool {
  this_spring = spring.latest(question.today, question.hemisphere)
  if outlook is :arrived(shown) {
    shown.spring == this_spring and (any came in arrivals { identical(came, shown) })
  } else {
    every came in arrivals { came.spring != this_spring }
  }
}

// The time on complete lists without the bird in the 21 days before a first sighting.
spec fn minutes_watched(walks: [Walk], question: Question, came: Arrival) -> Int {
  opaque
  walks.sum(walk => minutes_on_watch(walk, question, came))
}

spec fn minutes_on_watch(walk: Walk, question: Question, came: Arrival) -> Int {
  is_before =
    came.spring.has(walk.date) and 1 <= time.days_between(walk.date, came.first_date()) <= 21
  if is_miss(walk, question) and is_before { walk.minutes } else { 0 }
}

spec fn is_known_only_by_first_dates(report: Report, walks: [Walk], question: Question) -> Bool {
  opaque

  // The sum is always within these bounds, which only let it be passed to code.
  minutes = report.arrivals.sum(came => minutes_watched(walks, question, came))
  not report.arrivals.is_empty()
    and question.usual_day() is none
    and not (0 <= minutes <= evidence.most_minutes
      and report.detection.chance_of_missing(minutes) <= 0.1)
}

spec fn follows_first_dates(report: Report, question: Question, only_first_dates: Bool) -> Bool {
  season = spring.latest(question.today, question.hemisphere)
  (every came in report.arrivals {
    (came.estimate is none) == (only_first_dates and not came.was_watched)
  })
    and (if report.outlook is :awaited(ahead) {
      if only_first_dates {
        ahead.spans_first_dates(report.arrivals, season, season.start_day(question.start_date))
      } else {
        ahead.basis is :learned(_, _)
      }
    })
    and (if only_first_dates {
      waits_for_first_dates(report.outlook, report.arrivals, question.today)
    })
}

spec fn waits_for_first_dates(outlook: Outlook, arrivals: [Arrival], today: Date) -> Bool {
  if outlook is :awaited(ahead) and ahead.stage == :overdue {
    arrivals.all(came => spring.is_later_in_year(today, came.first_date()))
  } else {
    true
  }
}

// Today is later, by day and month, than some spring sighting so far or than her usual date.
spec fn is_past_earliest_date(walks: [Walk], question: Question) -> Bool {
  opaque
  (question.usual_date is some(given) and has_passed(given, question))
    or (any walk in walks {
      is_accepted(walk, question)
        and walk.date <= question.today
        and has_passed(walk.date, question)
    })
}

// In a year with no 29 February, that stands for 1 March.
spec fn has_passed(date: Date, question: Question) -> Bool {
  year = question.today.year
  Spring { year: date.year, hemisphere: question.hemisphere }.has(date)
    and question.today > (Date.of(year, date.month, date.day) else Date { year, month: 3, day: 1 })
}

spec fn waits_for_earliest_date(outlook: Outlook, arrivals: [Arrival], question: Question) -> Bool {
  opaque
  :awaited(ahead) = outlook else return true
  season = spring.latest(question.today, question.hemisphere)
  any earliest: Day {
    forecast.is_earliest(earliest, arrivals, question.usual_day(), season)
      and ahead.runs_on_to(earliest, season.start_day(question.start_date))
  }
}

spec fn has_right_kind(outlook: Outlook, arrivals: [Arrival], question: Question) -> Bool {
  is_spring =
    Spring { year: question.today.year, hemisphere: question.hemisphere }.has(question.today)
  is_expected = not arrivals.is_empty() or question.usual_day() is not none
  match outlook {
    :arrived(_) => true
    :awaited(_) => is_spring and is_expected
    :unknown => is_spring and not is_expected
    :not_found => not is_spring
  }
}

spec fn has_right_chance(outlook: Outlook, question: Question) -> Bool {
  if outlook is :awaited(ahead) and ahead.basis is :learned(_, chance_here) {
    (chance_here is none) == question.passes_through
  } else {
    true
  }
}

spec fn is_fair(outlook: Outlook, known: Evidence, chances: Detection, question: Question) -> Bool {
  :awaited(ahead) = outlook else return true
  season = spring.latest(question.today, question.hemisphere)
  ahead.has_right_stage(chances, season, question.today, question.passes_through)
    and ahead.minutes_searched == known.minutes_missed_since(season, ahead.window.last)
}

// How much of a walk was a search in vain this spring, between a day and today.
spec fn minutes_in_vain(walk: Walk, question: Question, since: Int) -> Int {
  day = spring.latest(question.today, question.hemisphere).day_of(walk.date) else return 0
  counts = is_miss(walk, question) and day >= since and walk.date <= question.today
  if counts { walk.minutes } else { 0 }
}

// An incomplete list that lacks a bird changes nothing that's said about that bird.
pub proof fn incomplete_list_changes_nothing(walks: [Walk], at: Size, question: Question) {
  require at < walks.size and not walks[at].is_complete
  require not walks[at].accepted.has(question.bird)
  claim if study(walks, question) returns with_it {
    if study(walks[..at] + walks[at + 1..], question) returns without_it {
      identical(with_it, without_it)
    }
  }

  evidence.incomplete_list_is_no_absence(walks, at, question.bird)
}

// Nor does a walk on which she wasn't sure of it, even with a complete list.
pub proof fn unsure_sighting_changes_nothing(walks: [Walk], at: Size, question: Question) {
  require at < walks.size and walks[at].unsure.has(question.bird)
  require not walks[at].accepted.has(question.bird)
  claim if study(walks, question) returns with_it {
    if study(walks[..at] + walks[at + 1..], question) returns without_it {
      identical(with_it, without_it)
    }
  }

  evidence.unsure_sighting_is_no_evidence(walks, at, question.bird)
}

// Nor does any walk before its start date, in any year, whether it found the bird or missed it.
pub proof fn walk_before_start_changes_nothing(walks: [Walk], at: Size, question: Question) {
  require at < walks.size and is_before_start_date(walks[at].date, question)
  claim if study(walks, question) returns with_it {
    if study(walks[..at] + walks[at + 1..], question) returns without_it {
      identical(with_it, without_it)
    }
  }

  evidence.walk_outside_is_no_evidence(walks, at, question.bird, question.period())
}

// Looking back gives the report that the diary would have given with just the walks up to that day.
pub proof fn later_walks_change_nothing(walks: [Walk], question: Question) {
  claim if study(walks, question) returns with_them {
    if study(walks.filter(walk => walk.date <= question.today), question) returns without_them {
      identical(with_them, without_them)
    }
  }

  evidence.later_walks_are_unknown(walks, question.bird, question.period())
}

// Looking back skips the shift, and that changes nothing else.
pub proof fn skipping_the_shift_changes_nothing(walks: [Walk], question: Question) {
  claim if study(walks, question) returns whole {
    if study(walks, Question { ..question, wants_shift: false }) returns quick {
      identical(quick, Report { ..whole, shift: none })
    }
  }
}

// A spring that wasn't watched never sways a shift. Two diaries have the same one if they have the
// same watched springs, with the same walks in them, whatever else is in either.
pub proof fn only_watched_springs_sway_a_shift(walks: [Walk], others: [Walk], question: Question) {
  claim if study(walks, question) returns one {
    if study(others, question) returns other {
      spec watched = springs_watched(one.arrivals)
      if watched == springs_watched(other.arrivals) and have_same_walks(walks, others, watched) {
        identical(one.shift, other.shift)
      }
    }
  }

  shift_comes_from_watched(walks, question)
  shift_comes_from_watched(others, question)
  if study(walks, question) returns one {
    same_walks_teach_the_same(walks, others, springs_watched(one.arrivals), question)
  }
}

spec fn springs_watched(arrivals: [Arrival]) -> [Spring] {
  opaque
  arrivals.filter(came => came.was_watched).map(came => came.spring)
}

spec fn have_same_walks(walks: [Walk], others: [Walk], springs: [Spring]) -> Bool {
  every season in springs {
    walks.filter(walk => season.has(walk.date)) == others.filter(walk => season.has(walk.date))
  }
}
