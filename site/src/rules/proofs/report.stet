// The lemmas that carry what's proved of a bird's evidence back to the walks that it came from.
part of report

spec fn known_from(walks: [Walk], question: Question) -> Evidence {
  evidence.gather(walks, question.bird).within(question.period())
}

proof fn sightings_follow_walks(walks: [Walk], question: Question) {
  claim every date in known_from(walks, question).sightings {
    date <= question.today
      and (any walk in walks { is_accepted(walk, question) and walk.date == date })
  }

  claim every walk in walks {
    if is_accepted(walk, question) and walk.date <= question.today {
      known_from(walks, question).sightings.has(walk.date)
    }
  }
}

proof fn arrival_follows_walks(walks: [Walk], question: Question, came: Arrival) {
  require came.spring.hemisphere == question.hemisphere
  require known_from(walks, question).first_seen(came.spring) == came.first_seen
  claim was_logged(came, walks, question)
  claim ends_by_every_sighting(came, walks, question)

  sightings_follow_walks(walks, question)
  spring.days_follow_dates(
    came.spring,
    came.first_seen,
    came.estimate?.window.last else came.first_seen,
  )
}

proof fn arrivals_follow_walks(walks: [Walk], question: Question, arrivals: [Arrival]) {
  require are_springs_seen(arrivals, known_from(walks, question), question.hemisphere)
  claim every came in arrivals {
    was_logged(came, walks, question) and ends_by_every_sighting(came, walks, question)
  } by {
    arrival_follows_walks(walks, question, came)
  }

  claim has_every_spring(arrivals, walks, question) by { sightings_follow_walks(walks, question) }
}

proof fn watch_follows_walks(walks: [Walk], question: Question, came: Arrival) {
  require known_from(walks, question).first_seen(came.spring) == came.first_seen
  claim known_from(walks, question).minutes_watched(came.spring)
    == minutes_watched(walks, question, came)

  watch_adds_up(walks, question, came)
}

proof fn watch_adds_up(walks: [Walk], question: Question, came: Arrival) {
  require came.first_date() <= question.today
  claim evidence.watch_before(known_from(walks, question).searches, came.spring, came.first_seen)
    == minutes_watched(walks, question, came)

  if walks.last() is some(last) {
    spec earlier = walks[..walks.size - 1]
    watch_adds_up(earlier, question, came)
    evidence.watch_grows(walks, question.bird, question.period(), came.spring, came.first_seen)
    one_watch_follows_its_walk(last, question, came)
  }
}

proof fn one_watch_follows_its_walk(walk: Walk, question: Question, came: Arrival) {
  require came.first_date() <= question.today
  claim minutes_on_watch(walk, question, came)
    == evidence.watch_on(walk, question.bird, question.period(), came.spring, came.first_seen)
}

proof fn first_dates_follow_walks(walks: [Walk], question: Question, report: Report) {
  spec known = known_from(walks, question)

  require are_springs_seen(report.arrivals, known, question.hemisphere)

  claim every came in report.arrivals {
    known.minutes_watched(came.spring) == minutes_watched(walks, question, came)
  } by {
    watch_follows_walks(walks, question, came)
  }

  claim has_only_first_dates(known, report.detection, question.this_spring())
      == is_known_only_by_first_dates(report, walks, question) by {
    prove known.springs_seen(question.hemisphere).sum(season => known.minutes_watched(season))
      == report.arrivals.sum(came => known.minutes_watched(came.spring))
  }
}

proof fn overdue_follows_earliest_date(walks: [Walk], question: Question, report: Report) {
  require every came in report.arrivals { was_logged(came, walks, question) }
  require waits_for_earliest_date(report.outlook, report.arrivals, question)
  require is_fair(report.outlook, known_from(walks, question), report.detection, question)
  require has_right_kind(report.outlook, report.arrivals, question)
  claim if report.outlook is :awaited(ahead) and ahead.stage == :overdue {
    is_past_earliest_date(walks, question)
  }
}

proof fn searches_add_up(walks: [Walk], question: Question, since: Int) {
  spec known = evidence.gather(walks, question.bird).within(question.period())
  claim known.minutes_missed_since(spring.latest(question.today, question.hemisphere), since)
    == walks.sum(walk => minutes_in_vain(walk, question, since))

  if walks.last() is some(last) {
    spec earlier = walks[..walks.size - 1]
    searches_add_up(earlier, question, since)
    evidence.misses_grow(
      walks,
      question.bird,
      question.period(),
      spring.latest(question.today, question.hemisphere),
      since,
    )
  }
}

spec fn is_shift_of_watched(
  shift: Shift?,
  arrivals: [Arrival],
  known: Evidence,
  question: Question,
) -> Bool {
  opaque
  watched = springs_watched(arrivals)
  known.has_sightings_in(watched)
    and if question.wants_shift and watched.size >= 3 {
      learn(known, watched, question.fixed_usual_day(), question.passes_through) returns _
        and identical(
          shift,
          learn(known, watched, question.fixed_usual_day(), question.passes_through).1.shift(),
        )
    } else {
      shift is none
    }
}

proof fn habits_come_from_their_springs(
  one: Evidence,
  other: Evidence,
  springs: [Spring],
  usual_day: Day?,
  passes_through: Bool,
) {
  require one.has_sightings_in(springs) and other.has_sightings_in(springs)
  require every season in springs { one.agrees_in(other, season) }
  claim if learn(one, springs, usual_day, passes_through) returns first {
    if learn(other, springs, usual_day, passes_through) returns second {
      identical(first.1, second.1)
    }
  }

  detection.learns_from_springs_alone(one, other, springs, passes_through)
  if detection.learn(one, springs, passes_through) returns detection {
    prove every season in springs {
      if arrival.clue(one, detection, season) returns first {
        if arrival.clue(other, detection, season) returns second { identical(first, second) }
      }
    } by {
      arrival.clue_comes_from_its_spring(one, other, detection, season)
    }
  }
}

spec fn is_learned_from(
  habits: Pattern,
  known: Evidence,
  springs: [Spring],
  question: Question,
) -> Bool {
  known.has_sightings_in(springs)
    and learn(known, springs, question.fixed_usual_day(), question.passes_through) returns _
    and identical(
      habits,
      learn(known, springs, question.fixed_usual_day(), question.passes_through).1,
    )
}

proof fn shift_for_uses_watched(
  known: Evidence,
  habits: Pattern,
  arrivals: [Arrival],
  question: Question,
) {
  require are_springs_seen(arrivals, known, question.hemisphere)
  require is_learned_from(habits, known, known.springs_seen(question.hemisphere), question)
  claim if shift_for(known, habits, arrivals, question) returns shift {
    is_shift_of_watched(shift, arrivals, known, question)
  }

  unfold shift_for
}

proof fn from_evidence_uses_watched(known: Evidence, question: Question) {
  require has_no_winter_sighting(known, question)
  claim if from_evidence(known, question) returns report {
    is_shift_of_watched(report.shift, report.arrivals, known, question)
  }

  unfold from_evidence
  if from_evidence(known, question) returns report {
    if learn(
      known,
      known.springs_seen(question.hemisphere),
      question.fixed_usual_day(),
      question.passes_through,
    ) returns learned {
      shift_for_uses_watched(known, learned.1, report.arrivals, question)
    }
  }
}

proof fn shift_comes_from_watched(walks: [Walk], question: Question) {
  claim if study(walks, question) returns report {
    is_shift_of_watched(report.shift, report.arrivals, known_from(walks, question), question)
  }

  unfold study
  from_evidence_uses_watched(known_from(walks, question), question)
}

proof fn same_walks_teach_the_same(
  walks: [Walk],
  others: [Walk],
  springs: [Spring],
  question: Question,
) {
  spec one = known_from(walks, question)
  spec other = known_from(others, question)
  spec applies = have_same_walks(walks, others, springs)
    and one.has_sightings_in(springs)
    and other.has_sightings_in(springs)
  claim if applies {
    if learn(one, springs, question.fixed_usual_day(), question.passes_through) returns first {
      if learn(other, springs, question.fixed_usual_day(), question.passes_through) returns second {
        identical(first.1, second.1)
      }
    }
  }

  if applies {
    prove every season in springs { one.agrees_in(other, season) } by {
      evidence.same_walks_agree(walks, others, question.bird, question.period(), season)
    }

    habits_come_from_their_springs(
      one,
      other,
      springs,
      question.fixed_usual_day(),
      question.passes_through,
    )
  }
}
