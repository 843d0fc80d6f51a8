// The lemmas that carry what's proved of a bird's evidence back to the walks that it came from.
part of report

spec fn known_from(walks: [Walk], question: Question) -> Evidence {
  evidence.gather(walks, question.bird).through(question.today)
}

proof fn sightings_follow_walks(walks: [Walk], question: Question) {
  claim every date in known_from(walks, question).sightings {
    date <= question.today
      and (any walk in walks { walk.accepted.has(question.bird) and walk.date == date })
  }

  claim every walk in walks {
    if walk.accepted.has(question.bird) and walk.date <= question.today {
      known_from(walks, question).sightings.has(walk.date)
    }
  }
}

proof fn arrival_follows_walks(walks: [Walk], question: Question, found: Arrival) {
  require found.spring.hemisphere == question.hemisphere
  require known_from(walks, question).first_seen(found.spring) == found.first_seen
  claim was_logged(found, walks, question)
  claim ends_by_every_sighting(found, walks, question.bird)

  sightings_follow_walks(walks, question)
  spring.days_follow_dates(
    found.spring,
    found.first_seen,
    found.estimate?.window.last else found.first_seen,
  )
}

proof fn arrivals_follow_walks(walks: [Walk], question: Question, arrivals: [Arrival]) {
  require are_springs_seen(arrivals, known_from(walks, question), question.hemisphere)
  claim every found in arrivals {
    was_logged(found, walks, question) and ends_by_every_sighting(found, walks, question.bird)
  } by {
    arrival_follows_walks(walks, question, found)
  }

  claim has_every_spring(arrivals, walks, question) by { sightings_follow_walks(walks, question) }
}

proof fn searches_add_up(walks: [Walk], question: Question, since: Int) {
  spec known = evidence.gather(walks, question.bird).through(question.today)
  claim known.minutes_missed_since(spring.latest(question.today, question.hemisphere), since)
    == walks.sum(walk => minutes_in_vain(walk, question, since))

  if walks.size > 0 { searches_add_up(walks[..walks.size - 1], question, since) }
}
