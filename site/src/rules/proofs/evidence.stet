part of evidence

spec fn Evidence.minutes_before(self, year: Int) -> Int {
  claim 0 <= result <= most_minutes

  @searches.sum(search => if search.date.year < year { Int(search.minutes) } else { 0 })
}

// No search is in two springs, so their watches add up to no more than all her searches.
proof fn watches_never_overlap(known: Evidence, springs: [Spring]) {
  require springs.strictly_sorted((a, b) => a.year < b.year)
  claim springs.sum(season => known.minutes_watched(season))
    <= known.minutes_before((springs.last()?.year else 0) + 1)

  if springs.size > 1 {
    watches_never_overlap(known, springs[..springs.size - 1])
    prove known.minutes_before(springs[springs.size - 2].year + 1)
      <= known.minutes_before(springs[springs.size - 1].year)
  }
}

// A total over her misses can be taken over the walks that they came from.
pub proof fn misses_add_up(
  walks: [Walk],
  bird: Text,
  today: Date,
  of_search: fn(Search) -> Int,
  of_walk: fn(Walk) -> Int,
) {
  require every search: Search {
    if search.was_found { of_search(search) == 0 }
  }

  require every walk in walks {
    of_walk(walk)
      == if walk.outcome(bird) == :missed and walk.date <= today {
        of_search(Search { date: walk.date, minutes: walk.minutes, was_found: false })
      } else {
        0
      }
  }

  claim gather(walks, bird).through(today).searches.sum(of_search) == walks.sum(of_walk)

  if walks.size > 0 {
    misses_add_up(walks[..walks.size - 1], bird, today, of_search, of_walk)
  }
}

proof fn any_miss_is_a_watch(searches: [Search], spring: Spring, first: Day) {
  claim (searches.sum(search => search.minutes_watching(spring, first)) > 0)
    == has_miss_before(searches, spring, first)

  if searches.size > 0 {
    any_miss_is_a_watch(searches[..searches.size - 1], spring, first)
  }
}
