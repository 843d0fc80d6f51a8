part of evidence

spec fn Evidence.minutes_before(self, year: Int) -> Int {
  claim 0 <= result <= most_minutes

  @searches.sum(search => if search.date.year < year { Int(search.minutes) } else { 0 })
}

// No search is in two springs, so their watches add up to no more than all her searches.
proof fn watches_never_overlap(known: Evidence, springs: [Spring]) {
  require springs.strictly_sorted((a, b) => a.year < b.year)
  claim springs.sum(season => known.minutes_watched(season))
    <= known.minutes_before((springs.last()?.year else 0) + 1)

  if springs.size > 1 {
    watches_never_overlap(known, springs[..springs.size - 1])
    prove known.minutes_before(springs[springs.size - 2].year + 1)
      <= known.minutes_before(springs[springs.size - 1].year)
  }
}

proof fn any_miss_is_a_watch(searches: [Search], spring: Spring, first: Day) {
  claim (watch_before(searches, spring, first) > 0) == has_miss_before(searches, spring, first)

  if searches.size > 0 {
    any_miss_is_a_watch(searches[..searches.size - 1], spring, first)
  }
}

pub proof fn same_misses(one: Evidence, other: Evidence, season: Spring) {
  require one.agrees_in(other, season)
  claim one.minutes_missed(season) == other.minutes_missed(season)

  prove every day in 0..=season.last_day() {
    one.searches.sum(it => it.minutes_missed_on(season, day))
      == other.searches.sum(it => it.minutes_missed_on(season, day))
  } by {
    // Each total can be taken over the spring's own searches, which the two share.
    misses_are_in_spring(one.searches, season, day)
    misses_are_in_spring(other.searches, season, day)
  }
}

proof fn misses_are_in_spring(searches: [Search], season: Spring, day: Int) {
  claim searches.sum(it => it.minutes_missed_on(season, day))
    == searches.filter(it => season.has(it.date)).sum(it => it.minutes_missed_on(season, day))
}

proof fn searches_join(walks: [Walk], bird: Text, period: Period) {
  require walks.size > 0

  spec last = walks[walks.size - 1]
  claim gather(walks, bird).within(period).searches
    == gather(walks[..walks.size - 1], bird).within(period).searches
      + if period.has(last.date) and search_on(last, bird) is some(search) { [search] } else { [] }
}

pub spec fn watch_before(searches: [Search], season: Spring, first: Day) -> Int {
  opaque
  searches.sum(search => search.minutes_watching(season, first))
}

pub spec fn watch_on(walk: Walk, bird: Text, period: Period, season: Spring, first: Day) -> Int {
  search = search_on(walk, bird) else return 0
  if period.has(walk.date) { search.minutes_watching(season, first) } else { 0 }
}

// This and the next say what the last walk adds to a total, for a proof that goes walk by walk.
pub proof fn watch_grows(walks: [Walk], bird: Text, period: Period, season: Spring, first: Day) {
  require walks.size > 0
  claim watch_before(gather(walks, bird).within(period).searches, season, first)
    == watch_before(gather(walks[..walks.size - 1], bird).within(period).searches, season, first)
      + watch_on(walks[walks.size - 1], bird, period, season, first)
}

pub proof fn misses_grow(walks: [Walk], bird: Text, period: Period, season: Spring, since: Int) {
  require walks.size > 0

  spec last = walks[walks.size - 1]
  spec counts = last.outcome(bird) == :missed
    and period.has(last.date)
    and season.day_of(last.date) is some(day)
    and day >= since
  claim gather(walks, bird).within(period).minutes_missed_since(season, since)
    == gather(walks[..walks.size - 1], bird).within(period).minutes_missed_since(season, since)
      + if counts { Int(last.minutes) } else { 0 }

  searches_join(walks, bird, period)
}

proof fn sightings_join(walks: [Walk], bird: Text, period: Period) {
  require walks.size > 0

  spec last = walks[walks.size - 1]
  claim gather(walks, bird).within(period).sightings
    == gather(walks[..walks.size - 1], bird).within(period).sightings
      + if period.has(last.date) and last.accepted.has(bird) { [last.date] } else { [] }
}

proof fn searches_come_from_their_spring(
  walks: [Walk],
  bird: Text,
  period: Period,
  season: Spring,
) {
  spec own = walks.filter(it => season.has(it.date))
  claim gather(walks, bird).within(period).searches.filter(it => season.has(it.date))
    == gather(own, bird).within(period).searches

  if walks.last() is some(last) {
    spec earlier = walks[..walks.size - 1]
    searches_come_from_their_spring(earlier, bird, period, season)
    searches_join(walks, bird, period)
    if season.has(last.date) { searches_join(own, bird, period) }
  }
}

// What's known of a spring comes from that spring's walks alone.
pub proof fn same_walks_agree(
  walks: [Walk],
  others: [Walk],
  bird: Text,
  period: Period,
  season: Spring,
) {
  require walks.filter(it => season.has(it.date)) == others.filter(it => season.has(it.date))
  claim gather(walks, bird).within(period).agrees_in(gather(others, bird).within(period), season)

  searches_come_from_their_spring(walks, bird, period, season)
  searches_come_from_their_spring(others, bird, period, season)
  first_sighting_is_shared(walks, others, bird, period, season)
  first_sighting_is_shared(others, walks, bird, period, season)
}

proof fn first_sighting_is_shared(
  walks: [Walk],
  others: [Walk],
  bird: Text,
  period: Period,
  season: Spring,
) {
  require walks.filter(it => season.has(it.date)) == others.filter(it => season.has(it.date))
  claim if gather(walks, bird).within(period).first_seen(season) is some(first) {
    gather(others, bird).within(period).first_seen(season) is some(other) and other <= first
  }

  if gather(walks, bird).within(period).first_seen(season) is some(first) {
    spec date = season.date_on(first)
    prove gather(walks, bird).sightings.has(date) and period.has(date)

    // The walk that has it is one of the spring's own, which the two diaries share.
    prove any walk in walks.filter(it => season.has(it.date)) {
      walk.accepted.has(bird) and walk.date == date
    }

    prove any walk in others { walk.accepted.has(bird) and walk.date == date }
    prove gather(others, bird).within(period).sightings.has(date)
  }
}

pub proof fn later_walks_are_unknown(walks: [Walk], bird: Text, period: Period) {
  claim identical(
    gather(walks, bird).within(period),
    gather(walks.filter(walk => walk.date <= period.today), bird).within(period),
  )

  if walks.last() is some(last) {
    spec earlier = walks[..walks.size - 1]
    spec kept = walks.filter(walk => walk.date <= period.today)
    later_walks_are_unknown(earlier, bird, period)
    searches_join(walks, bird, period)
    sightings_join(walks, bird, period)
    if last.date <= period.today {
      searches_join(kept, bird, period)
      sightings_join(kept, bird, period)
    }
  }
}

pub proof fn walk_outside_is_no_evidence(walks: [Walk], at: Size, bird: Text, period: Period) {
  require at < walks.size and not period.has(walks[at].date)
  claim identical(
    gather(walks, bird).within(period),
    gather(walks[..at] + walks[at + 1..], bird).within(period),
  )

  searches_join(walks, bird, period)
  sightings_join(walks, bird, period)
  if at < walks.size - 1 {
    spec (earlier, kept) = (walks[..walks.size - 1], walks[..at] + walks[at + 1..])
    walk_outside_is_no_evidence(earlier, at, bird, period)
    searches_join(kept, bird, period)
    sightings_join(kept, bird, period)
  }
}
