part of evidence

spec fn Evidence.minutes_before(self, year: Int) -> Int {
  claim 0 <= result <= most_minutes

  @searches.sum(search => if search.date.year < year { Int(search.minutes) } else { 0 })
}

// No search is in two springs, so their watches add up to no more than all her searches.
proof fn watches_never_overlap(known: Evidence, springs: [Spring]) {
  require springs.strictly_sorted((a, b) => a.year < b.year)
  claim springs.sum(season => known.minutes_watched(season))
    <= known.minutes_before((springs.last()?.year else 0) + 1)

  if springs.size > 1 {
    watches_never_overlap(known, springs[..springs.size - 1])
    prove known.minutes_before(springs[springs.size - 2].year + 1)
      <= known.minutes_before(springs[springs.size - 1].year)
  }
}
