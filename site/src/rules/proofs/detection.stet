part of detection

// Nothing that happened outside these springs sways what's learned from them.
pub proof fn learns_from_springs_alone(
  one: Evidence,
  other: Evidence,
  springs: [Spring],
  passes_through: Bool,
) {
  require one.has_sightings_in(springs) and other.has_sightings_in(springs)
  require every season in springs { one.agrees_in(other, season) }
  claim if learn(one, springs, passes_through) returns first {
    if learn(other, springs, passes_through) returns second { identical(first, second) }
  }

  same_searches_once_here(one, other, springs, passes_through)
}

proof fn same_searches_once_here(
  one: Evidence,
  other: Evidence,
  springs: [Spring],
  passes_through: Bool,
) {
  require one.has_sightings_in(springs) and other.has_sightings_in(springs)
  require every season in springs { one.agrees_in(other, season) }
  claim all_once_here(one, springs, passes_through) == all_once_here(other, springs, passes_through)

  if springs.size > 0 {
    same_searches_once_here(one, other, springs[..springs.size - 1], passes_through)
  }
}

spec fn all_once_here(evidence: Evidence, springs: [Spring], passes_through: Bool) -> [Search] {
  springs.flat_map(season => once_here(evidence, season, passes_through))
}

spec fn once_here(evidence: Evidence, season: Spring, passes_through: Bool) -> [Search] {
  opaque
  first = evidence.first_seen(season) else return []
  days = if passes_through { 7 } else { 42 }
  evidence.searches_in(season)
    .filter(it => season.day_of(it.date) is some(day) and 1 <= day - first <= days)
}
