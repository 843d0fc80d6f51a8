part of detection

// Nothing that happened outside these springs sways what's learned from them.
pub proof fn learns_from_springs_alone(one: Evidence, other: Evidence, springs: [Spring]) {
  require one.has_sightings_in(springs) and other.has_sightings_in(springs)
  require every season in springs { one.agrees_in(other, season) }
  claim if learn(one, springs) returns first {
    if learn(other, springs) returns second { identical(first, second) }
  }

  same_searches_once_here(one, other, springs)
}

proof fn same_searches_once_here(one: Evidence, other: Evidence, springs: [Spring]) {
  require one.has_sightings_in(springs) and other.has_sightings_in(springs)
  require every season in springs { one.agrees_in(other, season) }
  claim all_once_here(one, springs) == all_once_here(other, springs)

  if springs.size > 0 {
    same_searches_once_here(one, other, springs[..springs.size - 1])
  }
}

spec fn all_once_here(evidence: Evidence, springs: [Spring]) -> [Search] {
  springs.flat_map(season => once_here(evidence, season))
}

spec fn once_here(evidence: Evidence, season: Spring) -> [Search] {
  opaque
  first = evidence.first_seen(season) else return []
  evidence.searches_in(season)
    .filter(it => season.day_of(it.date) is some(day) and 1 <= day - first <= 42)
}
