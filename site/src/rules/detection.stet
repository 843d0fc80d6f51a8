// Learns how readily a bird is found once it's here.
//
// She is taken to run into the bird at some steady rate for each hour that she is out. That rate
// isn't known, so a range of rates is kept, each weighted by how well it fits her walks.
import ./evidence { Evidence, Search }
import ./spring { Spring }

part proofs/detection

// Birds sing less as the season goes on, and some move on, so only these days after the first
// sighting say how easy a newly arrived bird is to find.
pub const learning_days = 42

// A bird that passes through is taken to stay for this many days.
pub const passage_days = 7

// These are encounters per hour, from one in a hundred hours to one every five minutes.
const rates = List.filled_by(40, step => 0.01 * 1.2.powi(step))

// Before any walks, a bird is expected about once in 100 minutes, give or take a factor of three.
const usual_rate = 0.6
const usual_log_spread = 1.1

// `weights` has one for each of `rates`, and they add up to 1.
pub type Detection { weights: List<F64>, pub readonly searches: Int, pub readonly finds: Int }
  claim @weights.size == rates.size

// Learns from just these springs, each of which has a sighting.
pub fn learn(evidence: Evidence, springs: [Spring], passes_through: Bool) -> Detection {
  proved require evidence.has_sightings_in(springs)
  claim never panics

  fit(searches_once_here(evidence, springs, passes_through))
}

fn fit(searches: [Search]) -> Detection {
  claim never panics

  scores = rates.map(rate => log_prior(rate) + searches.sum(search => log_chance(search, rate)))
  best = scores.max() else panic("there are rates")
  weights = scores.map(score => (score - best).exp())
  total = weights.sum()
  Detection {
    weights: weights.map(weight => weight / total),
    searches: searches.size,
    finds: searches.count(search => search.was_found),
  }
}

// The day of the first sighting is left out, since it was picked for being a find.
fn searches_once_here(evidence: Evidence, springs: [Spring], passes_through: Bool) -> List<Search> {
  proved require evidence.has_sightings_in(springs)
  claim never panics
  claim result == all_once_here(evidence, springs, passes_through)

  var chosen = List<Search>()
  for season in springs {
    chosen += searches_after_first(evidence, season, passes_through)
  }

  chosen
}

fn searches_after_first(evidence: Evidence, season: Spring, passes_through: Bool) -> List<Search> {
  proved require evidence.first_seen(season) is not none
  claim never panics
  claim result == once_here(evidence, season, passes_through)

  first = evidence.first_seen(season) else panic("it was seen in this spring")
  days = if passes_through { passage_days } else { learning_days }
  evidence.searches_in(season)
    .filter(search => season.day_of(search.date) is some(day) and first < day <= first + days)
}

fn log_prior(rate: F64) -> F64 { -0.5 * ((rate / usual_rate).ln() / usual_log_spread).powi(2) }

fn log_chance(search: Search, rate: F64) -> F64 {
  encounters = rate * F64(search.minutes) / 60.0
  if search.was_found { (1.0 - (-encounters).exp()).ln() } else { -encounters }
}

// The chance of searching for this long, with the bird here all along, and never finding it.
pub fn Detection.chance_of_missing(self, minutes: Int) -> F64 {
  claim never panics

  if minutes <= 0 { return 1.0 }
  var chance = 0.0
  for step, rate in rates {
    chance += @weights[step] * (-rate * F64(minutes) / 60.0).exp()
  }

  chance
}

pub fn Detection.chance_of_finding(self, minutes: Int) -> F64 { 1.0 - @chance_of_missing(minutes) }

// She has been out enough to expect the bird when nine such spells in ten would have found it.
pub fn Detection.is_enough(self, minutes: Int) -> Bool {
  claim if result { minutes > 0 and @chance_of_missing(minutes) <= 0.1 }

  @chance_of_missing(minutes) <= 0.1
}

// The shortest time that is enough, to the next five minutes.
pub fn Detection.minutes_needed(self) -> Int {
  claim result > 0 and @chance_of_missing(result) <= 0.1

  var minutes = 5
  while not @is_enough(minutes) { minutes += 5 }
  minutes
}

// How much of a search that was enough was needed. Rounding up never makes it seem to fall short.
pub fn Detection.minutes_needed_of(self, searched: Int) -> Int {
  claim result <= searched
  claim if @is_enough(searched) { @chance_of_missing(result) <= 0.1 }

  min(@minutes_needed(), searched)
}
