// When a bird really came, in a spring in which she saw it.
import time { Date }
import ./detection { Detection }
import ./evidence { Evidence }
import ./odds { Odds, Window }
import ./pattern { Clue, Pattern }
import ./spring { Day, Spring }
import ./visit { Visit }

// `odds` has a chance for each day up to the first sighting, and none for any day after it.
pub data Estimate { odds: Odds, window: Window }

// With no estimate, all that's known is that the bird had come by its first sighting.
pub data Arrival { spring: Spring, first_seen: Day, was_watched: Bool, estimate: Estimate? }
  where (estimate?.window.last else first_seen) <= first_seen <= spring.last_day()

pub fn Arrival.first_date(self) -> Date { @spring.date_on(@first_seen) }

// The date by which it's said to have come.
pub spec fn Arrival.last_date(self) -> Date {
  @spring.date_on(@estimate?.window.last else @first_seen)
}

// Its window is the middle of the odds, but neither end is before the `start` day.
pub spec fn Arrival.keeps_to(self, start: Day) -> Bool {
  it = @estimate else return true
  it.window.first == max(it.odds.window().first, start)
    and it.window.last == max(it.odds.window().last, start)
}

// The first and last days that a drawing needs room for.
pub fn Arrival.extent(self) -> List<Int> { [@estimate?.window.first else @first_seen, @first_seen] }

// No miss is quite impossible, which keeps the odds from being zero on every day.
const least_chance = 1e-100

// Given the minutes that she searched in vain on each day, this is the chance that a bird that came
// on that day would have escaped every search from then on. A day at home costs it nothing, and an
// hour's search costs an easy bird more than a shy one.
pub fn chances_of_escape(missed: [Int], detection: Detection) -> List<F64> {
  proved require missed.all(minutes => minutes >= 0) and missed.sum() <= evidence.most_minutes
  claim never panics
  claim result.size == missed.size

  var chances = List.filled(missed.size, 1.0), minutes = 0, chance = 1.0
  for day in reverse 0..missed.size {
    invariant minutes == missed[day..].sum()

    if missed[day] > 0 {
      minutes += missed[day]
      chance = max(detection.chance_of_missing(minutes), least_chance)
    }

    chances[day] = chance
  }

  chances
}

// A miss on the day of the first sighting is left out, since the bird was there on that day anyway.
pub fn clue(evidence: Evidence, detection: Detection, season: Spring) -> Clue {
  require evidence.first_seen(season) is not none
  claim never panics
  claim evidence.first_seen(season) == result.fits.size - 1

  first_seen = evidence.first_seen(season) else panic("it was seen in this spring")
  missed = evidence.minutes_missed(season)[..first_seen] + [0]
  Clue { year: season.year, fits: chances_of_escape(missed, detection) }
}

// All that's certain of a spring, which is that the bird had come by its first sighting.
pub fn by_first_sighting(evidence: Evidence, season: Spring) -> Arrival {
  proved require evidence.first_seen(season) is not none
  claim never panics
  claim result.spring == season and evidence.first_seen(season) == result.first_seen
  claim result.was_watched == evidence.was_watched(season) and result.estimate is none

  first_seen = evidence.first_seen(season) else panic("it was seen in this spring")
  Arrival { spring: season, first_seen, was_watched: evidence.was_watched(season), estimate: none }
}

// Weighs each day up to the first sighting by the bird's habits, and by that spring's misses.
pub fn estimate(
  evidence: Evidence,
  detection: Detection,
  habits: Pattern,
  visit: Visit,
) -> Estimate {
  proved require evidence.first_seen(visit.season) is some(first) and visit.start <= first
  claim never panics
  claim evidence.first_seen(visit.season) is some(first) and result.window.last <= first
  claim result.window == result.odds.window().no_sooner_than(visit.start)

  fits = clue(evidence, detection, visit.season).fits
  expected = habits.expectation(visit.season.year, visit.usual_day)
  odds = Odds(List.filled_by(fits.size, day => expected[day] * fits[day]))
  Estimate { odds, window: odds.window().no_sooner_than(visit.start) }
}

pub proof fn clue_comes_from_its_spring(
  one: Evidence,
  other: Evidence,
  detection: Detection,
  season: Spring,
) {
  require one.agrees_in(other, season) and one.first_seen(season) is not none
  claim if clue(one, detection, season) returns first {
    if clue(other, detection, season) returns second { identical(first, second) }
  }

  evidence.same_misses(one, other, season)
}
