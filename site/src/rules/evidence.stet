// Boils the diary down to what it shows about one bird. The estimates are given this and never the
// walks, so whatever is left out here can't sway them.
import time { Date }
import ./spring { Day, Hemisphere, Spring }
import ./walk { Minutes, Walk }

part proofs/evidence

// No list of walks can add up to more minutes than this, so their sums never overflow.
pub const most_minutes = walk.minutes_in_a_day * Size.max_items()

// A complete list that plainly has the bird, or plainly lacks it.
pub data Search { date: Date, minutes: Minutes, was_found: Bool }

// `sightings` has the date of each accepted sighting, from any kind of list.
pub data Evidence { sightings: List<Date>, searches: List<Search> }

// An incomplete list is no search even when it has the bird. Counting its finds and never its
// misses would make the bird seem easier to find than it is.
fn search_on(walk: Walk, bird: Text) -> Search? {
  outcome = walk.outcome(bird)
  if not walk.is_complete or outcome == :unsure { return none }
  Search { date: walk.date, minutes: walk.minutes, was_found: outcome == :found }
}

fn sighting_on(walk: Walk, bird: Text) -> Date? {
  if walk.outcome(bird) == :found { walk.date } else { none }
}

pub fn gather(walks: [Walk], bird: Text) -> Evidence {
  claim every walk in walks {
    if walk.accepted.has(bird) { result.sightings.has(walk.date) }
  }

  claim every date in result.sightings {
    any walk in walks { walk.accepted.has(bird) and walk.date == date }
  }

  Evidence {
    sightings: walks.filter_map(walk => sighting_on(walk, bird)),
    searches: walks.filter_map(walk => search_on(walk, bird)),
  }
}

// The dates whose walks count for a bird: those up to today, from its start date in each year.
pub data Period { today: Date, start_date: Date?, hemisphere: Hemisphere }

pub fn Period.has(self, date: Date) -> Bool {
  date <= @today and not spring.is_before_start(date, @start_date, @hemisphere)
}

pub fn Evidence.within(self, period: Period) -> Evidence {
  Evidence {
    sightings: @sightings.filter(date => period.has(date)),
    searches: @searches.filter(search => period.has(search.date)),
  }
}

// The springs that have an accepted sighting, oldest first.
pub fn Evidence.springs_seen(self, hemisphere: Hemisphere) -> List<Spring> {
  claim never panics
  claim result.strictly_sorted((a, b) => a.year < b.year)
  claim every date in @sightings {
    spec season = Spring { year: date.year, hemisphere }
    if season.day_of(date) is not none { result.has(season) }
  }

  claim every season in result {
    season.hemisphere == hemisphere and (any date in @sightings { season.has(date) })
  }

  var seen = List<Spring>()
  for date in @sightings {
    invariant seen.all_distinct(it => it.year)

    season = Spring { year: date.year, hemisphere }
    if season.day_of(date) is not none and not seen.has(season) { seen.push(season) }
  }

  seen.sorted_by(season => season.year)
}

// The day of the spring's first accepted sighting.
pub fn Evidence.first_seen(self, spring: Spring) -> Day? {
  claim (result is none) == (every date in @sightings { spring.day_of(date) is none })
  claim if result is some(first) {
    first <= spring.last_day() and @sightings.has(spring.date_on(first))
  }

  claim if result is some(first) {
    every date in @sightings {
      if spring.day_of(date) is some(day) { first <= day and spring.date_on(first) <= date }
    }
  }

  @sightings.filter_map(date => spring.day_of(date)).min()
}

pub spec fn Evidence.has_sightings_in(self, springs: [Spring]) -> Bool {
  every season in springs { @first_seen(season) is not none }
}

pub fn Evidence.searches_in(self, season: Spring) -> List<Search> {
  claim result == @searches.filter(search => season.has(search.date))

  @searches.filter(search => season.day_of(search.date) is not none)
}

pub spec fn Evidence.agrees_in(self, other: Evidence, season: Spring) -> Bool {
  @first_seen(season) == other.first_seen(season)
    and @searches_in(season) == other.searches_in(season)
}

// For each day of the spring, how long she searched without finding the bird.
pub fn Evidence.minutes_missed(self, spring: Spring) -> List<Int> {
  claim never panics
  claim result.size == spring.last_day() + 1
  claim result.all(minutes => minutes >= 0) and result.sum() <= most_minutes
  claim every day, total in result {
    total == @searches.sum(it => it.minutes_missed_on(spring, day))
  }

  var minutes = List.filled(spring.last_day() + 1, 0)
  for at, search in @searches {
    invariant minutes.all(it => 0 <= it <= 1440 * at) and minutes.sum() <= 1440 * at
    invariant every day, total in minutes {
      total == @searches[..at].sum(it => it.minutes_missed_on(spring, day))
    }

    if not search.was_found and spring.day_of(search.date) is some(day) {
      minutes[day] += search.minutes
    }
  }

  minutes
}

spec fn Search.minutes_missed_on(self, spring: Spring, day: Int) -> Int {
  if not @was_found and spring.day_of(@date) == day { @minutes } else { 0 }
}

// How long she has searched without finding the bird, from a day of the spring to its end.
pub fn Evidence.minutes_missed_since(self, spring: Spring, first: Int) -> Int {
  claim never panics

  @searches.sum(search => {
    is_since = spring.day_of(search.date) is some(day) and day >= first
    if is_since and not search.was_found { Int(search.minutes) } else { 0 }
  })
}

pub const watch_days = 21

// How long she searched without finding the bird in the days before the spring's first sighting.
pub fn Evidence.minutes_watched(self, spring: Spring) -> Int {
  claim never panics
  claim 0 <= result <= @minutes_before(spring.year + 1) - @minutes_before(spring.year)
  claim (result > 0)
    == (@first_seen(spring) is some(first) and has_miss_before(@searches, spring, first))
  claim if @first_seen(spring) is some(first) { result == watch_before(@searches, spring, first) }

  first = @first_seen(spring) else return 0
  proof any_miss_is_a_watch(@searches, spring, first)
  minutes = @searches.sum(search => search.minutes_watching(spring, first))
  prove minutes == watch_before(@searches, spring, first)  // This makes the proof much quicker.
  minutes
}

fn Search.minutes_watching(self, spring: Spring, first: Day) -> Int {
  claim never panics
  claim 0 <= result <= @minutes

  is_before = spring.day_of(@date) is some(day) and first - watch_days <= day < first
  if is_before and not @was_found { @minutes } else { 0 }
}

pub fn Evidence.minutes_watched_over(self, springs: [Spring]) -> Int {
  proved require springs.strictly_sorted((a, b) => a.year < b.year)
  claim never panics
  claim result == springs.sum(season => @minutes_watched(season))
  claim 0 <= result <= most_minutes

  var minutes = 0
  for at, season in springs {
    invariant minutes == springs[..at].sum(it => @minutes_watched(it))
      and 0 <= minutes <= most_minutes

    proof watches_never_overlap(self, springs[..=at])
    minutes += @minutes_watched(season)
  }

  minutes
}

// A spring that wasn't watched says when the bird had come by, but not how much sooner it came.
pub fn Evidence.was_watched(self, spring: Spring) -> Bool {
  claim result == (@first_seen(spring) is some(first) and has_miss_before(@searches, spring, first))

  @minutes_watched(spring) > 0
}

spec fn has_miss_before(searches: [Search], spring: Spring, first: Day) -> Bool {
  opaque
  any search in searches {
    not search.was_found and spring.day_of(search.date) is some(day) and 1 <= first - day <= 21
  }
}

// Wherever an incomplete list stands in the diary, and however long the walk was, it adds no
// search. Unless it has an accepted sighting of the bird, it adds nothing at all.
pub proof fn incomplete_list_is_no_absence(walks: [Walk], at: Size, bird: Text) {
  require at < walks.size and not walks[at].is_complete

  spec with_it = gather(walks, bird)
  spec without_it = gather(walks[..at] + walks[at + 1..], bird)
  claim with_it.searches == without_it.searches
  claim if not walks[at].accepted.has(bird) { identical(with_it, without_it) }
}

pub proof fn unsure_sighting_is_no_evidence(walks: [Walk], at: Size, bird: Text) {
  require at < walks.size and walks[at].unsure.has(bird) and not walks[at].accepted.has(bird)
  claim identical(gather(walks, bird), gather(walks[..at] + walks[at + 1..], bird))
}

// Nor does it matter what else the walks list.
pub proof fn other_birds_are_no_evidence(walks: [Walk], others: [Walk], bird: Text) {
  require walks.size == others.size
  require every at, walk in walks {
    walk.date == others[at].date
      and walk.minutes == others[at].minutes
      and walk.is_complete == others[at].is_complete
      and walk.outcome(bird) == others[at].outcome(bird)
  }

  claim identical(gather(walks, bird), gather(others, bird))
}
