// A whole diary: her walks, and what she has said about her birds.
import json { Json }
import time { Date }
import ../field_guide
import ./bird_list
import ./bird_names
import ./evidence
import ./report { Question, Report, study }
import ./spring { Day, Hemisphere, Spring }
import ./walk { Walk }

// A bird that isn't followed, such as a resident, stays on her lists but gets no estimates.
pub table Kind   | label: Str {
  summer_visitor | "Summer visitor"
  passes_through | "Passes through"
  not_followed   | "Not followed"
}

// What she has said of one bird. Only the day and month of the two dates matter.
pub data BirdChoices {
  is_followed: Bool = true,
  usual_date: Date? = none,
  passes_through: Bool = false,
  start_date: Date? = none,
}

// Her dates are kept in a fixed year, so that they still match their options in later ones.
pub const any_common_year = 2001

pub fn BirdChoices.kind(self) -> Kind {
  if not @is_followed { return :not_followed }
  if @passes_through { :passes_through } else { :summer_visitor }
}

pub fn BirdChoices.with_kind(self, kind: Kind) -> BirdChoices {
  claim result.kind() == kind
  claim result.usual_date == @usual_date and result.start_date == @start_date

  BirdChoices {
    ..self,
    is_followed: kind != :not_followed,
    passes_through: kind == :passes_through,
  }
}

// How she settled a bird's choices: by changing them herself, or by confirming a list of
// suggestions.
pub type Settled = by_hand | on_list

// A `settled` bird is never suggested. That isn't part of its choices, since those would keep the
// bird in the diary after its walks had gone. `renamings` counts even those that were undone, so
// that any tab can tell whether its own is still the latest.
pub data Settings {
  hemisphere: Hemisphere = :north,
  choices: Map<Text, BirdChoices> = Map(),
  settled: Map<Text, Settled> = Map(),
  renamings: Int = 0,
}

// Saved diaries have the choices under their old name.
pub Settings is Json { choices as "notes" }

// With none, the bird is forgotten unless a walk lists it.
pub fn Settings.set_choices(edit self, bird: Str, choices: BirdChoices?) {
  if choices is some(kept) { @choices[bird] = kept } else { _ = @choices.swap_remove(bird) }
}

pub fn Settings.choices_for(self, bird: Str) -> BirdChoices {
  @choices.get(bird) else BirdChoices {}
}

pub fn Settings.set_kind(edit self, bird: Str, kind: Kind) {
  claim @choices_for(bird).kind() == kind and @settled.get(bird) == :by_hand

  @choices[bird] = @choices_for(bird).with_kind(kind)
  @settled[bird] = :by_hand
}

pub fn Settings.set_start_date(edit self, bird: Str, start_date: Date?) {
  claim @choices_for(bird).start_date == start_date and @settled.get(bird) == :by_hand

  @choices[bird] = BirdChoices { ..@choices_for(bird), start_date }
  @settled[bird] = :by_hand
}

pub fn Settings.set_usual_date(edit self, bird: Str, usual_date: Date?) {
  @choices[bird] = BirdChoices { ..@choices_for(bird), usual_date }
}

// A bird that she follows already keeps its choices.
pub fn Settings.follow(edit self, bird: Str) {
  choices = @choices_for(bird)
  if choices.is_followed { @choices[bird] = choices } else { @set_kind(bird, :summer_visitor) }
}

// The walks are kept by their ids.
pub data Diary { walks: Map<Text, Walk> = Map(), settings: Settings = Settings {} }

pub fn Diary.choices_for(self, bird: Str) -> BirdChoices { @settings.choices_for(bird) }

// Every bird that she has listed or has made choices for, in alphabetical order.
pub fn Diary.birds(self) -> List<Text> {
  claim never panics
  claim every bird: Text { result.has(bird) == @mentions(bird) }

  var birds = Set.of(@settings.choices.keys())
  for _, walk in @walks {
    invariant every bird: Text {
      birds.has(bird)
        == (@settings.choices.has(bird)
          or (any id, done in @walks { not _rest.has(id) and lists(done, bird) }))
    }

    add_all(edit birds, walk.accepted)
    add_all(edit birds, walk.unsure)
  }

  bird_names.alphabetical(birds)
}

// The names on these walks that are neither in the diary nor in the field guide. A name is given a
// known one's spelling as it's typed or read, so any that still differs would be another bird.
pub fn Diary.new_names(self, walks: [Walk]) -> List<Text> {
  claim every name: Text {
    result.has(name)
      == (walks.any(walk => lists(walk, name))
        and not @mentions(name)
        and not field_guide.names().has(name))
  }

  claim bird_names.is_alphabetical(result)

  var listed = Set<Text>()
  for at, walk in walks {
    invariant every name: Text { listed.has(name) == walks[..at].any(it => lists(it, name)) }

    add_all(edit listed, walk.accepted)
    add_all(edit listed, walk.unsure)
  }

  known = Set.of(bird_names.known(@birds()))
  listed.retain(name => not known.has(name))
  bird_names.alphabetical(listed)
}

// The walks as they can be saved now, with a comma only in a name that the diary still has.
pub fn Diary.without_new_commas(self, walks: [Walk]) -> List<Walk> {
  claim every walk in result {
    every name: Text {
      if lists(walk, name) and name.has(',') { @mentions(name) or field_guide.names().has(name) }
    }
  }

  known = bird_names.known(@birds())
  walks.map(walk => bird_list.without_new_commas(walk, known))
}

pub fn add_all(edit birds: Set<Text>, names: [Text]) {
  claim every bird: Text {
    birds.has(bird) == ((old birds).has(bird) or names.has(bird))
  }

  for name in names { birds.add(name) }
}

spec fn lists(walk: Walk, bird: Text) -> Bool { walk.accepted.has(bird) or walk.unsure.has(bird) }

pub spec fn Diary.mentions(self, bird: Text) -> Bool {
  @settings.choices.has(bird) or (any _, walk in @walks { lists(walk, bird) })
}

pub fn Diary.usual_day(self, bird: Str, season: Spring) -> Day? {
  claim match @choices_for(bird).usual_date {
    some(given) => result == season.day_like(given)
    none => result is none
  }

  season.day_like(try @choices_for(bird).usual_date)
}

// Whether a walk on this date counts for nothing for a bird, because of its start date.
pub fn Diary.is_before_start(self, bird: Str, date: Date) -> Bool {
  spring.is_before_start(date, @choices_for(bird).start_date, @settings.hemisphere)
}

// A report on each bird that she follows, in the order in which they usually come.
pub fn Diary.reports(self, today: Date, wants_shift: Bool = true) -> List<Report> {
  claim never panics

  claim every report in result { @gives(report, today, wants_shift) }

  // There's a report on each bird that she follows, and on no other.
  claim every bird: Text {
    (any report in result { report.bird == bird })
      == (@mentions(bird) and @choices_for(bird).is_followed)
  }

  walks = @walks.values()
  followed = @birds().filter(bird => @choices_for(bird).is_followed)
  hemisphere = @settings.hemisphere
  var reports = List<Report>()
  for at, bird in followed {
    invariant reports.map(report => report.bird) == followed[..at]

    BirdChoices { usual_date, start_date, passes_through, .. } = @choices_for(bird)
    question = Question {
      bird,
      today,
      hemisphere,
      usual_date,
      start_date,
      passes_through,
      wants_shift,
    }

    reports.push(study(walks, question))
  }

  season = spring.latest(today, hemisphere)
  reports.sorted_by(
    it => it.typical_day() else @usual_day(it.bird, season) else spring.most_days - 1
  )
}

// A report is made from all her walks, the date that's asked about, and her own choices.
spec fn Diary.gives(self, report: Report, today: Date, wants_shift: Bool) -> Bool {
  opaque
  question = Question {
    bird: report.bird,
    today,
    hemisphere: @settings.hemisphere,
    usual_date: @choices_for(report.bird).usual_date,
    start_date: @choices_for(report.bird).start_date,
    passes_through: @choices_for(report.bird).kind() == :passes_through,
    wants_shift,
  }

  study(@walks.values(), question) returns _ and identical(report, study(@walks.values(), question))
}

// What she says of one bird never changes another's report.
pub proof fn other_choices_change_nothing(one: Diary, other: Diary, bird: Text, today: Date) {
  require identical(one.walks, other.walks) and one.settings.hemisphere == other.settings.hemisphere
  require one.choices_for(bird) == other.choices_for(bird)
  claim if one.reports(today) returns these {
    if other.reports(today) returns those {
      every this in these {
        every that in those {
          if this.bird == bird and that.bird == bird { identical(this, that) }
        }
      }
    }
  }
}

// Nor does anything else on her walks than the evidence of that bird.
pub proof fn same_evidence_same_report(one: Diary, other: Diary, bird: Text, today: Date) {
  require identical(
    evidence.gather(one.walks.values(), bird),
    evidence.gather(other.walks.values(), bird),
  )
  require one.settings.hemisphere == other.settings.hemisphere
  require one.choices_for(bird) == other.choices_for(bird)
  claim if one.reports(today) returns these {
    if other.reports(today) returns those {
      every this in these {
        every that in those {
          if this.bird == bird and that.bird == bird { identical(this, that) }
        }
      }
    }
  }
}

// The walks of one spring, oldest first.
pub fn Diary.walks_in(self, season: Spring) -> List<Walk> {
  claim is_permutation(result, @walks.values().filter(walk => season.has(walk.date)))

  @walks.filter((_, walk) => season.day_of(walk.date) is not none).values().sorted_by(it => it.date)
}

// Every spring from the first that has a walk up to the latest, oldest first.
pub fn Diary.springs(self, today: Date) -> List<Spring> {
  latest = spring.latest(today, @settings.hemisphere)
  var first = latest.year
  for _, walk in @walks {
    season = Spring { ..latest, year: walk.date.year }
    if season.day_of(walk.date) is not none { first = min(first, season.year) }
  }

  List.filled_by(latest.year - first + 1, at => Spring { ..latest, year: first + at })
}

// The birds that she lists most often, in alphabetical order.
pub fn Diary.regulars(self, count: Size) -> List<Text> {
  var times = Map<Text, Int>()
  for _, walk in @walks {
    for bird in walk.accepted { times.get_or_insert(bird, 0) += 1 }
  }

  var birds = @birds().sorted_by(bird => -(times.get(bird) else 0))
  birds.truncate(count)
  bird_names.alphabetical(Set.of(birds))
}

// The birds that she follows for which a new walk would be the spring's first sighting.
pub fn Diary.firsts_on(self, walk: Walk) -> List<Text> {
  // A winter sighting is never a first.
  claim every bird in result { not @is_before_start(bird, walk.date) }

  season = Spring { year: walk.date.year, hemisphere: @settings.hemisphere }
  if season.day_of(walk.date) is none { return [] }
  earlier = @walks_in(season).filter(other => other.date <= walk.date)
  walk.accepted.filter(bird => {
    @choices_for(bird).is_followed
      and not @is_before_start(bird, walk.date)
      and not earlier.any(it => it.accepted.has(bird) and not @is_before_start(bird, it.date))
  })
}
