// Sorts out, in one go, the birds that she finds too early for a summer visitor.
import time { Date }
import ../field_guide
import ./bird_names
import ./diary { BirdChoices, Diary, Settings }
import ./spring { Hemisphere, Spring }
import ./walk { Walk }

// A spring's first two months are too early.
const opening_months = 2

spec fn is_in_opening_months(date: Date, hemisphere: Hemisphere) -> Bool {
  match hemisphere {
    :north => date.month == 1 or date.month == 2
    :south => date.month == 7 or date.month == 8
  }
}

// It's a summer visitor that she has neither settled nor given a date in her hemisphere's spring.
fn is_undecided(settings: Settings, bird: Str) -> Bool {
  spec said = settings.choices_for(bird)
  claim result
    == (said.is_followed
      and not said.passes_through
      and not settings.settled.has(bird)
      and not is_spring_date(said.start_date, settings.hemisphere)
      and not is_spring_date(said.usual_date, settings.hemisphere))

  choices = settings.choices_for(bird)
  season = Spring { year: diary.any_common_year, hemisphere: settings.hemisphere }
  has_date = (choices.start_date is some(start) and season.day_like(start) is not none)
    or (choices.usual_date is some(usual) and season.day_like(usual) is not none)
  choices.kind() == :summer_visitor and not has_date and not settings.settled.has(bird)
}

spec fn is_spring_date(date: Date?, hemisphere: Hemisphere) -> Bool {
  date is some(given) and Spring { year: given.year, hemisphere }.has(given)
}

// The birds that are suggested.
pub fn birds(current: Diary) -> List<Text> {
  claim bird_names.is_alphabetical(result)
  claim every bird: Text {
    result.has(bird)
      == (is_undecided(current.settings, bird)
        and (any _, walk in current.walks {
          has_in_opening_months(walk, bird, current.settings.hemisphere)
        }))
  }

  hemisphere = current.settings.hemisphere
  var suggested = Set<Text>()
  for _, walk in current.walks {
    invariant every bird: Text {
      suggested.has(bird) == (any id, done in current.walks {
        not _rest.has(id) and has_in_opening_months(done, bird, hemisphere)
      })
    }

    if 0 <= walk.date.month - hemisphere.first_month < opening_months {
      diary.add_all(edit suggested, walk.accepted)
    }
  }

  suggested.retain(bird => is_undecided(current.settings, bird))
  bird_names.alphabetical(suggested)
}

spec fn has_in_opening_months(walk: Walk, bird: Text, hemisphere: Hemisphere) -> Bool {
  walk.accepted.has(bird) and is_in_opening_months(walk.date, hemisphere)
}

// The start date that a suggested bird would get. With none, it would stop being followed.
pub fn start_date_for(bird: Text, hemisphere: Hemisphere) -> Date? {
  claim (result is not none) == field_guide.names().has(bird)
  claim if result is some(date) {
    date.day == 1 and date.month == if hemisphere == :north { 3 } else { 9 }
  }

  if not field_guide.names().has(bird) { return none }
  Date { year: diary.any_common_year, month: hemisphere.first_month + opening_months, day: 1 }
}

fn suggested_choices(settings: Settings, bird: Text) -> BirdChoices {
  match start_date_for(bird, settings.hemisphere) {
    some(date) => BirdChoices { ..settings.choices_for(bird), start_date: date }
    none => BirdChoices { ..settings.choices_for(bird), is_followed: false }
  }
}

// The birds that a confirmation settled, and her settings before it.
pub data Confirmed { birds: List<Text>, before: Settings }

// A listed bird is passed over if she has decided about it since, as she may have in another tab.
pub fn confirm(edit settings: Settings, listed: [Text], unticked: Set<Text>) -> Confirmed {
  claim identical(result.before, old settings) and settings.hemisphere == old settings.hemisphere
  claim every bird: Text {
    result.birds.has(bird) == (listed.has(bird) and is_undecided(old settings, bird))
  }

  // Only the ticked birds' choices change, and each as was suggested.
  claim every bird: Text {
    if result.birds.has(bird) and not unticked.has(bird) {
      settings.choices.get(bird) == suggested_choices(old settings, bird)
    } else {
      settings.choices.get(bird) == (old settings).choices.get(bird)
    }
  }

  // The unticked are settled too, so no listed bird is suggested again.
  claim every bird: Text {
    if result.birds.has(bird) {
      settings.settled.get(bird) == :on_list
    } else {
      settings.settled.get(bird) == (old settings).settled.get(bird)
    }
  }

  done = Confirmed { birds: listed.filter(bird => is_undecided(settings, bird)), before: settings }
  for bird in done.birds {
    settings.settled[bird] = :on_list
    if not unticked.has(bird) {
      settings.choices[bird] = suggested_choices(done.before, bird)
    }
  }

  done
}

// Takes back a confirmation, but nothing that she has done by hand since.
pub fn undo(edit settings: Settings, done: Confirmed) {
  claim settings.hemisphere == old settings.hemisphere
  claim every bird: Text {
    if done.birds.has(bird) and (old settings).settled.get(bird) == :on_list {
      not settings.settled.has(bird)
        and settings.choices.get(bird)
          == restored((old settings).choices.get(bird), done.before.choices.get(bird))
    } else {
      settings.settled.get(bird) == (old settings).settled.get(bird)
        and settings.choices.get(bird) == (old settings).choices.get(bird)
    }
  }

  for bird in done.birds {
    if settings.settled.get(bird) != :on_list { continue }
    _ = settings.settled.swap_remove(bird)
    settings.set_choices(bird, restored(settings.choices.get(bird), done.before.choices.get(bird)))
  }
}

// She may since have given the bird a usual date, or removed it.
fn restored(now: BirdChoices?, before: BirdChoices?) -> BirdChoices? {
  // Otherwise its choices are just as they were.
  claim if now is some(it) and it.usual_date == before?.usual_date { result == before }
  claim if now is none { result is none }

  choices = BirdChoices { ..(before else BirdChoices {}), usual_date: (try now).usual_date }
  if before is none and choices == BirdChoices {} { none } else { choices }
}
