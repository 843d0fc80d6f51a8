import ./helpers { date, diary_of, incomplete, winter_walks }

const all_four: List<Text> = ["Blackcap", "Redwing", "Robin", "Sand Martin"]

test "a bird is suggested for a sure sighting in a spring's first two months, of any year" {
  var current = diary_of(winter_walks())
  expect birds(current) == all_four

  for (day, bird) in [
    ("1990-06-30", "June"), ("1991-07-01", "July"), ("1992-08-31", "August"),
    ("1993-09-01", "September"), ("1994-12-31", "December"), ("1996-02-29", "Leap"),
  ] {
    current.walks[day] = incomplete(day, 5, [bird])
  }

  expect birds(current) == ["Blackcap", "Leap", "Redwing", "Robin", "Sand Martin"]
  current.settings.hemisphere = :south
  expect birds(current) == ["August", "July"]
  expect start_date_for("Pacific Koel", :south) == date("2001-09-01")
}

test "only a summer visitor with neither date in this hemisphere's spring is suggested" {
  (choices, is_suggested) = each(
    (BirdChoices {}, true),
    (BirdChoices { is_followed: false }, false),
    (BirdChoices { passes_through: true }, false),
    (BirdChoices { start_date: date("2001-01-01") }, false),
    (BirdChoices { usual_date: date("2001-04-05") }, false),
    (BirdChoices { usual_date: date("2001-10-05") }, true),
  )

  var current = diary_of(winter_walks())
  current.settings.choices["Robin"] = choices
  expect birds(current).has("Robin") == is_suggested
}

test "a choice that she has changed by hand settles a bird, even if she changes it back" {
  var current = diary_of(winter_walks())
  for kind in [diary.Kind.passes_through, :summer_visitor] {
    current.settings.set_kind("Robin", kind)
  }

  for start in [some(date("2001-03-01")), none] {
    current.settings.set_start_date("Redwing", start)
  }

  for usual in [some(date("2001-03-05")), none] {
    current.settings.set_usual_date("Blackcap", usual)
  }

  current.settings.follow("Sand Martin")
  current.settings.set_choices("Robin", none)
  expect birds(current) == ["Blackcap", "Sand Martin"]
}

test "confirming changes the ticked birds, and leaves an unticked one with no choices" {
  var current = diary_of(winter_walks())
  _ = confirm(edit current.settings, all_four, Set.of(["Sand Martin"]))
  expect current.choices_for("Blackcap") == BirdChoices { start_date: date("2001-03-01") }
  expect ["Redwing", "Robin"].all(
    bird => current.choices_for(bird) == BirdChoices { is_followed: false }
  )
  expect current.settings.choices.size == 3 and birds(current).is_empty()
}

test "confirming passes over a bird that she has decided about since the list was made" {
  var settings = Settings {}
  settings.set_kind("Robin", :passes_through)
  done = confirm(edit settings, ["Redwing", "Robin"], Set())
  expect done.birds == ["Redwing"] and settings.choices_for("Robin").kind() == :passes_through
}

test "Undo keeps what she has done by hand since" {
  var current = diary_of(winter_walks())
  done = confirm(edit current.settings, all_four, Set())
  current.settings.set_kind("Robin", :passes_through)
  current.settings.set_usual_date("Blackcap", date("2001-04-05"))
  undo(edit current.settings, done)
  expect current.choices_for("Robin").kind() == :passes_through
  expect current.choices_for("Blackcap") == BirdChoices { usual_date: date("2001-04-05") }
  expect birds(current) == ["Redwing", "Sand Martin"]
}

type Pick = Int where 0 <= it < 4

test "Undo puts back any settings" (
  choices: [(Pick, BirdChoices)],
  unticked: [Pick],
  hemisphere: Hemisphere,
) {
  before = Settings { hemisphere, choices: Map.of(choices, it => (all_four[it.0], it.1)) }
  var settings = copy before
  done = confirm(edit settings, all_four, Set.of(unticked.map(at => all_four[at])))
  undo(edit settings, done)
  expect settings == before
}
