import ./bird_list
import ./diary { BirdChoices, Settled }
import ./helpers { complete, date, diary_of, winter_walks }
import ./suggestion

// A walk with birds as she'd write them, such as "Swift?".
fn walk_with(written: [Text]) -> Walk {
  Walk {
    ..complete("2027-05-03", 60, written.filter(it => not it.has('?'))),
    unsure: written.filter_map(it => Text(try it.strip_suffix("?"))),
  }
}

const lists_renamed: List<(List<Text>, List<Text>)> = [
  (["Hobby", "Cukoo", "Wren"], ["Hobby", "Cuckoo", "Wren"]),
  (["Cukoo?", "Wren?"], ["Cuckoo?", "Wren?"]),
  (["Cukoo", "Wren", "Cuckoo"], ["Cuckoo", "Wren"]),
  (["Cukoo?", "Cuckoo?"], ["Cuckoo?"]),
  (["Cukoo", "Cuckoo?"], ["Cuckoo"]),
  (["Cuckoo", "Cukoo?"], ["Cuckoo"]),
  (["Cuckoo?", "Cukoos"], ["Cuckoo?", "Cukoos"]),
]

test "doubt goes with the name, and a walk that had both lists it once, as sure if either was" {
  var current = diary_of(lists_renamed.map(it => walk_with(it.0)))
  expect rename(edit current, "Cukoo", "Cuckoo").walks_changed() == 6
  expect current.walks == diary_of(lists_renamed.map(it => walk_with(it.1))).walks
  expect current.settings == Settings { renamings: 1 }
}

test "a bird that's only on a doubtful list is in the diary, so its choices win though unset" {
  var current = diary_of([walk_with(["Chiff"]), walk_with(["Chiffchaff?"])])
  current.settings.set_kind("Chiff", :not_followed)
  expect rename(edit current, "Chiff", "Chiffchaff").is_merger
  expect current.settings == Settings { renamings: 1 }
}

test "a settled bird isn't suggested under its new name, and nor is a settled name" {
  var current = diary_of(winter_walks())
  current.settings.set_kind("Robin", :summer_visitor)
  current.settings.set_kind("Fieldfare", :summer_visitor)
  current.settings.set_choices("Fieldfare", none)
  _ = rename(edit current, "Robin", "Redbreast")
  _ = rename(edit current, "Redwing", "Fieldfare")
  _ = rename(edit current, "Sand Martin", "Bank Swallow")
  expect suggestion.birds(current) == ["Bank Swallow", "Blackcap"]
}

test "Undo keeps what she has done since" {
  var current = diary_of(List.filled(5, walk_with(["Chiff", "Wren"])))
  current.settings.set_kind("Chiff", :passes_through)
  done = rename(edit current, "Chiff", "Chiffchaff")
  current.walks["0"].minutes = 5
  current.walks["1"] = walk_with(["Chiffchaff", "Hobby?"])
  current.walks["2"] = walk_with(["Wren", "Chiffchaff?"])
  current.walks["3"] = walk_with(["Wren"])
  _ = current.walks.swap_remove("4")
  current.walks["5"] = walk_with(["Chiffchaff"])
  current.settings.set_usual_date("Chiffchaff", date("2001-03-20"))
  expect undo(edit current, done)
  expect current.walks.values() == [
    Walk { ..walk_with(["Chiff", "Wren"]), minutes: 5 },
    walk_with(["Chiff", "Hobby?"]),
    walk_with(["Wren", "Chiffchaff?"]),
    walk_with(["Wren"]),
    walk_with(["Chiffchaff"]),
  ]

  expect current.choices_for("Chiff") == BirdChoices { passes_through: true }
  expect current.choices_for("Chiffchaff").usual_date == date("2001-03-20")
}

// With only four names, they often meet on a walk.
type Name = a | b | c | d

data Drawn {
  walks: List<(Walk, List<(Name, Bool)>)>,
  choices: List<(Name, BirdChoices)>,
  settled: List<(Name, Settled)>,
}

fn Drawn.diary(self) -> Diary {
  var made = diary_of(@walks.map(((walk, birds)) => {
    list = Map.of(birds, it => (Text(it.0.name), it.1))
    Walk {
      ..walk,
      accepted: list.filter((_, is_sure) => is_sure).keys(),
      unsure: list.filter((_, is_sure) => not is_sure).keys(),
    }
  }))

  made.settings.choices = Map.of(@choices, it => (Text(it.0.name), it.1))
  made.settings.settled = Map.of(@settled, it => (Text(it.0.name), it.1))
  made
}

test "a renamed walk is the one that she'd have got by writing the right name" (drawn: Drawn) {
  before = drawn.diary()
  var current = copy before
  done = rename(edit current, "a", "b")
  for id, was in before.walks {
    written = was.accepted + was.unsure.map(it => "{it}?")
    expected = bird_list.from_typed(written.map(it => it.replace("a", "b")), ["b", "c", "d"])
    now = current.walks[id]
    expect bird_list.of(now).sorted_by(it => it.bird) == expected.sorted_by(it => it.bird)
    expect Walk { ..now, accepted: was.accepted, unsure: was.unsure } == was
  }

  expect done.walks_changed() == before.walks.count((id, was) => current.walks[id] != was)
  expect not current.birds().has("a")
  expect current.choices_for("b")
    == before.choices_for(if before.birds().has("b") { "b" } else { "a" })
}

test "undoing each of any renamings straight away puts the diary back" (
  drawn: Drawn,
  pairs: [(Name, Name)],
) {
  var current = drawn.diary()
  for (from, to) in pairs.filter(it => it.0 != it.1) {
    done = rename(edit current, from.name, to.name)
    expect undo(edit current, done)
  }

  current.settings.renamings = 0
  expect current == drawn.diary() and current.walks.values() == drawn.diary().walks.values()
}

// An Undo is for the renaming that has this many after it.
type Step = renames(Name, Name) | undoes(Later)
type Later = Int where 0 <= it <= 2

test "whichever Undos she presses, the diary is what the renamings that stand make of hers" (
  drawn: Drawn,
  steps: [Step],
) {
  var current = drawn.diary(), history = List<Renamed>(), undone = Set<Int>()
  for step in steps {
    match step {
      :renames(from, to) => if from != to { history.push(rename(edit current, from.name, to.name)) }
      :undoes(later) => if history.get(history.size - 1 - later) is some(done) {
        expect undo(edit current, done) == (later == 0)
        if later == 0 { undone.add(history.size - 1) }
      }
    }
  }

  var expected = drawn.diary()
  for at, done in history {
    if not undone.has(at) { _ = rename(edit expected, done.from, done.to) }
  }

  expect current.walks.values() == expected.walks.values()
  expect current.settings.choices == expected.settings.choices
  expect current.settings.settled == expected.settings.settled
}
