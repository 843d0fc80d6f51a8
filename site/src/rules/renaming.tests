import ./diary { BirdNote, Settled }
import ./helpers { complete, date, diary_of, winter_walks }
import ./suggestion

const hers: List<Text> = ["Grey heron", "Rüppell's Warbler", "Swift", "Swifts"]
const known: List<Text> = hers + field_guide.names().filter(name => not hers.has(name))

test "what she types takes the spelling of another of her birds, or the field guide's" {
  expect name_for("Swifts", " swift ", known) == "Swift"
  expect name_for("Swifts", "RUPPELLS warbler.", known) == "Rüppell's Warbler"
  expect name_for("Swifts", "rainbow bee eater", known) == "Rainbow Bee-eater"
  expect name_for("Swift", each("swift.", "SWIFT"), known) == "Swift"
}

test "with no match it's kept as typed, with a capital, so capitals and accents can be corrected" {
  expect name_for("Grey heron", "Grey Heron", known) == "Grey Heron"
  expect name_for("Grey heron", "  grey   heron ", known) == "Grey heron"
  expect name_for("Rüppell's Warbler", "ruppell's Warbler", known) == "Ruppell's Warbler"
  expect name_for("Swifts", "étourneau", known) == "Étourneau"
  expect name_for("Swifts", "ツバメ", known) == "ツバメ"
  expect name_for("Swifts", "swal", known) == "Swal"
}

test "a blank name, or one with a question mark, semicolon or comma, is refused" {
  for typed in ["", " ", "\t\u{a0}", "\u{200b} \u{feff}"] {
    expect name_for("Swift", typed, known) fails Refusal.blank
  }

  for typed in ["Swallow?", "Swallow (?)", "Swallow？", "?"] {
    expect name_for("Swift", typed, known) fails Refusal.question_mark
  }

  for typed in ["Swallow; Cuckoo", ";"] {
    expect name_for("Swift", typed, known) fails Refusal.semicolon
  }

  for typed in ["Whitethroat, Lesser", "Swallow,", ","] {
    expect name_for("Swift", typed, known) fails Refusal.comma
  }
}

test "any name that she gives is logged as that bird from then on" (typed: Text) {
  name = name_for("Swifts", typed, known) catch _ { return }
  expect entry.list_of([name], [name]) == [entry.Listed { bird: name }] and not name.has(',')
}

// A walk with birds as she'd write them, such as "Swift?".
fn walk_with(written: [Text]) -> Walk {
  Walk {
    ..complete("2027-05-03", 60, written.filter(it => not it.has('?'))),
    unsure: written.filter_map(it => Text(try it.strip_suffix("?"))),
  }
}

const lists_renamed: List<(List<Text>, List<Text>)> = [
  (["Hobby", "Cukoo", "Wren"], ["Hobby", "Cuckoo", "Wren"]),
  (["Cukoo?", "Wren?"], ["Cuckoo?", "Wren?"]),
  (["Cukoo", "Wren", "Cuckoo"], ["Cuckoo", "Wren"]),
  (["Cukoo?", "Cuckoo?"], ["Cuckoo?"]),
  (["Cukoo", "Cuckoo?"], ["Cuckoo"]),
  (["Cuckoo", "Cukoo?"], ["Cuckoo"]),
  (["Cuckoo?", "Cukoos"], ["Cuckoo?", "Cukoos"]),
]

test "doubt goes with the name, and a walk that had both lists it once, as sure if either was" {
  var current = diary_of(lists_renamed.map(it => walk_with(it.0)))
  expect rename(edit current, "Cukoo", "Cuckoo").walks_changed() == 6
  expect current.walks == diary_of(lists_renamed.map(it => walk_with(it.1))).walks
  expect current.settings == Settings { renamings: 1 }
}

test "a bird that's only on a doubtful list is in the diary, so its choices win though unset" {
  var current = diary_of([walk_with(["Chiff"]), walk_with(["Chiffchaff?"])])
  current.settings.set_kind("Chiff", :not_followed)
  expect rename(edit current, "Chiff", "Chiffchaff").is_merger
  expect current.settings == Settings { renamings: 1 }
}

test "a settled bird isn't suggested under its new name, and nor is a settled name" {
  var current = diary_of(winter_walks())
  current.settings.set_kind("Robin", :summer_visitor)
  current.settings.set_kind("Fieldfare", :summer_visitor)
  current.settings.set_note("Fieldfare", none)
  _ = rename(edit current, "Robin", "Redbreast")
  _ = rename(edit current, "Redwing", "Fieldfare")
  _ = rename(edit current, "Sand Martin", "Bank Swallow")
  expect suggestion.birds(current) == ["Bank Swallow", "Blackcap"]
}

test "Undo keeps what she has done since" {
  var current = diary_of(List.filled(5, walk_with(["Chiff", "Wren"])))
  current.settings.set_kind("Chiff", :passes_through)
  done = rename(edit current, "Chiff", "Chiffchaff")
  current.walks["0"].minutes = 5
  current.walks["1"] = walk_with(["Chiffchaff", "Hobby?"])
  current.walks["2"] = walk_with(["Wren", "Chiffchaff?"])
  current.walks["3"] = walk_with(["Wren"])
  _ = current.walks.swap_remove("4")
  current.walks["5"] = walk_with(["Chiffchaff"])
  current.settings.set_usual_date("Chiffchaff", date("2001-03-20"))
  expect undo(edit current, done)
  expect current.walks.values() == [
    Walk { ..walk_with(["Chiff", "Wren"]), minutes: 5 },
    walk_with(["Chiff", "Hobby?"]),
    walk_with(["Wren", "Chiffchaff?"]),
    walk_with(["Wren"]),
    walk_with(["Chiffchaff"]),
  ]

  expect current.note_on("Chiff") == BirdNote { passes_through: true }
  expect current.note_on("Chiffchaff").usual_date == date("2001-03-20")
}

// With only four names, they often meet on a walk.
type Name = a | b | c | d

data Drawn {
  walks: List<(Walk, List<(Name, Bool)>)>,
  notes: List<(Name, BirdNote)>,
  settled: List<(Name, Settled)>,
}

fn Drawn.diary(self) -> Diary {
  var made = diary_of(@walks.map(((walk, birds)) => {
    list = Map.of(birds, it => (Text(it.0.name), it.1))
    Walk {
      ..walk,
      accepted: list.filter((_, is_sure) => is_sure).keys(),
      unsure: list.filter((_, is_sure) => not is_sure).keys(),
    }
  }))

  made.settings.notes = Map.of(@notes, it => (Text(it.0.name), it.1))
  made.settings.settled = Map.of(@settled, it => (Text(it.0.name), it.1))
  made
}

test "a renamed walk is the one that she'd have got by writing the right name" (drawn: Drawn) {
  before = drawn.diary()
  var current = copy before
  done = rename(edit current, "a", "b")
  for id, was in before.walks {
    written = was.accepted + was.unsure.map(it => "{it}?")
    expected = entry.list_of(written.map(it => it.replace("a", "b")), ["b", "c", "d"])
    now = current.walks[id]
    expect entry.of(now).list.sorted_by(it => it.bird) == expected.sorted_by(it => it.bird)
    expect Walk { ..now, accepted: was.accepted, unsure: was.unsure } == was
  }

  expect done.walks_changed() == before.walks.count((id, was) => current.walks[id] != was)
  expect not current.birds().has("a")
  expect current.note_on("b") == before.note_on(if before.birds().has("b") { "b" } else { "a" })
}

test "undoing each of any renamings straight away puts the diary back" (
  drawn: Drawn,
  pairs: [(Name, Name)],
) {
  var current = drawn.diary()
  for (from, to) in pairs.filter(it => it.0 != it.1) {
    done = rename(edit current, from.name, to.name)
    expect undo(edit current, done)
  }

  current.settings.renamings = 0
  expect current == drawn.diary() and current.walks.values() == drawn.diary().walks.values()
}

// An Undo is for the renaming that has this many after it.
type Step = renames(Name, Name) | undoes(Later)
type Later = Int where 0 <= it <= 2

test "whichever Undos she presses, the diary is what the renamings that stand make of hers" (
  drawn: Drawn,
  steps: [Step],
) {
  var current = drawn.diary(), history = List<Renamed>(), undone = Set<Int>()
  for step in steps {
    match step {
      :renames(from, to) => if from != to { history.push(rename(edit current, from.name, to.name)) }
      :undoes(later) => if history.get(history.size - 1 - later) is some(done) {
        expect undo(edit current, done) == (later == 0)
        if later == 0 { undone.add(history.size - 1) }
      }
    }
  }

  var expected = drawn.diary()
  for at, done in history {
    if not undone.has(at) { _ = rename(edit expected, done.from, done.to) }
  }

  expect current.walks.values() == expected.walks.values()
  expect current.settings.notes == expected.settings.notes
  expect current.settings.settled == expected.settings.settled
}
