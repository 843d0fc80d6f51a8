import ./helpers { complete, date }

const today = Date { year: 2025, month: 5, day: 1 }
const filled = Entry { date: today, minutes: 60, is_complete: true }

test "an entry that's unfinished or impossible is refused" {
  expect filled.to_walk(today) == complete("2025-05-01", 60)
  expect Entry { ..filled, date: none }.to_walk(today) fails Problem.no_date
  expect Entry { ..filled, date: date("0025-05-01") }.to_walk(today) fails Problem.too_old
  expect Entry { ..filled, date: date("2025-05-02") }.to_walk(today) fails Problem.in_future
  expect Entry { ..filled, minutes: each(-5, 0, 1441) }.to_walk(today) fails Problem.bad_length
  expect Entry { ..filled, is_complete: none }.to_walk(today) fails Problem.kind_unsaid
}

test "a name takes the spelling that's already known" {
  known: List<Text> = ["Rainbow Bee-eater", "Rüppell's Warbler"]
  expect spelling("  rainbow   bee eater ", known) == "Rainbow Bee-eater"
  expect spelling("ruppell's warbler?", known) == "Rüppell's Warbler"
  expect spelling("hoopoe", known) == "Hoopoe"
  expect spelling("étourneau", known) == "étourneau"
  expect spelling(" ?; ", known) is none
}

test "a new name leaves its commas out, and a known one keeps them" {
  expect spelling(each("Warbler, Willow", ", warbler,Willow ,"), []) == "Warbler Willow"
  expect spelling(each("Warbler, Willow", "warbler willow"), ["Warbler, Willow"])
    == "Warbler, Willow"
  expect spelling(" , ,", []) is none
}

test "a bird is listed once, and a question mark makes it unsure" {
  var entry = filled
  for typed in ["hoopoe?", "wryneck ?", "swift", "SWIFT?", "Hoopoe", ""] { entry.add(typed, []) }
  walk = entry.to_walk(today)
  expect walk.accepted == ["Hoopoe", "Swift"] and walk.unsure == ["Wryneck"]
}

test "a walk comes back unchanged from its entry" (walk: Walk) {
  if walk.date.year < earliest_year { return }
  expect of(walk).to_walk(walk.date) == Walk { ..walk, note: walk.note.trim() }
}

test "the first suggestion is never another bird whose name ends with what she typed" {
  known: List<Text> = ["Lesser Whitethroat", "Sacred Kingfisher", "Whitethroat"]
  expect filled.suggestions("whitethroat", known) == ["Whitethroat", "Lesser Whitethroat"]
  expect filled.suggestions("whi", known) == ["Whitethroat", "Lesser Whitethroat"]
  expect filled.suggestions("kingfisher", known) == ["Kingfisher", "Sacred Kingfisher"]
  expect filled.suggestions("", known) == known and filled.suggestions("hoopoe", known).is_empty()
}

test "the start of a name is finished, unless it may be another bird's whole name" {
  known: List<Text> = ["Curlew Sandpiper", "Willow Warbler"]
  expect filled.suggestions("curlew", known) == ["Curlew", "Curlew Sandpiper"]
  expect filled.suggestions("curlew s", known) == ["Curlew s", "Curlew Sandpiper"]
  expect filled.suggestions("willow", known) == ["Willow Warbler"]
}

test "a listed bird comes first for its whole name, and makes way for the start of another's" {
  known: List<Text> = ["Whinchat", "Whitethroat", "Wrentit"]
  entry = Entry { list: [Listed { bird: "Whinchat" }, Listed { bird: "Wren" }] }
  expect entry.suggestions("wren", known) == ["Wren", "Wrentit"]
  expect entry.suggestions("whi", known) == ["Whitethroat", "Whinchat"]
}

test "each name in the field guide comes first for itself, listed or not" {
  known = field_guide.names()
  for name in known {
    for entry in [filled, Entry { list: [Listed { bird: name }] }] {
      expect entry.suggestions(name.lower_ascii(), known)[0] == name
    }
  }
}

const stray_marks: List<Text> = [
  ".", ",", ":", "!", "*", "(", ")", "[", "]", "\"", "'", "’", "-", "–", " ", "\u{a0}", "\u{200b}",
  "\u{feff}", "?", "？",
]

type Mark = Int where 0 <= it < stray_marks.size

fn marks(chosen: [Mark]) -> Text { chosen.map(at => stray_marks[at]).join("") }

test "whatever marks are round a bird's words, it's that bird, and unsure just if one asks" (
  before: [Mark],
  between: [Mark],
  after: [Mark],
) {
  typed = "{marks(before)}Cetti's {marks(between)}Warbler{marks(after)}"
  is_sure = not typed.contains("?") and not typed.contains("？")
  known: List<Text> = ["Cetti", "Cetti's Warbler", "Warbler"]
  expect list_of([typed], known) == [Listed { bird: "Cetti's Warbler", is_sure }]
}

test "names that differ by more than their marks stay apart" {
  names: List<Text> = [
    "Gull 1", "Gull 2", "Gull sp.", "Gull", "Gull (pale)", "🦆", "🦉", "ツバメ", "燕",
  ]
  expect list_of(names, []).map(it => it.bird) == names
}

test "a doubt or a stray mark brings up no suggestion for Enter to accept" {
  expect filled.suggestions(each("Swift?", "Swift (?)", "Swift？", ".", "-"), ["Swift"]).is_empty()
}

test "whatever the start of one of her names is called, Enter lists that and no longer name" {
  hers: List<Text> = ["Wrentit", "Ruffed Grouse", "Spotted Owlet", "Kakapo", "Curlew Sandpiper"]
  known = hers + field_guide.names()
  for name in hers {
    for size in 1..=name.size {
      typed = name[..size].trim()
      best = filled.suggestions(typed.lower_ascii(), known)[0]
      is_finished = field_guide.names().has(best) and best.starts_with(typed)
      expect best.lower_ascii() == typed.lower_ascii() or is_finished
    }
  }
}

test "a name that was saved with stray marks never takes the place of the plain one" {
  known: List<Text> = ["(Swift)", "Swift ( )", "Swift"]
  typed = each("Swift", "swift")
  expect spelling(typed, known) == "Swift" and filled.suggestions(typed, known)[0] == "Swift"
}
