import ./helpers { complete, date }

const today = Date { year: 2025, month: 5, day: 1 }
const filled = Entry { date: today, minutes: 60, is_complete: true }

test "an entry that's unfinished or impossible is refused" {
  expect filled.to_walk(today) == complete("2025-05-01", 60)
  expect Entry { ..filled, date: none }.to_walk(today) fails Problem.no_date
  expect Entry { ..filled, date: date("0025-05-01") }.to_walk(today) fails Problem.too_old
  expect Entry { ..filled, date: date("2025-05-02") }.to_walk(today) fails Problem.in_future
  expect Entry { ..filled, minutes: each(-5, 0, 1441) }.to_walk(today) fails Problem.bad_length
  expect Entry { ..filled, is_complete: none }.to_walk(today) fails Problem.kind_unsaid
}

test "a bird is listed once, and a question mark makes it unsure" {
  var entry = filled
  for typed in ["hoopoe?", "wryneck ?", "swift", "SWIFT?", "Hoopoe", ""] { entry.add(typed, []) }
  walk = entry.to_walk(today)
  expect walk.accepted == ["Hoopoe", "Swift"] and walk.unsure == ["Wryneck"]
}

test "a walk comes back unchanged from its entry" (walk: Walk) {
  if walk.date.year < earliest_year { return }
  expect of(walk).to_walk(walk.date) == Walk { ..walk, note: walk.note.trim() }
}

const stray_marks: List<Text> = [
  ".", ",", ":", "!", "*", "(", ")", "[", "]", "\"", "'", "’", "-", "–", " ", "\u{a0}", "\u{200b}",
  "\u{feff}", "?", "？",
]

type Mark = Int where 0 <= it < stray_marks.size

fn marks(chosen: [Mark]) -> Text { chosen.map(at => stray_marks[at]).join("") }

test "whatever marks are round a bird's words, it's that bird, and unsure just if one asks" (
  before: [Mark],
  between: [Mark],
  after: [Mark],
) {
  typed = "{marks(before)}Cetti's {marks(between)}Warbler{marks(after)}"
  is_sure = not typed.contains("?") and not typed.contains("？")
  known: List<Text> = ["Cetti", "Cetti's Warbler", "Warbler"]
  expect list_of([typed], known) == [Listed { bird: "Cetti's Warbler", is_sure }]
}

test "names that differ by more than their marks stay apart" {
  names: List<Text> = [
    "Gull 1", "Gull 2", "Gull sp.", "Gull", "Gull (pale)", "🦆", "🦉", "ツバメ", "燕",
  ]
  expect list_of(names, []).map(it => it.bird) == names
}
