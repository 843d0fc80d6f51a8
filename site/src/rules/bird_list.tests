test "a bird is listed once, and a question mark makes it unsure" {
  list = from_typed(["hoopoe?", "wryneck ?", "swift", "SWIFT?", "Hoopoe", ""], [])
  expect birds_in(list, are_sure: true) == ["Hoopoe", "Swift"]
  expect birds_in(list, are_sure: false) == ["Wryneck"]
}

const stray_marks: List<Text> = [
  ".", ",", ":", "!", "*", "(", ")", "[", "]", "\"", "'", "’", "-", "–", " ", "\u{a0}", "\u{200b}",
  "\u{feff}", "?", "？",
]

type Mark = Int where 0 <= it < stray_marks.size

fn marks(chosen: [Mark]) -> Text { chosen.map(at => stray_marks[at]).join("") }

test "whatever marks are round a bird's words, it's that bird, and unsure just if one asks" (
  before: [Mark],
  between: [Mark],
  after: [Mark],
) {
  typed = "{marks(before)}Cetti's {marks(between)}Warbler{marks(after)}"
  is_sure = not typed.contains("?") and not typed.contains("？")
  known: List<Text> = ["Cetti", "Cetti's Warbler", "Warbler"]
  expect from_typed([typed], known) == [Listed { bird: "Cetti's Warbler", is_sure }]
}

test "names that differ by more than their marks stay apart" {
  names: List<Text> = [
    "Gull 1", "Gull 2", "Gull sp.", "Gull", "Gull (pale)", "🦆", "🦉", "ツバメ", "燕",
  ]
  expect from_typed(names, []).map(it => it.bird) == names
}
