const hers: List<Text> = ["Grey heron", "Rüppell's Warbler", "Swift", "Swifts"]
const known: List<Text> = hers + field_guide.names().filter(name => not hers.has(name))

test "what she types takes the spelling of another of her birds, or the field guide's" {
  expect name_for("Swifts", " swift ", known) == "Swift"
  expect name_for("Swifts", "RUPPELLS warbler.", known) == "Rüppell's Warbler"
  expect name_for("Swifts", "rainbow bee eater", known) == "Rainbow Bee-eater"
  expect name_for("Swift", each("swift.", "SWIFT"), known) == "Swift"
}

test "with no match it's kept as typed, with a capital, so capitals and accents can be corrected" {
  expect name_for("Grey heron", "Grey Heron", known) == "Grey Heron"
  expect name_for("Grey heron", "  grey   heron ", known) == "Grey heron"
  expect name_for("Rüppell's Warbler", "ruppell's Warbler", known) == "Ruppell's Warbler"
  expect name_for("Swifts", "étourneau", known) == "Étourneau"
  expect name_for("Swifts", "ツバメ", known) == "ツバメ"
  expect name_for("Swifts", "swal", known) == "Swal"
}

test "a blank name, or one with a question mark or semicolon, is refused" {
  for typed in ["", " ", "\t\u{a0}", "\u{200b} \u{feff}"] {
    expect name_for("Swift", typed, known) fails Refusal.blank
  }

  for typed in ["Swallow?", "Swallow (?)", "Swallow？", "?"] {
    expect name_for("Swift", typed, known) fails Refusal.question_mark
  }

  for typed in ["Swallow; Cuckoo", ";"] {
    expect name_for("Swift", typed, known) fails Refusal.semicolon
  }
}

test "any name that she gives is logged as that bird from then on" (typed: Text) {
  name = name_for("Swifts", typed, known) catch _ { return }
  expect entry.list_of([name], [name]) == [entry.Listed { bird: name }]
}
