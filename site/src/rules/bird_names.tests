import ./bird_list

test "a name takes the spelling that's already known" {
  known: List<Text> = ["Rainbow Bee-eater", "Rüppell's Warbler"]
  expect spelling("  rainbow   bee eater ", known) == "Rainbow Bee-eater"
  expect spelling("ruppell's warbler?", known) == "Rüppell's Warbler"
  expect spelling("hoopoe", known) == "Hoopoe"
  expect spelling("étourneau", known) == "étourneau"
  expect spelling(" ?; ", known) is none
}

test "a new name leaves its commas out, and a known one keeps them" {
  expect spelling(each("Warbler, Willow", ", warbler,Willow ,"), []) == "Warbler Willow"
  expect spelling(each("Warbler, Willow", "warbler willow"), ["Warbler, Willow"])
    == "Warbler, Willow"
  expect spelling(" , ,", []) is none
}

test "the first suggestion is never another bird whose name ends with what she typed" {
  known: List<Text> = ["Lesser Whitethroat", "Sacred Kingfisher", "Whitethroat"]
  expect offered_for("whitethroat", [], known) == ["Whitethroat", "Lesser Whitethroat"]
  expect offered_for("whi", [], known) == ["Whitethroat", "Lesser Whitethroat"]
  expect offered_for("kingfisher", [], known) == ["Kingfisher", "Sacred Kingfisher"]
  expect offered_for("", [], known) == known and offered_for("hoopoe", [], known).is_empty()
}

test "the start of a name is finished, unless it may be another bird's whole name" {
  known: List<Text> = ["Curlew Sandpiper", "Willow Warbler"]
  expect offered_for("curlew", [], known) == ["Curlew", "Curlew Sandpiper"]
  expect offered_for("curlew s", [], known) == ["Curlew s", "Curlew Sandpiper"]
  expect offered_for("willow", [], known) == ["Willow Warbler"]
}

test "a listed bird comes first for its whole name, and makes way for the start of another's" {
  known: List<Text> = ["Whinchat", "Whitethroat", "Wrentit"]
  listed: List<Text> = ["Whinchat", "Wren"]
  expect offered_for("wren", listed, known) == ["Wren", "Wrentit"]
  expect offered_for("whi", listed, known) == ["Whitethroat", "Whinchat"]
}

test "each name in the field guide comes first for itself, listed or not" {
  known = field_guide.names()
  for name in known {
    for listed in [List<Text>(), [name]] {
      expect offered_for(name.lower_ascii(), listed, known)[0] == name
    }
  }
}

test "a doubt or a stray mark brings up no suggestion for Enter to accept" {
  expect offered_for(each("Swift?", "Swift (?)", "Swift？", ".", "-"), [], ["Swift"]).is_empty()
}

test "whatever the start of one of her names is called, Enter lists that and no longer name" {
  hers: List<Text> = ["Wrentit", "Ruffed Grouse", "Spotted Owlet", "Kakapo", "Curlew Sandpiper"]
  known = hers + field_guide.names()
  for name in hers {
    for size in 1..=name.size {
      typed = name[..size].trim()
      best = offered_for(typed.lower_ascii(), [], known)[0]
      is_finished = field_guide.names().has(best) and best.starts_with(typed)
      expect best.lower_ascii() == typed.lower_ascii() or is_finished
    }
  }
}

test "a name that was saved with stray marks never takes the place of the plain one" {
  known: List<Text> = ["(Swift)", "Swift ( )", "Swift"]
  typed = each("Swift", "swift")
  expect spelling(typed, known) == "Swift" and offered_for(typed, [], known)[0] == "Swift"
}

const all_known = known(["Grey heron", "Rüppell's Warbler", "Swift", "Swifts"])

test "what she types takes the spelling of another of her birds, or the field guide's" {
  expect right_name("Swifts", " swift ", all_known) == "Swift"
  expect right_name("Swifts", "RUPPELLS warbler.", all_known) == "Rüppell's Warbler"
  expect right_name("Swifts", "rainbow bee eater", all_known) == "Rainbow Bee-eater"
  expect right_name("Swift", each("swift.", "SWIFT"), all_known) == "Swift"
}

test "with no match it's kept as typed, with a capital, so capitals and accents can be corrected" {
  expect right_name("Grey heron", "Grey Heron", all_known) == "Grey Heron"
  expect right_name("Grey heron", "  grey   heron ", all_known) == "Grey heron"
  expect right_name("Rüppell's Warbler", "ruppell's Warbler", all_known) == "Ruppell's Warbler"
  expect right_name("Swifts", "étourneau", all_known) == "Étourneau"
  expect right_name("Swifts", "ツバメ", all_known) == "ツバメ"
  expect right_name("Swifts", "swal", all_known) == "Swal"
}

test "a blank name, or one with a question mark, semicolon or comma, is refused" {
  for typed in ["", " ", "\t\u{a0}", "\u{200b} \u{feff}"] {
    expect right_name("Swift", typed, all_known) fails Refusal.blank
  }

  for typed in ["Swallow?", "Swallow (?)", "Swallow？", "?"] {
    expect right_name("Swift", typed, all_known) fails Refusal.question_mark
  }

  for typed in ["Swallow; Cuckoo", ";"] {
    expect right_name("Swift", typed, all_known) fails Refusal.semicolon
  }

  for typed in ["Whitethroat, Lesser", "Swallow,", ","] {
    expect right_name("Swift", typed, all_known) fails Refusal.comma
  }
}

test "any name that she gives is logged as that bird from then on" (typed: Text) {
  name = right_name("Swifts", typed, all_known) catch _ { return }
  expect bird_list.from_typed([name], [name]) == [bird_list.Listed { bird: name }]
    and not name.has(',')
}
