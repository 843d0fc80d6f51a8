const known: List<Text> = [
  "Swift", "Chimney Swift", "Cuckoo", "Curlew", "Sandpiper", "Curlew Sandpiper", "Willow/Chiff",
  "Warbler, Wood", "Rüppell's Warbler", ".",
]

fn adds(note: Str, listed: List<Text> = ["Cuckoo"]) -> Bool {
  Names(known).adds_to_list(note, listed)
}

test "a note of nothing but names adds to the list, however they're spelled or separated" {
  expect adds(
    each(" swift.", "Swift (?)", "Swift？", "ruppells warbler", "Willow/Chiff", "Warbler, Wood")
  )
  expect adds("Cuckoo{each("; ", ", ", " ", "\n", "\t", " / ", "|", " & ", "? ")}Chimney Swift;")
}

test "a note with any other word in it, or with no name, adds nothing" {
  for note in ["No Swift yet", "Swift; windy", "2 Swift", "Swifts", "Chimney", "Chimney; Swift"] {
    expect not adds(note)
  }

  for note in ["", " ", "?", ".", "-", ";"] { expect not adds(note) }
}

test "nor does one whose birds are all listed, even as doubtful" {
  expect not adds("Swift; cuckoo", listed: ["cuckoo", "Swift?"])
  expect not adds("Curlew Sandpiper", listed: ["Curlew Sandpiper"])
  expect adds("Curlew Sandpiper", listed: ["Curlew", "Sandpiper"])
  expect adds("Curlew; Sandpiper", listed: ["Curlew Sandpiper"])
  expect adds("Swift", listed: ["Chimney Swift"])
}

test "a date counts anywhere after a note's first line, and only there" {
  line_break = each("\n", "\r\n", "\r")
  expect date_on_later_line("{line_break}2027-05-03,60") == "2027-05-03"
  expect date_on_later_line("Wet{line_break}{line_break}é;2027-05-33") == "2027-05-33"
  expect date_on_later_line("As on 2027-05-03{line_break}but wet, 3 May, 2027-5-3") is none
  expect date_on_later_line("As on 2027-05-03") is none
}
