import ../field_guide
import ./bird_list
import ./entry { Entry }
import ./helpers { complete }
import ./sample

const names: List<Text> = [
  "Swift", "Chimney Swift", "Cuckoo", "Curlew", "Sandpiper", "Curlew Sandpiper", "Willow/Chiff",
  "Warbler, Wood", "Rüppell's Warbler", ".",
]

fn adds(note: Str, listed: List<Text> = ["Cuckoo"]) -> Bool {
  Names(names).adds_to_list(note, listed)
}

test "a note of nothing but names adds to the list, however they're spelled or separated" {
  expect adds(
    each(" swift.", "Swift (?)", "Swift？", "ruppells warbler", "Willow/Chiff", "Warbler, Wood")
  )
  expect adds("Cuckoo{each("; ", ", ", " ", "\n", "\t", " / ", "|", " & ", "? ")}Chimney Swift;")
}

test "a note with any other word in it, or with no name, adds nothing" {
  for note in ["No Swift yet", "Swift; windy", "2 Swift", "Swifts", "Chimney", "Chimney; Swift"] {
    expect not adds(note)
  }

  for note in ["", " ", "?", ".", "-", ";"] { expect not adds(note) }
}

test "nor does one whose birds are all listed, even as doubtful" {
  expect not adds("Swift; cuckoo", listed: ["cuckoo", "Swift?"])
  expect not adds("Curlew Sandpiper", listed: ["Curlew Sandpiper"])
  expect adds("Curlew Sandpiper", listed: ["Curlew", "Sandpiper"])
  expect adds("Curlew; Sandpiper", listed: ["Curlew Sandpiper"])
  expect adds("Swift", listed: ["Chimney Swift"])
}

test "a date counts anywhere after a note's first line, and only there" {
  line_break = each("\n", "\r\n", "\r")
  expect date_on_later_line("{line_break}2027-05-03,60") == "2027-05-03"
  expect date_on_later_line("Wet{line_break}{line_break}é;2027-05-33") == "2027-05-33"
  expect date_on_later_line("As on 2027-05-03{line_break}but wet, 3 May, 2027-5-3") is none
  expect date_on_later_line("As on 2027-05-03") is none
}

test "no text makes the warnings panic" (text: Text) {
  _ = slips_in("date,minutes,complete,birds\n{text}", []) + slips_in(text, [])
}

// Only the file can make a Hoopoe known, and only her diary a Grey Heron.
const spellings: List<Text> = [
  "Swift",
  "swallow.",
  "Cuckoo?",
  "lesser  whitethroat",
  "Grey Heron",
  "HOOPOE (?)",
]

type Spelling = Int where 0 <= it < spellings.size

// With `stray_comma`, her last few birds come after a comma, and so stand where the note should.
type Ending = no_note | remark | ditto | stray_comma(Spelling)

data TypedRow { first: Spelling, others: List<Spelling>, ending: Ending }

fn TypedRow.birds(self) -> List<Text> { Set.of([@first] + @others).map(at => spellings[at]) }

fn TypedRow.cells(self) -> Text {
  birds = @birds()
  match @ending {
    :no_note => "{birds.join("; ")},"
    :remark => "{birds.join("; ")},No Swift since 2025-08-01"
    :ditto => "{birds.join("; ")},\""
    :stray_comma(at) => {
      kept = at % birds.size
      "{birds[..kept].join("; ")}, {birds[kept..].join("; ")}"
    }
  }
}

test "a typed file is refused, or read as she meant, or she's told the first line that isn't" (
  rows: (TypedRow, TypedRow, TypedRow),
  has_cr: Bool,
) {
  known = ["Grey Heron"] + field_guide.names()
  var lines: List<Text> = ["date,minutes,complete,birds,note"], meant = List<Walk>()
  for at, row in [rows.0, rows.1, rows.2, TypedRow { first: 5, others: [], ending: :no_note }] {
    day = "2026-04-0{at + 1}"
    lines.push("{day},60,yes,{row.cells()}")
    written = Entry {
      ..entry.of(complete(day, 60)),
      list: bird_list.from_typed(row.birds(), known),
    }

    meant.push(written.to_walk(sample.today))
  }

  text = lines.join(if has_cr { "\r\n" } else { "\n" })
  walks = spreadsheet.read(text, sample.today, known) catch _ { return }
  said = slips_in(text, known)
  unnoted = walks.map(walk => Walk { ..walk, note: "" })
  match meant.find_where(walk => not unnoted.has(walk)) {
    none => expect said.is_empty()
    some(at) => {
      // A walk that's gone is in the note of the row before.
      line = if unnoted.any(walk => walk.date == meant[at].date) { at + 2 } else { at + 1 }
      expect said.any(warning => warning.starts_with("On line {line},"))
    }
  }
}

test "every line with such a note is given, counting those that a note runs over" {
  rows = [
    "no,,\"\n2026-05-02,60,no,,\"", "no,,Hobby", "no,,\"\n2026-05-09\"", "no,,Hobby", "no,,Hobby",
  ]
  text = "date,minutes,complete,birds,note\n" + rows.map(row => "2026-05-01,60,{row}\n").join("")
  [birds, walks] = slips_in(text, ["Hobby"]) else panic("there's one of each kind")
  expect birds.starts_with("On line 4,") and birds.ends_with(" Check lines 7, 8 too.")
  expect walks.starts_with("On line 2,") and walks.ends_with(" Check line 5 too.")
}
