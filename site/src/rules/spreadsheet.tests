import ./duplicates
import ./helpers { complete, date, incomplete }
import ./sample
import ./walk { Minutes }

const header = "date,minutes,complete,birds\n"

fn refusal(text: Str) -> Text {
  _ = read(text, date("2026-05-04"), []) catch error { return error.reason }
  "It was read."
}

test "the whole sample reads back as it was written" {
  walks = sample.make(sample.usual_seed).diary.walks.values()
  expect read(write(walks), sample.today, []) == walks
}

test "any note reads back, and none can run as a formula" (note: Text) {
  walks = [Walk { ..complete("2026-04-01", 60), note: note.trim() }]
  expect read(write(walks), sample.today, []) == walks
  expect write([Walk { ..walks[0], note: "=1+1" }]).contains("'=1+1")
}

test "a note with tabs on several lines isn't taken for the file's columns" {
  walks = [Walk { ..complete("2026-04-01", 60), note: "a\t\n\t\n\ta" }]
  expect read(write(walks), sample.today, []) == walks
}

test "a file can be separated by semicolons, tabs or bars" {
  text = "Date,minutes,complete,birds\n2026-05-01,45,no,Swift?\n".replace(",", each(";", "\t", "|"))
  expect read(text, sample.today, [])
    == [Walk { ..incomplete("2026-05-01", 45), unsure: ["Swift"] }]
  expect refusal(text.replace("minutes", "length")) == "It has no column called “minutes”."
}

// Names and notes are built from these, which mean something to a list, a CSV file or a
// spreadsheet.
const pieces: List<Text> = [
  "Swift", "swift", "bee-eater", "é", "no", "1", " ", "\u{a0}", "\u{feff}", "\t", "\n", "\r", ";",
  "?", ",", "|", "\"", "'", "=", "-", "+", "@", "？", "(", ")", ".",
]

type Piece = Int where 0 <= it < pieces.size
type Days = Int where 0 <= it <= 3

data Outing {
  days: Days,
  minutes: Minutes,
  is_complete: Bool,
  birds: List<List<Piece>>,
  note: List<Piece>,
}

fn text_of(chosen: [Piece]) -> Text { chosen.map(at => pieces[at]).join("") }

// Writes the walks down as the form does, where each is spelled like those before it.
fn logged(outings: [Outing]) -> List<Walk> {
  var walks = List<Walk>()
  for outing in outings.sorted_by(it => it.days) {
    known = walks.flat_map(walk => walk.accepted + walk.unsure)
    var draft = Entry {
      date: date("2026-04-01").plus_days(outing.days),
      minutes: Int(outing.minutes),
      is_complete: outing.is_complete,
      note: text_of(outing.note),
    }

    for bird in outing.birds { draft.add_if_new(text_of(bird), known) }
    walks.push(draft.to_walk(sample.today) catch _ { panic("it's filled in") })
  }

  walks
}

test "whatever she typed, a file reads back exactly, in her own diary or a new one" (
  outings: [Outing],
) {
  walks = logged(outings)
  names = walks.flat_map(walk => walk.accepted + walk.unsure)
  expect names.all(
    name => not name.has(';')
      and not name.has('?')
      and not name.contains("？")
      and name.trim() == name
  )
  expect read(write(walks), sample.today, []) == walks
  expect duplicates.unseen(read(write(walks), sample.today, names), walks).is_empty()
}

test "a file that's typed by hand is read kindly" {
  text =
    "Birds, Date ,Complete,Minutes\nswift; hoopoe?;,2026-05-01,Y, 45\n,,,\nHOOPOE,2026-05-02,no,5\n"
  expect read(text, sample.today, ["Swift"]) == [
    Walk { ..complete("2026-05-01", 45, ["Swift"]), unsure: ["Hoopoe"] },
    incomplete("2026-05-02", 5, ["Hoopoe"]),
  ]
}

test "a bird with a question mark is never accepted, wherever the mark is" {
  typed = each("Swift?\u{a0}", "Swift? \u{feff}", "?Swift", "? Swift", "Swift??", "Swift ?")
  expect read("{header}2026-05-01,60,yes,{typed}\n", sample.today, [])
    == [Walk { ..complete("2026-05-01", 60), unsure: ["Swift"] }]
}

test "a bad file is refused with its line, and a blank is never taken for a complete list" {
  expect refusal("{header}2026-05-01,60,yes,\n2026-05-02,60,,\n")
    == "Line 3: Say yes or no under “complete”."
  expect refusal("{header}01/05/2026,60,yes,\n") == "Line 2: Write the date as in 2026-04-15."
  expect refusal("{header}2026-05-05,60,yes,\n") == "Line 2: That date hasn't come yet."
  expect refusal("date,birds\n") == "It has no column called “minutes”."
  expect refusal("") == "It has no column called “date”."
  expect refusal("{header}2026-05-01,60,yes\n").starts_with("It isn't a CSV file")
  expect refusal("{header}\n,,,\n2026-05-01,0,yes,\n").starts_with("Line 4: Give the walk's length")
  expect refusal("{header}\"oops").starts_with("It isn't a CSV file")
}

test "no text makes the reader panic" (text: Text) { _ = refusal("{header}{text}") + refusal(text) }

test "“Swift (?)” is a doubtful swift, and not a list without one" {
  expect read("{header}2026-05-01,60,yes,Swift (?); Hoopoe [?]\n", sample.today, ["Swift"])
    == [Walk { ..complete("2026-05-01", 60), unsure: ["Swift", "Hoopoe"] }]
}

test "a full stop at the end of a list doesn't make another bird" {
  expect read("{header}2026-05-01,60,yes,Swallow; Swift.\n", sample.today, ["Swift"])
    == [complete("2026-05-01", 60, ["Swallow", "Swift"])]
}
