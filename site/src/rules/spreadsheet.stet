// Walks as a CSV file, for a backup or for typing in old notebooks.
import csv
import time { Date }
import ./entry { Entry }
import ./walk { Walk }

const columns: List<Text> = ["date", "minutes", "complete", "birds", "note"]

pub data Unreadable { reason: Text }

pub fn write(walks: [Walk]) -> Text {
  var out = csv.Writer.for_people(',')
  out.write_row(columns)
  for walk in walks.sorted_by(it => it.date) {
    birds = (walk.accepted + walk.unsure.map(bird => "{bird}?")).join("; ")
    is_complete = if walk.is_complete { "yes" } else { "no" }
    out.write_row(["{walk.date}", "{walk.minutes}", is_complete, birds, walk.note])
  }

  // Excel needs this mark to read accents.
  "\u{feff}{out.take_text()}"
}

// One bad row refuses the whole file. Names are spelled as in `known`, or as on an earlier row.
pub fn read(text: Str, today: Date, take known: List<Text>) -> List<Walk> fails Unreadable {
  var walks = List<Walk>()
  {
    var rows = csv.named_reader(text, csv.guess_separator(text))
    rows.rename_columns(name => name.trim().lower_ascii())
    for name in columns[..4] {
      if not rows.names.has(name) {
        fail Unreadable { reason: "It has no column called “{name}”." }
      }
    }

    while rows.next() {
      if rows.row.all(cell => cell.is_blank()) { continue }
      written = entry_on(rows, known)
      known += written.list.map(it => it.bird).filter(bird => not known.has(bird))
      walks.push(written.to_walk(today) catch problem {
        fail Unreadable { reason: "Line {rows.line}: {explain(problem)}" }
      })
    }
  } catch csv.ParseError(error) {
    fail Unreadable { reason: "It isn't a CSV file: {error}." }
  }

  walks
}

fn entry_on(rows: csv.Reader, known: [Text]) -> Entry {
  var written = Entry {
    date: Date.parse(cell(rows, "date")),
    minutes: cell(rows, "minutes").to_int(),
    is_complete: yes_or_no(cell(rows, "complete")),
    note: cell(rows, "note"),
  }

  birds = cell(rows, "birds")
  for bird in birds.split(';') { written.add(bird, known) }
  written
}

fn cell(rows: csv.Reader, column: Str) -> Text {
  csv.unescape_formula(rows.get(column) else "").trim()
}

fn yes_or_no(word: Str) -> Bool? {
  match word.lower_ascii() {
    "yes" | "y" | "true" | "1" => true
    "no" | "n" | "false" | "0" => false
    else => none
  }
}

fn explain(problem: entry.Problem) -> Str {
  match problem {
    :no_date => "Write the date as in 2026-04-15."
    :kind_unsaid => "Say yes or no under “complete”."
    else => problem.message
  }
}

// Leaves out the walks that the diary has already, so that reading a file twice doesn't double her
// hours. Each of the diary's walks stands for just one of the file's.
pub fn unseen(incoming: [Walk], existing: [Walk]) -> List<Walk> {
  var spare = Map<Walk, Int>(), fresh = List<Walk>()
  for walk in existing { spare.get_or_insert(walk, 0) += 1 }
  for walk in incoming {
    edit copies = spare.get_or_insert(walk, 0)
    if copies > 0 { copies -= 1 } else { fresh.push(walk) }
  }

  fresh
}
