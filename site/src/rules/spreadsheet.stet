// Walks as a CSV file, for a backup or for typing in old notebooks.
import csv
import time { Date }
import ./entry { Entry, Listed }
import ./walk { Walk }

part proofs/spreadsheet

const columns: List<Text> = ["date", "minutes", "complete", "birds", "note"]
const separators: List<csv.Separator> = [',', ';', '\t', '|']

pub data Unreadable { reason: Text }

// A walk as the text in its cells.
data Row { date: Text, minutes: Text, complete: Text, birds: Text, note: Text }

pub fn write(walks: [Walk]) -> Text {
  var out = csv.Writer.for_people(',')
  out.write_row(columns)
  for walk in walks.sorted_by(it => it.date) {
    row = row_for(walk)
    out.write_row([row.date, row.minutes, row.complete, row.birds, row.note])
  }

  // Excel needs this mark to read accents.
  "\u{feff}{out.take_text()}"
}

fn row_for(walk: Walk) -> Row {
  Row {
    date: "{walk.date}",
    minutes: "{walk.minutes}",
    complete: if walk.is_complete { "yes" } else { "no" },
    birds: marked_names(walk).join("; "),
    note: walk.note,
  }
}

fn marked_names(walk: Walk) -> List<Text> { walk.accepted + walk.unsure.map(doubted) }

fn doubted(bird: Text) -> Text { "{bird}?" }

// One bad row refuses the whole file. Names are spelled as in `known`, or as on an earlier row.
pub fn read(text: Str, today: Date, take known: List<Text>) -> List<Walk> fails Unreadable {
  var walks = List<Walk>()
  {
    var rows = reader_for(text, separator_of(text))
    for name in columns[..4] {
      if not rows.names.has(name) {
        fail Unreadable { reason: "It has no column called “{name}”." }
      }
    }

    while rows.next() {
      if rows.row.all(cell => cell.is_blank()) { continue }
      written = entry_on(current_row(rows), known)
      known += written.list.map(it => it.bird).filter(bird => not known.has(bird))
      walks.push(written.to_walk(today) catch problem {
        fail Unreadable { reason: "Line {rows.line}: {explain(problem)}" }
      })
    }
  } catch csv.ParseError(error) {
    fail Unreadable { reason: "It isn't a CSV file: {error}." }
  }

  walks
}

fn reader_for(text: Str, separator: csv.Separator) -> csv.Reader {
  var rows = csv.named_reader(text, separator)
  rows.rename_columns(name => name.trim().lower_ascii())
  rows
}

// The heading decides, since tabs or bars in her notes can mislead a guess from the rows. The guess
// is only used to say what a bad file lacks.
fn separator_of(text: Str) -> csv.Separator {
  separators.first_where(separator => has_heading(text, separator)) else csv.guess_separator(text)
}

fn has_heading(text: Str, separator: csv.Separator) -> Bool {
  rows = reader_for(text, separator) catch _ { return false }
  columns[..4].all(name => rows.names.has(name))
}

fn current_row(rows: csv.Reader) -> Row {
  Row {
    date: cell(rows, "date"),
    minutes: cell(rows, "minutes"),
    complete: cell(rows, "complete"),
    birds: cell(rows, "birds"),
    note: cell(rows, "note"),
  }
}

fn cell(rows: csv.Reader, column: Str) -> Text { csv.unescape_formula(rows.get(column) else "") }

fn entry_on(row: Row, known: [Text]) -> Entry {
  // In any file, a list is complete only if its row says so.
  claim if result.is_complete == true {
    ["yes", "y", "true", "1"].has(row.complete.trim().lower_ascii())
  }

  claim entry.is_list_of(result.list, names_in(row.birds))

  Entry {
    date: Date.parse(row.date.trim()),
    minutes: row.minutes.trim().to_int(),
    is_complete: yes_or_no(row.complete.trim()),
    list: entry.list_of(names_in(row.birds), known),
    note: row.note.trim(),
  }
}

fn names_in(birds: Str) -> List<Text> {
  claim result.size == birds.parts(';').size
  claim every at, name in result { name == birds.parts(';')[at].trim() }

  birds.split(';').list().map(name => Text(name.trim()))
}

fn yes_or_no(word: Str) -> Bool? {
  match word.lower_ascii() {
    "yes" | "y" | "true" | "1" => true
    "no" | "n" | "false" | "0" => false
    else => none
  }
}

fn explain(problem: entry.Problem) -> Str {
  match problem {
    :no_date => "Write the date as in 2026-04-15."
    :kind_unsaid => "Say yes or no under “complete”."
    else => problem.message
  }
}

// Leaves out the walks that the diary has already, so that reading a file twice doesn't double her
// hours. Each of the diary's walks stands for just one of the file's.
pub fn unseen(incoming: [Walk], existing: [Walk]) -> List<Walk> {
  var spare = Map<Walk, Int>(), fresh = List<Walk>()
  for walk in existing { spare.get_or_insert(walk, 0) += 1 }
  for walk in incoming {
    edit copies = spare.get_or_insert(walk, 0)
    if copies > 0 { copies -= 1 } else { fresh.push(walk) }
  }

  fresh
}

// The form and the import give only such names, since a list has meanings for ";" and "?".
pub spec fn has_plain_names(walk: Walk) -> Bool {
  (walk.accepted + walk.unsure).all(
    name => not name.has(';') and not name.has('?') and name.trim() == name
  )
}

// No bird has become accepted, and none has dropped off the list and so become a miss.
pub spec fn has_same_birds(back: Walk, walk: Walk) -> Bool {
  opaque
  (every bird in back.accepted {
    any name in walk.accepted { entry.is_spelling_of(bird, name) }
  })
    and (every name in walk.accepted { has_spelling(back.accepted, name) })
    and (every name in walk.unsure { has_spelling(back.accepted + back.unsure, doubted(name)) })
}

spec fn has_spelling(birds: [Text], name: Text) -> Bool {
  entry.is_nameless(name) or (any bird in birds { entry.is_spelling_of(bird, name) })
}

pub spec fn is_same_walk(back: Walk, walk: Walk) -> Bool {
  back.date == walk.date
    and back.minutes == walk.minutes
    and back.is_complete == walk.is_complete
    and (if has_plain_names(walk) { has_same_birds(back, walk) })
}

// A walk that's written as a row is read back on its day, at its length, as complete as it was,
// and with its birds as sure as they were.
pub proof fn a_row_reads_back(walk: Walk, today: Date, known: [Text]) {
  claim if entry_on(row_for(walk), known).to_walk(today) returns back { is_same_walk(back, walk) }

  if entry_on(row_for(walk), known).to_walk(today) returns back {
    if has_plain_names(walk) {
      names_read_back(walk)
      birds_read_back(
        walk,
        names_in(row_for(walk).birds),
        entry_on(row_for(walk), known).list,
        back,
      )
    }
  }
}
