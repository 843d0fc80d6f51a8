// Walks as a CSV file, for a backup or for typing in old notebooks.
import csv
import time { Date }
import ./bird_list { Listed }
import ./bird_names
import ./entry { Entry }
import ./notes
import ./walk { Walk }

part claims/spreadsheet
part proofs/spreadsheet

const columns: List<Text> = ["date", "minutes", "complete", "birds", "note"]
const separators: List<csv.Separator> = [',', ';', '\t', '|']

pub data Unreadable { reason: Text }

// A walk as the text in its cells.
data Row { date: Text, minutes: Text, complete: Text, birds: Text, note: Text }

// A file's lines, under the names of its columns.
data Sheet { names: List<Text>, lines: List<Line> }
data Line { number: Int, cells: List<Text> }

pub fn write(walks: [Walk]) -> Text {
  claim holds_table(result, table_for(oldest_first(walks)))

  file_with(table_for(oldest_first(walks)))
}

fn oldest_first(walks: [Walk]) -> List<Walk> {
  claim is_permutation(result, walks)

  walks.sorted_by(it => it.date)
}

fn table_for(walks: [Walk]) -> List<List<Text>> {
  claim result.size == walks.size + 1 and result[0] == columns
  claim every at, walk in walks { result[at + 1] == cells_for(walk) }
  claim every cells in result { cells.size == 5 }

  [columns] + walks.map(cells_for)
}

fn cells_for(walk: Walk) -> List<Text> {
  row = row_for(walk)
  [row.date, row.minutes, row.complete, row.birds, row.note]
}

fn file_with(table: [List<Text>]) -> Text {
  proved require every cells in table { cells.size == 5 }
  claim holds_table(result, table)

  var out = csv.Writer.for_people(',')
  for at, cells in table {
    // What's written so far reads back as the rows so far.
    invariant csv.is_written_table(out.pending_text(), table[..at], ',', true)

    spec before = out.pending_text()
    out.write_row(cells)
    proof csv.written_table_grows(out.pending_text(), before, table, at, out)
  }

  proof csv.written_table_reads_back(out.pending_text(), table, ',', true)

  // Excel needs this mark to read accents.
  "\u{feff}{out.take_text()}"
}

fn row_for(walk: Walk) -> Row {
  Row {
    date: "{walk.date}",
    minutes: "{walk.minutes}",
    complete: if walk.is_complete { "yes" } else { "no" },
    birds: marked_names(walk).join("; "),
    note: walk.note,
  }
}

fn marked_names(walk: Walk) -> List<Text> { walk.accepted + walk.unsure.map(doubted) }

fn doubted(bird: Text) -> Text {
  claim result.starts_with(bird) and result[bird.size..] == "?"

  "{bird}?"
}

// One bad row refuses the whole file. Names are spelled as in `known`, or as on an earlier row.
pub fn read(text: Str, today: Date, take known: List<Text>) -> List<Walk> fails Unreadable {
  sheet = sheet_in(text, separator_of(text)) catch csv.ParseError(error) {
    fail Unreadable { reason: "It isn't a CSV file: {error}." }
  }

  if missing_column(sheet.names) is some(name) {
    fail Unreadable { reason: "It has no column called “{name}”." }
  }

  walks_on(sheet.names, sheet.written_lines(), today, known)
}

fn Sheet.written_lines(self) -> List<Line> { @lines.filter(line => not line.is_blank()) }

fn Line.is_blank(self) -> Bool { @cells.all(cell => cell.is_blank()) }

fn missing_column(names: [Text]) -> Text? { columns[..4].first_where(name => not names.has(name)) }

fn walks_on(names: [Text], lines: [Line], today: Date, take known: List<Text>) -> List<Walk>
    fails Unreadable {
  claim if succeeds {
    result.size == lines.size
      and every at, back in result { is_reading_of(back, row_on(lines[at], names)) }
  }

  var walks = List<Walk>()
  for line in lines {
    row = row_on(line, names)
    written = entry_on(row, known)
    walk = written.to_walk(today) catch problem {
      fail Unreadable { reason: "Line {line.number}: {explain(problem)}" }
    }

    proof a_row_is_read(row, today, known)
    known += written.list.map(it => it.bird).filter(bird => not known.has(bird))
    walks.push(walk)
  }

  walks
}

fn sheet_in(text: Str, separator: csv.Separator) -> Sheet {
  spec table = csv.table_of(csv.without_bom(text, true), separator)
  claim if succeeds { is_sheet_of(result, table) }

  var rows = reader_for(text, separator), lines = List<Line>()
  spec names = rows.names
  loop {
    invariant not rows.is_exact() and rows.separator_byte() == separator and rows.names == names
    invariant if table.size > 0 {
      lines.size < table.size
        and csv.table_of(rows.remaining(), separator) == table[lines.size + 1..]
    }

    invariant if table.size > 0 {
      every at, line in lines { is_unescaped(line.cells, table[at + 1]) }
    }

    if not rows.next() { break }
    lines.push(Line { number: rows.line, cells: unescaped(rows.row) })
  }

  Sheet { names: rows.names, lines }
}

fn reader_for(text: Str, separator: csv.Separator) -> csv.Reader {
  spec table = csv.table_of(csv.without_bom(text, true), separator)
  claim if has_own_heading(text, separator) { succeeds }
  claim if succeeds {
    not result.is_exact() and result.separator_byte() == separator
  }

  claim if succeeds and table.size > 0 {
    is_heading(result.names, table[0]) and csv.table_of(result.remaining(), separator) == table[1..]
  }

  var rows = csv.named_reader(text, separator)
  rows.rename_columns(name => column_name(name))
  rows
}

fn column_name(cell: Str) -> Text {
  claim every name in columns {
    if csv.reads_back_as(cell, name, true) { result == name }
  }

  without_marks(cell).trim().lower_ascii()
}

fn unescaped(cells: [Text]) -> List<Text> {
  claim is_unescaped(result, cells)

  cells.map(cell => without_marks(cell))
}

// Takes out the marks that keep a spreadsheet from running a cell as a formula.
fn without_marks(cell: Str) -> Text {
  claim every written: Text {
    if csv.reads_back_as(cell, written, true) { result == written }
  }

  csv.unescape_formula(cell)
}

// The heading decides, since tabs or bars in her notes can mislead a guess from the rows. The guess
// is only used to say what a bad file lacks.
fn separator_of(text: Str) -> csv.Separator {
  claim if has_own_heading(text, ',') { result == ',' }

  separators.first_where(separator => has_heading(text, separator)) else csv.guess_separator(text)
}

fn has_heading(text: Str, separator: csv.Separator) -> Bool {
  claim if has_own_heading(text, separator) { result }

  rows = reader_for(text, separator) catch _ { return false }
  missing_column(rows.names) is none
}

fn row_on(line: Line, names: [Text]) -> Row {
  Row {
    date: cell(line, names, "date"),
    minutes: cell(line, names, "minutes"),
    complete: cell(line, names, "complete"),
    birds: cell(line, names, "birds"),
    note: cell(line, names, "note"),
  }
}

fn cell(line: Line, names: [Text], column: Text) -> Text {
  line.cells.get(names.find(column) else return "") else ""
}

fn entry_on(row: Row, known: [Text]) -> Entry {
  // In any file, a list is complete only if its row says so.
  claim if result.is_complete == true {
    ["yes", "y", "true", "1"].has(row.complete.trim().lower_ascii())
  }

  claim bird_list.is_list_of(result.list, names_in(row.birds))

  Entry {
    date: Date.parse(row.date.trim()),
    minutes: row.minutes.trim().to_int(),
    is_complete: yes_or_no(row.complete.trim()),
    list: bird_list.from_typed(names_in(row.birds), known),
    note: row.note.trim(),
  }
}

fn names_in(birds: Str) -> List<Text> {
  claim result.size == birds.parts(';').size
  claim every at, name in result { name == birds.parts(';')[at].trim() }

  birds.split(';').list().map(name => Text(name.trim()))
}

fn yes_or_no(word: Str) -> Bool? {
  match word.lower_ascii() {
    "yes" | "y" | "true" | "1" => true
    "no" | "n" | "false" | "0" => false
    else => none
  }
}

fn explain(problem: entry.Problem) -> Str {
  match problem {
    :no_date => "Write the date as in 2026-04-15."
    :kind_unsaid => "Say yes or no under “complete”."
    else => problem.message
  }
}

// Where `read` may not take a file as she meant it, with the first case of each kind. A bird that
// fell off a complete list would count as a miss. A file that can't be read has no warnings.
pub fn warnings(text: Str, known: [Text]) -> List<Text> {
  sheet = sheet_in(text, separator_of(text)) catch csv.ParseError(_) { return [] }
  found = [sheet.joined_names(), sheet.birds_in_notes(known), sheet.walks_in_notes()]
    + List.filled_by(sheet.names.size, at => sheet.unread_column(at))
  found.filter_map(it => it)
}

// Each of these ends a name in the form. Here she may mean one bird, as in "Warbler, Willow".
const breaks = ascii_set(",\t\r\n")

fn Sheet.joined_names(self) -> Text? {
  for line in @lines {
    for name in names_in(cell(line, @names, "birds")) {
      if name.split_in(breaks).count(part => not part.is_blank()) > 1 {
        return "On line {line.number}, “{name}” would be one bird. Put semicolons between birds."
      }
    }
  }

  none
}

// A comma in place of a semicolon puts the rest of a list under "note".
fn Sheet.birds_in_notes(self, known: [Text]) -> Text? {
  birds = notes.Names(known + @lines.flat_map(line => names_in(cell(line, @names, "birds"))))
  slips = @lines.filter(line => {
    row = row_on(line, @names)
    birds.adds_to_list(row.note, names_in(row.birds))
  })

  first = try slips.first()
  note = cell(first, @names, "note")
  "On line {first.number}, “{note.trim()}” would be a note, and not on the walk's list. Put semicolons between birds.{also_on(slips[1..])}"
}

// A quotation mark begins a note that takes in every row up to the next one.
fn Sheet.walks_in_notes(self) -> Text? {
  slips = @lines.filter(line => notes.date_on_later_line(cell(line, @names, "note")) is not none)
  first = try slips.first()
  day = try notes.date_on_later_line(cell(first, @names, "note"))
  "On line {first.number}, the note runs on over a line with the date {day}, which wouldn't be a walk. Look for a stray quotation mark.{also_on(slips[1..])}"
}

// The first such note may be just as she meant it, so she's told of the rest too.
fn also_on(lines: [Line]) -> Text {
  if lines.is_empty() { return "" }
  numbers = lines.map(line => "{line.number}").join(", ")
  " Check {if lines.size == 1 { "line" } else { "lines" }} {numbers} too."
}

fn Sheet.unread_column(self, at: Size) -> Text? {
  name = @names[at]
  if columns.has(name) { return none }
  line = try @lines.first_where(it => not it.cells[at].is_blank())
  column = if name.is_empty() { "Column {at + 1}" } else { "The column “{name}”" }
  "{column} would be left out, with “{line.cells[at].trim()}” on line {line.number}."
}

// Leaves out the walks that the diary has already, so that reading a file twice doesn't double her
// hours. Each of the diary's walks stands for just one of the file's.
pub fn unseen(incoming: [Walk], existing: [Walk]) -> List<Walk> {
  claim every walk in result { incoming.has(walk) }
  claim every it: Walk {
    copies_of(it, result) == max(copies_of(it, incoming) - copies_of(it, existing), 0)
  }

  var spare = Map<Walk, Int>(), fresh = List<Walk>()
  for at, walk in existing {
    invariant every it: Walk { (spare.get(it) else 0) == copies_of(it, existing[..at]) }

    spare.get_or_insert(gist(walk), 0) += 1
  }

  for at, walk in incoming {
    invariant every it: Walk {
      spec surplus = copies_of(it, incoming[..at]) - copies_of(it, existing)
      copies_of(it, fresh) == max(surplus, 0) and (spare.get(it) else 0) == max(-surplus, 0)
    }

    edit copies = spare.get_or_insert(gist(walk), 0)
    if copies > 0 { copies -= 1 } else { fresh.push(walk) }
  }

  fresh
}

// The days on which the file and the diary each have a walk that the other lacks. Those may be one
// walk, before and after a correction.
pub fn days_that_differ(incoming: [Walk], existing: [Walk]) -> List<Date> {
  in_diary = Set.of(unseen(existing, incoming).map(it => it.date))
  unseen(incoming, existing).map(it => it.date).filter(day => in_diary.has(day))
}

spec fn copies_of(wanted: Walk, walks: [Walk]) -> Int { walks.count(it => gist(it) == wanted) }

// A walk, apart from the order and the spelling of its birds.
fn gist(walk: Walk) -> Walk {
  claim Walk { ..result, accepted: walk.accepted, unsure: walk.unsure } == walk
  claim is_permutation(result.accepted, walk.accepted.map(name => bird_names.letters_of(name)))
  claim is_permutation(result.unsure, walk.unsure.map(name => bird_names.letters_of(name)))

  Walk {
    ..walk,
    accepted: walk.accepted.map(name => bird_names.letters_of(name)).sorted(),
    unsure: walk.unsure.map(name => bird_names.letters_of(name)).sorted(),
  }
}
