// Reads walks from a file, which she may have typed by hand.
part of spreadsheet

const separators: List<csv.Separator> = [',', ';', '\t', '|']

pub data Unreadable { reason: Text }

// A file's lines, under the names of its columns.
pub data Sheet { names: List<Text>, lines: List<Line> }
pub data Line { number: Int, cells: List<Text> }

// One bad row refuses the whole file. Names are spelled as in `known`, or as on an earlier row.
pub fn read(text: Str, today: Date, take known: List<Text>) -> List<Walk> fails Unreadable {
  sheet = sheet_in(text, separator_of(text)) catch csv.ParseError(error) {
    fail Unreadable { reason: "It isn't a CSV file: {error}." }
  }

  if missing_column(sheet.names) is some(name) {
    fail Unreadable { reason: "It has no column called “{name}”." }
  }

  walks_on(sheet.names, sheet.written_lines(), today, known)
}

// The cells that `read` would take the walks from. It's none if the text isn't CSV.
pub fn sheet_of(text: Str) -> Sheet? {
  sheet_in(text, separator_of(text)) catch csv.ParseError(_) { return none }
}

pub fn Sheet.birds_on(self, line: Line) -> List<Text> { names_in(cell(line, @names, "birds")) }

pub fn Sheet.note_on(self, line: Line) -> Text { cell(line, @names, "note") }

fn Sheet.written_lines(self) -> List<Line> { @lines.filter(line => not line.is_blank()) }

fn Line.is_blank(self) -> Bool { @cells.all(cell => cell.is_blank()) }

fn missing_column(names: [Text]) -> Text? { columns[..4].first_where(name => not names.has(name)) }

fn walks_on(names: [Text], lines: [Line], today: Date, take known: List<Text>) -> List<Walk>
    fails Unreadable {
  claim if succeeds {
    result.size == lines.size
      and every at, back in result { is_reading_of(back, row_on(lines[at], names)) }
  }

  var walks = List<Walk>()
  for line in lines {
    row = row_on(line, names)
    written = entry_on(row, known)
    walk = written.to_walk(today) catch problem {
      fail Unreadable { reason: "Line {line.number}: {explain(problem)}" }
    }

    proof a_row_is_read(row, today, known)
    known += written.list.map(it => it.bird).filter(bird => not known.has(bird))
    walks.push(walk)
  }

  walks
}

fn sheet_in(text: Str, separator: csv.Separator) -> Sheet {
  spec table = csv.table_of(csv.without_bom(text, true), separator)
  claim if succeeds { is_sheet_of(result, table) }

  var rows = reader_for(text, separator), lines = List<Line>()
  spec names = rows.names
  loop {
    invariant not rows.is_exact() and rows.separator_byte() == separator and rows.names == names
    invariant if table.size > 0 {
      lines.size < table.size
        and csv.table_of(rows.remaining(), separator) == table[lines.size + 1..]
    }

    invariant if table.size > 0 {
      every at, line in lines { is_unescaped(line.cells, table[at + 1]) }
    }

    if not rows.next() { break }
    lines.push(Line { number: rows.line, cells: unescaped(rows.row) })
  }

  Sheet { names: rows.names, lines }
}

fn reader_for(text: Str, separator: csv.Separator) -> csv.Reader {
  spec table = csv.table_of(csv.without_bom(text, true), separator)
  claim if has_own_heading(text, separator) { succeeds }
  claim if succeeds {
    not result.is_exact() and result.separator_byte() == separator
  }

  claim if succeeds and table.size > 0 {
    is_heading(result.names, table[0]) and csv.table_of(result.remaining(), separator) == table[1..]
  }

  var rows = csv.named_reader(text, separator)
  rows.rename_columns(name => column_name(name))
  rows
}

fn column_name(cell: Str) -> Text {
  claim every name in columns {
    if csv.reads_back_as(cell, name, true) { result == name }
  }

  without_marks(cell).trim().lower_ascii()
}

fn unescaped(cells: [Text]) -> List<Text> {
  claim is_unescaped(result, cells)

  cells.map(cell => without_marks(cell))
}

// Takes out the marks that keep a spreadsheet from running a cell as a formula.
fn without_marks(cell: Str) -> Text {
  claim every written: Text {
    if csv.reads_back_as(cell, written, true) { result == written }
  }

  csv.unescape_formula(cell)
}

// The heading decides, since tabs or bars in her notes can mislead a guess from the rows. The guess
// is only used to say what a bad file lacks.
fn separator_of(text: Str) -> csv.Separator {
  claim if has_own_heading(text, ',') { result == ',' }

  separators.first_where(separator => has_heading(text, separator)) else csv.guess_separator(text)
}

fn has_heading(text: Str, separator: csv.Separator) -> Bool {
  claim if has_own_heading(text, separator) { result }

  rows = reader_for(text, separator) catch _ { return false }
  missing_column(rows.names) is none
}

fn row_on(line: Line, names: [Text]) -> Row {
  Row {
    date: cell(line, names, "date"),
    minutes: cell(line, names, "minutes"),
    complete: cell(line, names, "complete"),
    birds: cell(line, names, "birds"),
    note: cell(line, names, "note"),
  }
}

fn cell(line: Line, names: [Text], column: Text) -> Text {
  line.cells.get(names.find(column) else return "") else ""
}

fn entry_on(row: Row, known: [Text]) -> Entry {
  // In any file, a list is complete only if its row says so.
  claim if result.is_complete == true {
    ["yes", "y", "true", "1"].has(row.complete.trim().lower_ascii())
  }

  claim bird_list.is_list_of(result.list, names_in(row.birds))

  Entry {
    date: Date.parse(row.date.trim()),
    minutes: row.minutes.trim().to_int(),
    is_complete: yes_or_no(row.complete.trim()),
    list: bird_list.from_typed(names_in(row.birds), known),
    note: row.note.trim(),
  }
}

fn names_in(birds: Str) -> List<Text> {
  claim result.size == birds.parts(';').size
  claim every at, name in result { name == birds.parts(';')[at].trim() }

  birds.split(';').list().map(name => Text(name.trim()))
}

fn yes_or_no(word: Str) -> Bool? {
  match word.lower_ascii() {
    "yes" | "y" | "true" | "1" => true
    "no" | "n" | "false" | "0" => false
    else => none
  }
}

fn explain(problem: entry.Problem) -> Str {
  match problem {
    :no_date => "Write the date as in 2026-04-15."
    :kind_unsaid => "Say yes or no under “complete”."
    else => problem.message
  }
}
