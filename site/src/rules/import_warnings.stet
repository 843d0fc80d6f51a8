// All that an import warns her of before it saves a file's walks. The same question then lists any
// new names, as it does for the form.
import ../words
import ./bird_names { words_of }
import ./duplicates
import ./spreadsheet { Line, Sheet }
import ./walk { Walk }

// The warnings, in the order in which she reads them. `incoming` is what was read from the text.
pub fn about(text: Str, incoming: [Walk], existing: [Walk], known: [Text]) -> List<Text> {
  slips_in(text, known) + [corrections(incoming, existing)].filter_map(it => it)
}

// Where a file may not be read as she meant it. A bird that fell off a complete list would count as
// a miss. The two warnings about notes give every such line, and the others only the first. A file
// that can't be read has none.
fn slips_in(text: Str, known: [Text]) -> List<Text> {
  sheet = spreadsheet.sheet_of(text) else return []
  warnings = [joined_names(sheet), birds_in_notes(sheet, known), walks_in_notes(sheet)]
    + List.filled_by(sheet.names.size, at => unread_column(sheet, at))
  warnings.filter_map(it => it)
}

// Each of these ends a name in the form. Here she may mean one bird, as in "Warbler, Willow".
const name_breaks = ascii_set(",\t\r\n")

fn joined_names(sheet: Sheet) -> Text? {
  for line in sheet.lines {
    for name in sheet.birds_on(line) {
      if name.split_in(name_breaks).count(part => not part.is_blank()) > 1 {
        return "On line {line.number}, “{name}” would be one bird. Put semicolons between birds."
      }
    }
  }

  none
}

// A comma in place of a semicolon puts the rest of a list under "note".
fn birds_in_notes(sheet: Sheet, known: [Text]) -> Text? {
  birds = Names(known + sheet.lines.flat_map(line => sheet.birds_on(line)))
  slips = sheet.lines.filter(line => birds.adds_to_list(sheet.note_on(line), sheet.birds_on(line)))
  first = try slips.first()
  "On line {first.number}, “{sheet.note_on(first).trim()}” would be a note, and not on the walk's list. Put semicolons between birds.{also_on(slips[1..])}"
}

// No name runs on past one of these. An old one may have a comma.
const list_breaks = ascii_set(";\t\r\n")

// The names to look for in notes.
type Names { keys: Set<Text> }

fn Names.new(written: [Text]) -> Names {
  Names {
    keys: Set.of(Set.of(written).map(name => words_of(name)).filter(key => not key.is_empty())),
  }
}

// Whether a note is nothing but these names, and the walk's list lacks one of them.
fn Names.adds_to_list(self, note: Str, listed: [Text]) -> Bool {
  var named = List<Text>()
  for part in note.split_in(list_breaks) { named += @keys_making(words_of(part)) else return false }
  named.any(key => not listed.any(name => words_of(name) == key))
}

// The names that make up all of these words, if any do. A Curlew Sandpiper is taken for one bird,
// even if she also has a Curlew and a Sandpiper.
fn Names.keys_making(self, words: Str) -> List<Text>? {
  var up_to = Map<Int, List<Text>>()
  up_to[0] = []
  for at in 0..words.size {
    before = copy (up_to.get(at) else continue)
    for key in @keys {
      if words.bytes[at..].starts_with(key) and not up_to.has(at + key.size) {
        up_to[at + key.size] = before + [key]
      }
    }
  }

  up_to.get(words.size)
}

// A quotation mark begins a note that takes in every row up to the next one.
fn walks_in_notes(sheet: Sheet) -> Text? {
  slips = sheet.lines.filter(line => date_on_later_line(sheet.note_on(line)) is not none)
  first = try slips.first()
  day = try date_on_later_line(sheet.note_on(first))
  "On line {first.number}, the note runs on over a line with the date {day}, which wouldn't be a walk. Look for a stray quotation mark.{also_on(slips[1..])}"
}

const line_breaks = ascii_set("\r\n")
const date_shape = "0000-00-00"

// The first date after a note's first line. Only its shape counts, since it may be mistyped too.
fn date_on_later_line(note: Str) -> Text? {
  later = try note.cut_in(line_breaks).1
  shape = later.bytes.map(byte => if byte.is_digit() { u8('0') } else { byte })
  at = try shape.find_bytes(date_shape)
  later[at..at + date_shape.size]
}

// The first such note may be just as she meant it, so she's told of the rest too.
fn also_on(lines: [Line]) -> Text {
  if lines.is_empty() { return "" }
  numbers = lines.map(line => "{line.number}").join(", ")
  " Check {if lines.size == 1 { "line" } else { "lines" }} {numbers} too."
}

fn unread_column(sheet: Sheet, at: Size) -> Text? {
  name = sheet.names[at]
  if spreadsheet.columns.has(name) { return none }
  line = try sheet.lines.first_where(it => not it.cells[at].is_blank())
  column = if name.is_empty() { "Column {at + 1}" } else { "The column “{name}”" }
  "{column} would be left out, with “{line.cells[at].trim()}” on line {line.number}."
}

// An old backup may have a walk as it was before she corrected it.
fn corrections(incoming: [Walk], existing: [Walk]) -> Text? {
  days = duplicates.days_that_differ(incoming, existing)
  first = try days.first()
  others = Set.of(days).size - 1
  more = if others == 0 { "" } else { " and on {others.with_noun("other day", "other days")}" }
  "Your diary has a different walk on {words.date_and_year(first)}{more}. Both would be kept, even if one is a correction of the other."
}
