part of spreadsheet

proof fn names_split_again(names: [Text]) {
  require names.size > 0 and names.all(name => not name.has(';'))

  spec parts = names.join("; ").parts(';')
  claim parts.size == names.size
  claim every at in 0..names.size {
    parts[at] == (if at == 0 { "" } else { " " }) + names[at]
  }

  spec last = names[names.size - 1]
  if names.size > 1 {
    names_split_again(names[..names.size - 1])
    parts_join(names[..names.size - 1].join("; "), ';', " " + last)
  }
}

// An empty cell is read as one name that's blank.
spec fn names_read(walk: Walk) -> [Text] {
  if marked_names(walk).is_empty() { [""] } else { marked_names(walk) }
}

proof fn names_read_back(walk: Walk) {
  require has_plain_names(walk)
  claim names_in(row_for(walk).birds) == names_read(walk)

  spec names = marked_names(walk)

  prove every name in names { name.trim() == name and not name.has(';') }
  if names.size > 0 { names_split_again(names) }
}

proof fn birds_read_back(walk: Walk, written: [Text], list: [Listed], back: Walk) {
  require bird_list.is_list_of(list, written) and bird_list.has_birds_of(back, list)
  require every name in walk.accepted {
    written.has(name) and not bird_names.has_question_mark(name)
  }

  require every name in walk.unsure { written.has(doubted(name)) }
  require every typed in written {
    typed == "" or bird_names.has_question_mark(typed) or walk.accepted.has(typed)
  }

  claim has_same_birds(back, walk)

  prove bird_names.is_nameless("")

  prove every name in walk.accepted { has_spelling(back.accepted, name) } by {
    kept_is_listed(list, back, name)
  }

  prove every name in walk.unsure { has_spelling(back.accepted + back.unsure, doubted(name)) } by {
    kept_is_listed(list, back, doubted(name))
  }
}

proof fn kept_is_listed(list: [Listed], back: Walk, typed: Text) {
  require bird_list.has_birds_of(back, list) and bird_list.is_kept_in(list, typed)
  claim has_spelling(back.accepted + back.unsure, typed)
  claim if not bird_names.has_question_mark(typed) { has_spelling(back.accepted, typed) }

  if list.first_where(
    it => bird_names.is_spelling_of(it.bird, typed)
      and (it.is_sure or bird_names.has_question_mark(typed))
  ) is some(listed) {
    prove if listed.is_sure { back.accepted.has(listed.bird) } else { back.unsure.has(listed.bird) }
  }
}

spec fn holds_table(text: Str, table: [List<Text>]) -> Bool {
  opaque
  parsed = csv.table_of(csv.without_bom(text, true), ',')
  csv.is_table(csv.without_bom(text, true), ',', Size.largest())
    and parsed.size == table.size
    and every at, cells in table { holds_cells(parsed[at], cells) }
}

spec fn holds_cells(parsed: [[u8]], cells: [Text]) -> Bool {
  parsed.size == cells.size
    and every at, cell in cells { csv.reads_back_as(parsed[at], cell, true) }
}

spec fn is_heading(names: [Text], parsed: [[u8]]) -> Bool {
  opaque
  if holds_cells(parsed, columns) { names == columns } else { true }
}

spec fn is_unescaped(cells: [Text], parsed: [[u8]]) -> Bool {
  opaque
  every written: List<Text> {
    if holds_cells(parsed, written) { cells == written }
  }
}

spec fn is_reading_of(back: Walk, row: Row) -> Bool {
  opaque
  every walk: Walk {
    if row_for(walk) returns written {
      if written == row { is_same_walk(back, walk) }
    }
  }
}

proof fn a_row_is_read(row: Row, today: Date, known: [Text]) {
  claim if entry_on(row, known).to_walk(today) returns back { is_reading_of(back, row) }

  if entry_on(row, known).to_walk(today) returns back {
    prove every walk: Walk {
      if row_for(walk) returns written {
        if written == row { is_same_walk(back, walk) }
      }
    } by {
      a_row_reads_back(walk, today, known)
    }
  }
}

spec fn has_own_heading(text: Str, separator: u8) -> Bool {
  opaque
  parsed = csv.table_of(csv.without_bom(text, true), separator)
  separator == ','
    and csv.is_table(csv.without_bom(text, true), separator, Size.largest())
    and parsed.size > 0
    and holds_cells(parsed[0], columns)
}

spec fn is_sheet_of(sheet: Sheet, parsed: [[[u8]]]) -> Bool {
  opaque
  if parsed.size == 0 { return true }
  is_heading(sheet.names, parsed[0])
    and sheet.lines.size == parsed.size - 1
    and every at, line in sheet.lines { is_unescaped(line.cells, parsed[at + 1]) }
}

proof fn sheet_has_the_table(text: Str, sheet: Sheet, table: List<List<Text>>) {
  require holds_table(text, table) and table.size > 0 and table[0] == columns
  require is_sheet_of(sheet, csv.table_of(csv.without_bom(text, true), ','))
  claim sheet.names == columns and sheet.lines.size == table.size - 1
  claim every at, line in sheet.lines { line.cells == table[at + 1] }
}

proof fn line_gives_the_walk(line: Line, walk: Walk) {
  require cells_for(walk) returns _ and line.cells == cells_for(walk)
  claim not line.is_blank()
  claim row_on(line, columns) == row_for(walk)
}

proof fn lines_give_the_walks(sheet: Sheet, walks: [Walk], back: [Walk]) {
  require sheet.names == columns and sheet.lines.size == walks.size
  require every at, line in sheet.lines {
    cells_for(walks[at]) returns _ and line.cells == cells_for(walks[at])
  }

  require back.size == sheet.written_lines().size
  require every at, walk in back {
    is_reading_of(walk, row_on(sheet.written_lines()[at], sheet.names))
  }

  claim are_same_walks(back, walks)

  prove every at, line in sheet.lines {
    not line.is_blank() and row_on(line, columns) == row_for(walks[at])
  } by {
    line_gives_the_walk(line, walks[at])
  }
}

proof fn a_table_reads_back(text: Str, walks: [Walk], today: Date, known: List<Text>) {
  require table_for(walks) returns _ and holds_table(text, table_for(walks))
  claim if read(text, today, known) returns back { are_same_walks(back, walks) }

  unfold read
  prove has_own_heading(text, ',')
  if read(text, today, known) returns back {
    if sheet_in(text, ',') returns sheet {
      sheet_has_the_table(text, sheet, table_for(walks))
      lines_give_the_walks(sheet, walks, back)
    }
  }
}
