// Writes walks as a file.
part of spreadsheet

pub fn write(walks: [Walk]) -> Text {
  claim holds_table(result, table_for(oldest_first(walks)))

  file_with(table_for(oldest_first(walks)))
}

fn oldest_first(walks: [Walk]) -> List<Walk> {
  claim is_permutation(result, walks)

  walks.sorted_by(it => it.date)
}

fn table_for(walks: [Walk]) -> List<List<Text>> {
  claim result.size == walks.size + 1 and result[0] == columns
  claim every at, walk in walks { result[at + 1] == cells_for(walk) }
  claim every cells in result { cells.size == 5 }

  [columns] + walks.map(cells_for)
}

fn cells_for(walk: Walk) -> List<Text> {
  row = row_for(walk)
  [row.date, row.minutes, row.complete, row.birds, row.note]
}

fn file_with(table: [List<Text>]) -> Text {
  proved require every cells in table { cells.size == 5 }
  claim holds_table(result, table)

  var out = csv.Writer.for_people(',')
  for at, cells in table {
    // What's written so far reads back as the rows so far.
    invariant csv.is_written_table(out.pending_text(), table[..at], ',', true)

    spec before = out.pending_text()
    out.write_row(cells)
    proof csv.written_table_grows(out.pending_text(), before, table, at, out)
  }

  proof csv.written_table_reads_back(out.pending_text(), table, ',', true)

  // Excel needs this mark to read accents.
  "\u{feff}{out.take_text()}"
}

fn row_for(walk: Walk) -> Row {
  Row {
    date: "{walk.date}",
    minutes: "{walk.minutes}",
    complete: if walk.is_complete { "yes" } else { "no" },
    birds: marked_names(walk).join("; "),
    note: walk.note,
  }
}

fn marked_names(walk: Walk) -> List<Text> { walk.accepted + walk.unsure.map(doubted) }

fn doubted(bird: Text) -> Text {
  claim result.starts_with(bird) and result[bird.size..] == "?"

  "{bird}?"
}
