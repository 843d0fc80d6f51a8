// What an export keeps when it's imported again.
part of spreadsheet

// The form and the import give only such names, since a list has meanings for ";" and "?".
spec fn has_plain_names(walk: Walk) -> Bool {
  (walk.accepted + walk.unsure).all(
    name => not name.has(';') and not bird_names.has_question_mark(name) and name.trim() == name
  )
}

// No bird has become accepted, and none has dropped off the list and so become a miss.
spec fn has_same_birds(back: Walk, walk: Walk) -> Bool {
  opaque
  (every bird in back.accepted {
    any name in walk.accepted { bird_names.is_spelling_of(bird, name) }
  })
    and (every name in walk.accepted { has_spelling(back.accepted, name) })
    and (every name in walk.unsure { has_spelling(back.accepted + back.unsure, doubted(name)) })
}

spec fn has_spelling(birds: [Text], name: Text) -> Bool {
  bird_names.is_nameless(name) or (any bird in birds { bird_names.is_spelling_of(bird, name) })
}

spec fn is_same_walk(back: Walk, walk: Walk) -> Bool {
  back.date == walk.date
    and back.minutes == walk.minutes
    and back.is_complete == walk.is_complete
    and (if has_plain_names(walk) { has_same_birds(back, walk) })
}

// A walk that's written as a row is read back on its day, at its length, as complete as it was,
// and with its birds as sure as they were.
pub proof fn a_row_reads_back(walk: Walk, today: Date, known: [Text]) {
  claim if entry_on(row_for(walk), known).to_walk(today) returns back { is_same_walk(back, walk) }

  if entry_on(row_for(walk), known).to_walk(today) returns back {
    if has_plain_names(walk) {
      names_read_back(walk)
      birds_read_back(
        walk,
        names_in(row_for(walk).birds),
        entry_on(row_for(walk), known).list,
        back,
      )
    }
  }
}

spec fn are_same_walks(back: [Walk], walks: [Walk]) -> Bool {
  opaque
  back.size == walks.size and every at, walk in walks { is_same_walk(back[at], walk) }
}

// If an exported file is imported, each of its walks comes back the same, oldest first.
pub proof fn a_file_reads_back(walks: [Walk], today: Date, known: List<Text>) {
  claim if write(walks) returns text {
    if read(text, today, known) returns back { are_same_walks(back, oldest_first(walks)) }
  }

  if write(walks) returns text { a_table_reads_back(text, oldest_first(walks), today, known) }
}
