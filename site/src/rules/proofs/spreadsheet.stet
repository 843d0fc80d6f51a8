part of spreadsheet

proof fn names_split_again(names: [Text]) {
  require names.size > 0 and names.all(name => not name.has(';'))

  spec parts = names.join("; ").parts(';')
  claim parts.size == names.size
  claim every at in 0..names.size {
    parts[at] == (if at == 0 { "" } else { " " }) + names[at]
  }

  spec last = names[names.size - 1]
  if names.size > 1 {
    names_split_again(names[..names.size - 1])
    prove names.join("; ") == names[..names.size - 1].join("; ") + [';'] + (" " + last)
    parts_join(names[..names.size - 1].join("; "), ';', " " + last)
  } else {
    parts_join(last, ';', last)
  }
}

proof fn space_is_trimmed(name: [u8]) { claim (" " + name).trim() == name.trim() }

proof fn mark_needs_no_trimming(name: [u8]) {
  require name.trim() == name
  claim (name + "?").trim() == name + "?"
}

// An empty cell is read as one name that's blank.
spec fn names_read(walk: Walk) -> [Text] {
  if marked_names(walk).is_empty() { [""] } else { marked_names(walk) }
}

proof fn names_read_back(walk: Walk) {
  require has_plain_names(walk)
  claim names_in(row_for(walk).birds) == names_read(walk)

  spec names = marked_names(walk)
  prove every name in walk.unsure { "{name}?".trim() == "{name}?" } by {
    mark_needs_no_trimming(name)
  }

  prove every name in names { name.trim() == name and not name.has(';') }
  if names.size > 0 {
    names_split_again(names)
    prove every name in names { (" " + name).trim() == name } by { space_is_trimmed(name) }
  }
}

proof fn birds_read_back(walk: Walk, written: [Text], list: [Listed], back: Walk) {
  require entry.is_list_of(list, written) and entry.has_birds_of(back, list)
  require every name in walk.accepted { written.has(name) and not name.has('?') }
  require every name in walk.unsure { written.has(doubted(name)) }
  require every typed in written { typed == "" or typed.has('?') or walk.accepted.has(typed) }
  claim has_same_birds(back, walk)

  prove entry.is_nameless("")
  prove every bird in back.accepted {
    any name in walk.accepted { entry.is_spelling_of(bird, name) }
  }

  prove every name in walk.accepted { has_spelling(back.accepted, name) } by {
    kept_is_listed(list, back, name)
  }

  prove every name in walk.unsure { has_spelling(back.accepted + back.unsure, doubted(name)) } by {
    kept_is_listed(list, back, doubted(name))
  }
}

proof fn kept_is_listed(list: [Listed], back: Walk, typed: Text) {
  require entry.has_birds_of(back, list) and entry.is_kept_in(list, typed)
  claim has_spelling(back.accepted + back.unsure, typed)
  claim if not typed.has('?') { has_spelling(back.accepted, typed) }

  if list.first_where(it => entry.is_spelling_of(it.bird, typed) and (it.is_sure or typed.has('?')))
      is some(listed) {
    prove if listed.is_sure { back.accepted.has(listed.bird) } else { back.unsure.has(listed.bird) }
    prove (back.accepted + back.unsure).has(listed.bird)
  }
}
