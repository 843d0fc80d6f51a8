// A walk as it's being written down or read from a file, before it has been checked.
import time { Date }
import ./bird_names { has_question_mark, is_nameless, is_spelling_of, is_sure_of, spelling }
import ./walk { Minutes, Walk }

pub const earliest_year = 1900

pub data Listed { key bird: Text, is_sure: Bool = true }

// `is_complete` starts as none, since a list that's wrongly called complete says that birds were
// absent. So she has to say which it is.
pub data Entry {
  date: Date? = none,
  minutes: Int? = none,
  is_complete: Bool? = none,
  list: List<Listed> = [],
  note: Text = "",
}

pub table Problem | message: Str {
  no_date         | "Give the date of the walk."
  too_old         | "Check the year, which has to be 1900 or later."
  in_future       | "That date hasn't come yet."
  bad_length      | "Give the walk's length as a whole number of minutes, from 1 to 1440."
  kind_unsaid     | "Say whether the list is complete."
}

pub fn of(walk: Walk) -> Entry {
  claim result.is_complete == walk.is_complete
  claim has_birds_of(walk, result.list)

  Entry {
    date: walk.date,
    minutes: Int(walk.minutes),
    is_complete: walk.is_complete,
    list: walk.accepted.map(bird => Listed { bird })
      + walk.unsure.map(bird => Listed { bird, is_sure: false }),
    note: walk.note,
  }
}

pub fn Entry.to_walk(self, today: Date) -> Walk {
  claim if succeeds { @is_complete == result.is_complete and result.date <= today }
  claim if succeeds { @date == result.date and @minutes == result.minutes }
  claim if succeeds { has_birds_of(result, @list) }
  claim succeeds
    == (@date is some(day)
      and day.year >= 1900
      and day <= today
      and 1 <= (@minutes else 0) <= 1440
      and @is_complete is not none)

  date = @date else fail Problem.no_date
  if date.year < earliest_year { fail Problem.too_old }
  if date > today { fail Problem.in_future }
  minutes = Minutes.of(@minutes else 0) else fail Problem.bad_length
  is_complete = @is_complete else fail Problem.kind_unsaid
  Walk {
    date,
    minutes,
    is_complete,
    accepted: birds_in(@list, are_sure: true),
    unsure: birds_in(@list, are_sure: false),
    note: @note.trim(),
  }
}

fn birds_in(list: [Listed], are_sure: Bool) -> List<Text> {
  list.filter(it => it.is_sure == are_sure).map(it => it.bird)
}

// The walk's birds are the list's, each as sure as it is there.
pub spec fn has_birds_of(walk: Walk, list: [Listed]) -> Bool {
  every bird: Text {
    walk.accepted.has(bird) == list.has(Listed { bird, is_sure: true })
      and walk.unsure.has(bird) == list.has(Listed { bird, is_sure: false })
  }
}

pub fn Entry.birds(self) -> List<Text> { @list.map(it => it.bird) }

pub fn Entry.has(self, bird: Str) -> Bool { @list.any(it => it.bird == bird) }

pub fn Entry.remove(edit self, bird: Str) { @list.retain(it => it.bird != bird) }

// Adds a bird as she typed it, unless it's listed already. That leaves a doubtful one doubtful.
pub fn Entry.add_if_new(edit self, typed: Str, known: [Text]) {
  claim (old @list).is_prefix_of(@list)
  claim if has_question_mark(typed) {
    @list.filter(it => it.is_sure) == (old @list).filter(it => it.is_sure)
  }

  bird = spelling(typed, @list.map(it => it.bird) + known) else return
  if not @has(bird) { @list.push(Listed { bird, is_sure: is_sure_of(typed) }) }
}

// Makes the list these names. If some go as others come, she has corrected a name, and that doesn't
// make her sure of the bird.
pub fn Entry.relist(edit self, names: [Text], known: [Text]) {
  claim every listed in old @list {
    if names.has(listed.bird) { @list.has(listed) }
  }

  claim if (old @list).any(it => not it.is_sure and not names.has(it.bird)) {
    every listed in @list {
      if listed.is_sure { (old @list).has(listed) }
    }
  }

  was_doubtful = @list.any(it => not it.is_sure and not names.has(it.bird))
  @list.retain(it => names.has(it.bird))
  for name in names {
    if not @has(name) {
      @add_if_new(if was_doubtful { "{name}?" } else { name }, known)
    }
  }
}

// Adds a bird as she typed it, where a question mark means that she isn't sure. If it's given
// twice, once for sure is enough.
pub fn Entry.add(edit self, typed: Str, known: [Text]) {
  claim every listed in @list { (old @list).has(listed) or comes_from(listed, typed) }
  claim every listed in old @list {
    @list.has(listed) or @list.has(Listed { ..listed, is_sure: true })
  }

  claim is_kept_in(@list, typed)
  claim every listed in @list {
    not listed.bird.has(',')
      or known.has(listed.bird)
      or (old @list).any(it => it.bird == listed.bird)
  }

  bird = spelling(typed, @list.map(it => it.bird) + known) else return
  is_sure = is_sure_of(typed)
  match @list.find_where(it => it.bird == bird) {
    some(at) => if is_sure { @list[at].is_sure = true }
    none => @list.push(Listed { bird, is_sure })
  }
}

// The list that she gets by writing down each of these birds in turn.
pub fn list_of(written: [Text], known: [Text]) -> List<Listed> {
  claim is_list_of(result, written)
  claim every listed in result { known.has(listed.bird) or not listed.bird.has(',') }

  var draft = Entry {}
  for typed in written {
    invariant every listed in draft.list { known.has(listed.bird) or not listed.bird.has(',') }

    draft.add(typed, known)
  }

  draft.list
}

// A bird is listed as sure only if it was written with no question mark, and none is lost.
pub spec fn is_list_of(list: [Listed], written: [Text]) -> Bool {
  (every listed in list {
    any typed in written { comes_from(listed, typed) }
  }) and (every typed in written { is_kept_in(list, typed) })
}

pub spec fn comes_from(listed: Listed, typed: Text) -> Bool {
  not is_nameless(typed)
    and is_spelling_of(listed.bird, typed)
    and not (listed.is_sure and has_question_mark(typed))
}

pub spec fn is_kept_in(list: [Listed], typed: Text) -> Bool {
  opaque
  is_nameless(typed)
    or (any listed in list {
      is_spelling_of(listed.bird, typed) and (listed.is_sure or has_question_mark(typed))
    })
}

// Another tab may have renamed a bird since this walk was written. If its old name had a comma,
// that would come back in a new name, so the walk's names are spelled again.
pub fn without_new_commas(walk: Walk, known: [Text]) -> Walk {
  claim every name in result.accepted + result.unsure { known.has(name) or not name.has(',') }

  if (walk.accepted + walk.unsure).all(name => not name.has(',') or known.has(name)) { return walk }
  list = list_of(walk.accepted + walk.unsure.map(bird => "{bird}?"), known)
  Walk { ..walk, accepted: birds_in(list, are_sure: true), unsure: birds_in(list, are_sure: false) }
}
