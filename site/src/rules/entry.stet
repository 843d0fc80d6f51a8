// A walk as it's being written down or read from a file, before it has been checked.
import time { Date }
import ./bird_list { Listed, has_birds_of }
import ./bird_names
import ./walk { Minutes, Walk }

pub const earliest_year = 1900

// `is_complete` starts as none, since a list that's wrongly called complete says that birds were
// absent. So she has to say which it is.
pub data Entry {
  date: Date? = none,
  minutes: Int? = none,
  is_complete: Bool? = none,
  list: List<Listed> = [],
  note: Text = "",
}

pub table Problem | message: Str {
  no_date         | "Give the date of the walk."
  too_old         | "Check the year, which has to be 1900 or later."
  in_future       | "That date hasn't come yet."
  bad_length      | "Give the walk's length as a whole number of minutes, from 1 to 1440."
  kind_unsaid     | "Say whether the list is complete."
}

pub fn of(walk: Walk) -> Entry {
  claim result.is_complete == walk.is_complete
  claim has_birds_of(walk, result.list)

  Entry {
    date: walk.date,
    minutes: Int(walk.minutes),
    is_complete: walk.is_complete,
    list: bird_list.of(walk),
    note: walk.note,
  }
}

pub fn Entry.to_walk(self, today: Date) -> Walk {
  claim if succeeds { @is_complete == result.is_complete and result.date <= today }
  claim if succeeds { @date == result.date and @minutes == result.minutes }
  claim if succeeds { has_birds_of(result, @list) }
  claim succeeds
    == (@date is some(day)
      and day.year >= 1900
      and day <= today
      and 1 <= (@minutes else 0) <= 1440
      and @is_complete is not none)

  date = @date else fail Problem.no_date
  if date.year < earliest_year { fail Problem.too_old }
  if date > today { fail Problem.in_future }
  minutes = Minutes.of(@minutes else 0) else fail Problem.bad_length
  is_complete = @is_complete else fail Problem.kind_unsaid
  Walk {
    date,
    minutes,
    is_complete,
    accepted: bird_list.birds_in(@list, are_sure: true),
    unsure: bird_list.birds_in(@list, are_sure: false),
    note: @note.trim(),
  }
}

pub fn Entry.birds(self) -> List<Text> { @list.map(it => it.bird) }

pub fn Entry.has(self, bird: Str) -> Bool { @list.any(it => it.bird == bird) }

pub fn Entry.remove(edit self, bird: Str) { @list.retain(it => it.bird != bird) }

// Adds a bird as she typed it, unless it's listed already. That leaves a doubtful one doubtful.
pub fn Entry.add_if_new(edit self, typed: Str, known: [Text], is_doubtful: Bool = false) {
  claim (old @list).is_prefix_of(@list)
  claim if is_doubtful or bird_names.has_question_mark(typed) {
    @list.filter(it => it.is_sure) == (old @list).filter(it => it.is_sure)
  }

  listed = bird_list.read(typed, is_doubtful, @list, known) else return
  if not @has(listed.bird) { @list.push(listed) }
}

// Makes the list these names. If some go as others come, she has corrected a name, and that doesn't
// make her sure of the bird.
pub fn Entry.relist(edit self, names: [Text], known: [Text]) {
  claim every listed in old @list {
    if names.has(listed.bird) { @list.has(listed) }
  }

  claim if (old @list).any(it => not it.is_sure and not names.has(it.bird)) {
    every listed in @list {
      if listed.is_sure { (old @list).has(listed) }
    }
  }

  was_doubtful = @list.any(it => not it.is_sure and not names.has(it.bird))
  @list.retain(it => names.has(it.bird))
  for name in names {
    if not @has(name) { @add_if_new(name, known, is_doubtful: was_doubtful) }
  }
}
