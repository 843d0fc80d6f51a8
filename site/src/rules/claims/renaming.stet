// The words that the claims on renaming use, and the rules that are functions only so that they can
// edit a diary. The page never calls them.
part of renaming

spec fn agree_on(one: Settings, other: Settings, bird: Text) -> Bool {
  one.choices.get(bird) == other.choices.get(bird)
    and one.settled.get(bird) == other.settled.get(bird)
}

// The walks have the same date, length, note and kind, and say the same of every third bird.
spec fn differs_only_in(now: Walk, was: Walk, from: Text, to: Text) -> Bool {
  (now.date, now.minutes, now.is_complete) == (was.date, was.minutes, was.is_complete)
    and now.note == was.note
    and (every bird: Text {
      if bird != from and bird != to {
        now.accepted.has(bird) == was.accepted.has(bird)
          and now.unsure.has(bird) == was.unsure.has(bird)
      }
    })
}

// A walk that had the old name lists the new one once, and as sure just if either was.
spec fn is_renamed(now: Walk, was: Walk, from: Text, to: Text) -> Bool {
  if not was.lists(from) { return now == was }
  differs_only_in(now, was, from, to)
    and not now.lists(from)
    and now.accepted.count(it => it == to) + now.unsure.count(it => it == to) == 1
    and now.accepted.has(to) == (was.accepted.has(from) or was.accepted.has(to))
}

// Each sure sighting is still there, unless this renaming alone had put it under that name. Then
// it's there under its old one.
spec fn keeps_sightings(now: Walk, left: Walk, logged: Walk?, from: Text, to: Text) -> Bool {
  opaque
  every bird in left.accepted {
    now.accepted.has(bird)
      or (bird == to
        and logged is some(was)
        and was.accepted.has(from)
        and not was.accepted.has(bird)
        and now.accepted.has(from))
  }
}

// Undo straight after renaming puts the walks and choices back exactly, with the walks in order.
pub fn undo_puts_all_back(before: Diary, from: Text, to: Text) -> Bool {
  require from != to
  claim result

  var current = copy before
  done = rename(edit current, from, to)
  was_undone = undo(edit current, done)
  prove every id, was in before.walks { current.walks.get(id) == was }
  prove every bird: Text { agree_on(current.settings, before.settings, bird) }
  current.settings.renamings = before.settings.renamings  // This alone isn't put back.
  was_undone and current == before and current.walks.keys() == before.walks.keys()
}

// Once there's been another renaming, an earlier Undo changes nothing, even if that one was undone.
pub fn only_the_latest_is_undone(
  before: Diary,
  first: (Text, Text),
  second: (Text, Text),
  undoes_second: Bool,
) -> ProofOnly<Bool> {
  require first.0 != first.1 and second.0 != second.1
  claim result

  var current = copy before
  earlier = rename(edit current, first.0, first.1)
  later = rename(edit current, second.0, second.1)
  if undoes_second { _ = undo(edit current, later) }
  left = copy current
  was_undone = undo(edit current, earlier)
  proof_only(not was_undone and identical(current, left))
}

// A third bird has just the report that it had, on any day.
pub fn other_reports_stay(
  before: Diary,
  from: Text,
  to: Text,
  bird: Text,
  today: Date,
) -> ProofOnly<Bool> {
  require from != to and bird != from and bird != to
  claim result

  var after = copy before
  _ = rename(edit after, from, to)
  proof evidence.other_birds_are_no_evidence(before.walks.values(), after.walks.values(), bird)
  proof diary.same_evidence_same_report(before, after, bird, today)
  prove after.mentions(bird) == before.mentions(bird)
  (these, those) = (before.reports(today), after.reports(today))
  proof_only(has_report_of(these, those, bird) and has_report_of(those, these, bird))
}

spec fn has_report_of(these: [Report], those: [Report], bird: Text) -> Bool {
  every that in those {
    if that.bird == bird {
      any this in these { identical(this, that) }
    }
  }
}
