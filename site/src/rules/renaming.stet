// Gives a bird another name throughout a diary, and takes that back.
import time { Date }
import ./diary { Diary, Settings }
import ./evidence
import ./report { Report }
import ./walk { Walk }

part claims/renaming

// A renaming that's been done. With `is_merger`, the diary had the new name already.
pub data Renamed { from: Text, to: Text, is_merger: Bool, before: Diary, after: Settings }

pub fn Renamed.walks_changed(self) -> Int { @before.walks.count((_, walk) => walk.lists(@from)) }

pub fn rename(edit current: Diary, from: Text, to: Text) -> Renamed {
  require from != to
  claim result.from == from and result.to == to
  claim identical(result.before, old current) and identical(result.after, current.settings)
  claim current.settings.renamings == old current.settings.renamings + 1
  claim current.walks.keys() == (old current).walks.keys()
  claim every id, was in (old current).walks {
    current.walks.get(id) is some(now) and is_renamed(now, was, from, to)
  }

  claim every id, was in (old current).walks { current.walks.get(id) == renamed(was, from, to) }

  // The old name leaves the diary, and the bird has the new name's choices if that was in it.
  claim not current.mentions(from)
  claim current.choices_for(to)
    == (old current).choices_for(if (old current).mentions(to) { to } else { from })
  claim if (old current).mentions(from) { current.mentions(to) }
  claim current.settings.hemisphere == old current.settings.hemisphere
  claim every bird: Text {
    if bird != from and bird != to { agree_on(current.settings, old current.settings, bird) }
  }

  before = copy current
  is_merger = current.birds().has(to)
  for _, edit walk in current.walks { walk = renamed(walk, from, to) }
  if not is_merger {
    current.settings.set_choices(to, before.settings.choices.get(from))

    // The new name may be settled already, if she once removed a bird of that name.
    if before.settings.settled.get(from) is some(how) { current.settings.settled[to] = how }
  }

  current.settings.set_choices(from, none)
  _ = current.settings.settled.swap_remove(from)
  current.settings.renamings += 1
  Renamed { from, to, is_merger, before, after: current.settings }
}

// If the walk had both names, once for sure is enough.
fn renamed(walk: Walk, from: Text, to: Text) -> Walk {
  claim if from != to { is_renamed(result, walk, from, to) }

  if not walk.lists(from) { return walk }
  accepted = replaced(walk.accepted, from, to)
  unsure = replaced(walk.unsure, from, to).filter(name => name != to or not accepted.has(to))
  Walk { ..walk, accepted, unsure }
}

// The bird stands where the first of its two names did.
fn replaced(names: [Text], from: Text, to: Text) -> List<Text> {
  claim every bird: Text {
    if bird != to { result.has(bird) == (names.has(bird) and bird != from) }
  }

  claim result.count(it => it == to) == if names.has(from) or names.has(to) { 1 } else { 0 }

  var now = List<Text>()
  for name in names {
    if name != from and name != to { now.push(name) } else if not now.has(to) { now.push(to) }
  }

  now
}

// Takes back a renaming, but nothing that she has done since. It's refused after another renaming,
// which may have hidden a second bird under the same name.
pub fn undo(edit current: Diary, done: Renamed) -> Bool {
  claim result == (old current.settings.renamings <= done.after.renamings)
  claim result or identical(current, old current)
  claim current.settings.renamings == old current.settings.renamings
  claim current.walks.keys() == (old current).walks.keys()
  claim every id, left in (old current).walks {
    current.walks.get(id) is some(now) and differs_only_in(now, left, done.from, done.to)
  }

  claim every id, left in (old current).walks {
    if result
        and done.before.walks.get(id) is some(was)
        and left == renamed(was, done.from, done.to) {
      current.walks.get(id) == was
    }
  }

  claim every id, left in (old current).walks {
    current.walks.get(id) is some(now)
      and keeps_sightings(now, left, done.before.walks.get(id), done.from, done.to)
  }

  claim current.settings.hemisphere == old current.settings.hemisphere
  claim every bird: Text {
    spec is_restored = result and (bird == done.from or bird == done.to)
    if is_restored and agree_on(old current.settings, done.after, bird) {
      agree_on(current.settings, done.before.settings, bird)
    } else {
      agree_on(current.settings, old current.settings, bird)
    }
  }

  if current.settings.renamings > done.after.renamings { return false }
  for id, edit walk in current.walks {
    if done.before.walks.get(id) is some(was) { walk = restored(walk, was, done.from, done.to) }
  }

  restore_choices(edit current.settings, done.from, done)
  restore_choices(edit current.settings, done.to, done)
  true
}

fn restored(now: Walk, was: Walk, from: Text, to: Text) -> Walk {
  claim differs_only_in(result, now, from, to) and keeps_sightings(result, now, was, from, to)
  claim if now == renamed(was, from, to) { result == was }

  if not was.lists(from) { return now }
  left = renamed(was, from, to)
  if now.accepted == left.accepted and now.unsure == left.unsure {
    return Walk { ..now, accepted: was.accepted, unsure: was.unsure }
  }

  // She has changed the list since. That's no obstacle if it was only for other birds.
  if now.lists(from) or now.outcome(to) != left.outcome(to) { return now }
  pair = [from, to]
  Walk {
    ..now,
    accepted: now.accepted.filter(it => it != to) + was.accepted.filter(it => pair.has(it)),
    unsure: now.unsure.filter(it => it != to) + was.unsure.filter(it => pair.has(it)),
  }
}

fn restore_choices(edit settings: Settings, bird: Text, done: Renamed) {
  if settings.choices.get(bird) != done.after.choices.get(bird) { return }
  if settings.settled.get(bird) != done.after.settled.get(bird) { return }
  settings.set_choices(bird, done.before.settings.choices.get(bird))
  match done.before.settings.settled.get(bird) {
    some(how) => settings.settled[bird] = how
    none => _ = settings.settled.swap_remove(bird)
  }
}
