// Compares a file's walks with those that the diary has already.
import time { Date }
import ./bird_names
import ./walk { Walk }

// Leaves out the walks that the diary has already, so that reading a file twice doesn't double her
// hours. Each of the diary's walks stands for just one of the file's.
pub fn unseen(incoming: [Walk], existing: [Walk]) -> List<Walk> {
  claim every walk in result { incoming.has(walk) }
  claim every it: Walk {
    copies_of(it, result) == max(copies_of(it, incoming) - copies_of(it, existing), 0)
  }

  var spare = Map<Walk, Int>(), fresh = List<Walk>()
  for at, walk in existing {
    invariant every it: Walk { (spare.get(it) else 0) == copies_of(it, existing[..at]) }

    spare.get_or_insert(gist(walk), 0) += 1
  }

  for at, walk in incoming {
    invariant every it: Walk {
      spec surplus = copies_of(it, incoming[..at]) - copies_of(it, existing)
      copies_of(it, fresh) == max(surplus, 0) and (spare.get(it) else 0) == max(-surplus, 0)
    }

    edit copies = spare.get_or_insert(gist(walk), 0)
    if copies > 0 { copies -= 1 } else { fresh.push(walk) }
  }

  fresh
}

// The days on which the file and the diary each have a walk that the other lacks. Those may be one
// walk, before and after a correction.
pub fn days_that_differ(incoming: [Walk], existing: [Walk]) -> List<Date> {
  in_diary = Set.of(unseen(existing, incoming).map(it => it.date))
  unseen(incoming, existing).map(it => it.date).filter(day => in_diary.has(day))
}

spec fn copies_of(wanted: Walk, walks: [Walk]) -> Int { walks.count(it => gist(it) == wanted) }

// A walk, apart from the order and the spelling of its birds.
fn gist(walk: Walk) -> Walk {
  claim Walk { ..result, accepted: walk.accepted, unsure: walk.unsure } == walk
  claim is_permutation(result.accepted, walk.accepted.map(name => bird_names.letters_of(name)))
  claim is_permutation(result.unsure, walk.unsure.map(name => bird_names.letters_of(name)))

  Walk {
    ..walk,
    accepted: walk.accepted.map(name => bird_names.letters_of(name)).sorted(),
    unsure: walk.unsure.map(name => bird_names.letters_of(name)).sorted(),
  }
}
