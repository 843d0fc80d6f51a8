import random
import ./helpers { complete, date }

test "walks that the diary has are left out, but a second one just like it is kept" {
  (first, second) = (complete("2026-04-01", 60), complete("2026-04-02", 60))
  expect unseen([first, first, second], [first]) == [first, second]
}

test "a walk is the diary's own in any order or spelling, and new if anything else differs" (
  seed: Int,
) {
  walk = Walk {
    ..complete("2026-04-01", 60, ["Swift", "Hobby", "Bee-eater", "Osprey"]),
    unsure: ["Cuckoo", "Wryneck"],
  }

  var rng = random.new(seed), again = walk
  rng.shuffle(edit again.accepted)
  rng.shuffle(edit again.unsure)
  again.accepted[0] = again.accepted[0].upper_ascii()
  expect unseen([again], [walk]).is_empty() and unseen([walk, again], [walk]) == [again]

  others = [
    Walk { ..again, date: date("2026-04-02") },
    Walk { ..again, minutes: 61 },
    Walk { ..again, is_complete: false },
    Walk { ..again, note: "Second lap" },
    Walk { ..again, accepted: again.accepted[1..] },
    Walk { ..again, unsure: again.unsure[1..] },
    Walk { ..again, accepted: again.unsure, unsure: again.accepted },
  ]

  expect unseen(others, [walk]) == others
}
