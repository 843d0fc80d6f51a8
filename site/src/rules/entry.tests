import ./helpers { complete, date }

const today = Date { year: 2025, month: 5, day: 1 }
const filled = Entry { date: today, minutes: 60, is_complete: true }

test "an entry that's unfinished or impossible is refused" {
  expect filled.to_walk(today) == complete("2025-05-01", 60)
  expect Entry { ..filled, date: none }.to_walk(today) fails Problem.no_date
  expect Entry { ..filled, date: date("0025-05-01") }.to_walk(today) fails Problem.too_old
  expect Entry { ..filled, date: date("2025-05-02") }.to_walk(today) fails Problem.in_future
  expect Entry { ..filled, minutes: each(-5, 0, 1441) }.to_walk(today) fails Problem.bad_length
  expect Entry { ..filled, is_complete: none }.to_walk(today) fails Problem.kind_unsaid
}

test "a walk comes back unchanged from its entry" (walk: Walk) {
  if walk.date.year < earliest_year { return }
  expect of(walk).to_walk(walk.date) == Walk { ..walk, note: walk.note.trim() }
}
