import ./helpers { complete, date, incomplete, northern }

test "only a complete list without the bird is a miss" {
  walks = [
    complete("2025-01-02", 30),
    complete("2025-01-02", 45, ["Wren"]),
    incomplete("2025-01-03", 600),
    Walk { ..complete("2025-01-04", 60), unsure: ["Swallow"] },
    complete("2025-01-05", 90, ["Swallow"]),
    complete("2024-01-01", 20),
  ]

  missed = gather(walks, "Swallow").minutes_missed(northern(2025))
  expect missed[..5] == [0, 75, 0, 0, 0] and missed.sum() == 75
}

test "a spring is watched only by a miss in the 21 days before its first sighting" {
  (walk, minutes) = each(
    (complete("2025-04-09", 30), 0),
    (complete("2025-04-10", 30), 30),
    (complete("2025-04-30", 1), 1),
    (complete("2025-05-01", 30), 0),
    (complete("2024-04-30", 30), 0),
    (incomplete("2025-04-30", 30), 0),
    (Walk { ..complete("2025-04-30", 30), unsure: ["Swift"] }, 0),
  )

  evidence = gather([incomplete("2025-05-01", 60, ["Swift"]), walk], "Swift")
  expect evidence.minutes_watched(northern(2025)) == minutes
  expect evidence.was_watched(northern(2025)) == (minutes > 0)
}

test "the first sighting is the earliest accepted one, on any kind of list" {
  walks = [
    complete("2025-01-20", 60, ["Swallow"]),
    incomplete("2025-01-10", 5, ["Swallow"]),
    Walk { ..complete("2025-01-04", 60), unsure: ["Swallow"] },
    complete("2024-12-30", 60, ["Swallow"]),
  ]

  evidence = gather(walks, "Swallow")
  expect evidence.first_seen(northern(2025)) == 9
  expect evidence.first_seen(northern(2024)) is none
  expect evidence.searches.map(it => it.date) == [date("2025-01-20"), date("2024-12-30")]
}
