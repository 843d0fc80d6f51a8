import ./helpers { complete, date }

fn diary_of(walks: [Walk]) -> Diary { Diary { walks: Map.of(walks, it => ("{it.date}", it)) } }

test "birds are reported in the order in which they come, and residents are left out" {
  var diary = diary_of([
    complete("2025-03-10", 600, ["Wren"]),
    complete("2025-03-20", 600, ["Wheatear", "Wren"]),
    complete("2025-04-30", 600, ["Wheatear"]),
    Walk { ..complete("2025-05-01", 600, ["Swift", "Wheatear"]), unsure: ["hoopoe"] },
  ])

  diary.settings.notes["Wren"] = BirdNote { is_followed: false }
  diary.settings.notes["Cuckoo"] = BirdNote { usual_date: date("2020-04-05") }
  expect diary.birds() == ["Cuckoo", "hoopoe", "Swift", "Wheatear", "Wren"]
  expect diary.reports(date("2025-05-02")).map(it => it.bird)
    == ["Wheatear", "Cuckoo", "Swift", "hoopoe"]
}

test "the springs run without a gap, and an autumn walk starts none" {
  diary = diary_of([complete("2021-10-01", 60), complete("2023-04-01", 60)])
  expect diary.springs(date("2025-01-09")).map(it => Int(it.year)) == [2023, 2024, 2025]
  expect Diary {}.springs(date("2025-01-09")).size == 1
}

test "a usual date from the other hemisphere's spring is ignored" {
  var diary = Diary {}
  diary.settings.notes["Koel"] = BirdNote { usual_date: date("2025-07-03") }
  expect diary.usual_day("Koel") is none
  diary.settings.hemisphere = :south
  expect diary.usual_day("Koel") == 2
}

test "her regulars are the birds on the most lists" {
  diary = diary_of([
    complete("2025-04-01", 60, ["Wren", "Avocet", "Swift"]),
    complete("2025-04-02", 60, ["Wren", "Swift"]),
    complete("2025-04-03", 60, ["Wren"]),
  ])

  expect diary.regulars(2) == ["Swift", "Wren"]
}

test "a first is a bird that no walk had by that day of that spring" {
  diary = diary_of([
    complete("2024-04-01", 60, ["Swift"]),
    complete("2025-04-01", 60, ["Swallow"]),
    complete("2025-04-09", 60, ["Cuckoo"]),
  ])

  expect diary.firsts_on(complete("2025-04-05", 60, ["Swift", "Swallow", "Cuckoo"]))
    == ["Swift", "Cuckoo"]
  expect diary.firsts_on(complete("2025-09-05", 60, ["Swift"])).is_empty()
}
