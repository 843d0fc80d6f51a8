import ./helpers { complete, date, diary_of, incomplete, swift_notebook }

test "birds are reported in the order in which they come, and residents are left out" {
  var diary = diary_of([
    complete("2025-03-10", 600, ["Wren"]),
    complete("2025-03-20", 600, ["Wheatear", "Wren"]),
    complete("2025-04-30", 600, ["Wheatear"]),
    Walk { ..complete("2025-05-01", 600, ["Swift", "Wheatear"]), unsure: ["hoopoe"] },
  ])

  diary.settings.choices["Wren"] = BirdChoices { is_followed: false }
  diary.settings.choices["Cuckoo"] = BirdChoices { usual_date: date("2020-04-05") }
  expect diary.birds() == ["Cuckoo", "hoopoe", "Swift", "Wheatear", "Wren"]
  expect diary.reports(date("2025-05-02")).map(it => it.bird)
    == ["Wheatear", "Cuckoo", "Swift", "hoopoe"]
}

test "the springs run without a gap, and an autumn walk starts none" {
  diary = diary_of([complete("2021-10-01", 60), complete("2023-04-01", 60)])
  expect diary.springs(date("2025-01-09")).map(it => Int(it.year)) == [2023, 2024, 2025]
  expect Diary {}.springs(date("2025-01-09")).size == 1
}

test "a usual date from the other hemisphere's spring is ignored" {
  var diary = Diary {}
  diary.settings.choices["Koel"] = BirdChoices { usual_date: date("2025-07-03") }
  today = date("2027-07-03")
  expect diary.usual_day("Koel", spring.latest(today, :north)) is none
  expect diary.reports(date("2027-04-01"))[0].outlook is :unknown
  diary.settings.hemisphere = :south
  expect diary.usual_day("Koel", spring.latest(today, :south)) == 2
  expect diary.reports(today)[0].outlook is :awaited(_)
}

test "her regulars are the birds on the most lists" {
  diary = diary_of([
    complete("2025-04-01", 60, ["Wren", "Avocet", "Swift"]),
    complete("2025-04-02", 60, ["Wren", "Swift"]),
    complete("2025-04-03", 60, ["Wren"]),
  ])

  expect diary.regulars(2) == ["Swift", "Wren"]
}

test "a first is a bird that no walk had by that day of that spring" {
  diary = diary_of([
    complete("2024-04-01", 60, ["Swift"]),
    complete("2025-04-01", 60, ["Swallow"]),
    complete("2025-04-09", 60, ["Cuckoo"]),
  ])

  expect diary.firsts_on(complete("2025-04-05", 60, ["Swift", "Swallow", "Cuckoo"]))
    == ["Swift", "Cuckoo"]
  expect diary.firsts_on(complete("2025-09-05", 60, ["Swift"])).is_empty()
}

fn expecting_swifts(usual_date: Date, walks: [Walk] = []) -> Diary {
  var diary = diary_of(walks)
  diary.settings.hemisphere = if usual_date.month <= 6 { :north } else { :south }
  diary.settings.choices["Swift"] = BirdChoices { usual_date }
  diary
}

// The day and month on which the swift is likeliest to come, or to have come, in today's spring.
fn likeliest(diary: Diary, today: Date) -> (Int, Int) {
  chances = match diary.reports(today)[0].outlook {
    :awaited(ahead) if ahead.basis is :learned(odds, _) => odds.chances
    :arrived(came) if came.estimate is some(it) => it.odds.chances
    else => panic("it has no odds")
  }

  peak = chances.find_where(it => chances.max() == it) else panic("it has no days")
  day = spring.latest(today, diary.settings.hemisphere).date_on(peak)
  (day.month, day.day)
}

test "any usual date means its day and month in any spring, before and after the bird is seen" {
  set_time_limit(2m)
  year = each(2024, 2027, 2028, 2100)

  // The odds are cut off at the ends of a spring, which moves the peak for a date near one.
  for month in [2, 3, 4, 5, 8, 9, 10, 11] {
    for day in [5, 25] {
      given = Date { year: 2001, month, day }
      last = date(if month <= 6 { "{year}-06-30" } else { "{year}-12-31" })
      expect likeliest(expecting_swifts(given), last) == (month, day)
      expect likeliest(expecting_swifts(given, [incomplete("{last}", 5, ["Swift"])]), last)
        == (month, day)
    }
  }
}

test "a leap year moves no earlier spring's window, and no shift" {
  watches = [2018, 2020, 2023].map(year => complete("{year}-04-25", 60))
  diary = expecting_swifts(date("2001-04-10"), swift_notebook(2017) + watches)
  (before, after) = (diary.reports(date("2027-04-01"))[0], diary.reports(date("2028-04-01"))[0])
  expect before.shift is not none
  expect after.arrivals == before.arrivals and after.shift == before.shift
}

test "a name is new unless a walk, her birds or the field guide has it" {
  var diary = diary_of([Walk { ..complete("2020-10-01", 60, ["Robin"]), unsure: ["Wren"] }])
  diary.settings.choices["Hoopoe"] = BirdChoices { is_followed: false }
  walks = [
    complete("2025-04-01", 60, ["Swifts", "Wren", "Cuckoo", "Avocet"]),
    Walk {
      ..complete("2025-04-02", 60, ["Hoopoe", "étourneau"]),
      unsure: ["Swifts", "Robin", "2 Swift"],
    },
  ]

  expect diary.new_names(walks) == ["2 Swift", "Avocet", "étourneau", "Swifts"]
  expect diary.new_names([]).is_empty()
}
