// What the screens say of a bird whose springs have many years between them.
import test_tabs { BrowserTab, css }
import ../rules/helpers { complete, full_springs, incomplete }
import ../rules/walk { Walk }
import ../steps { choose, lanes, open_own_diary }

with test_tabs

fn shift(tab: BrowserTab) -> List<Text> {
  tab.click("Years")
  tab.texts(css(".verdict"))
}

test "an old notebook's trend isn't carried on for twenty-five years to this spring's window" {
  set_time_limit(2m)
  (first_year, window) = each((1995, "25 Apr – 3 May"), (2017, "26 Apr – 4 May"))
  notebook = full_springs(first_year, [10, 8, 8, 7, 4, 5, 3, 2])
  tab = open_own_diary("2027-05-20", notebook + [complete("2027-05-06", 60, ["Swift"])])
  expect lanes(tab) == ["Swift: Arrived {window}"]
  expect shift(tab) == ["About 1.0 days earlier each year"]
}

test "nor to this spring's usual dates, with or without one that she gives" {
  set_time_limit(2m)
  tab = open_own_diary("2027-05-20", full_springs(1995, [2, 3, 5, 4, 7, 8, 8, 10]))
  expect lanes(tab) == ["Swift: Needs a look · usually 8–17 May"]
  choose(tab, "Swift usually arrives", "About 5 May")
  expect lanes(tab) == ["Swift: Needs a look · usually 8–17 May"]
}

test "a gap between two notebooks is short for the usual dates, and real for the shift" {
  set_time_limit(2m)
  tab = open_own_diary(
    "2027-04-01",
    full_springs(2000, [14, 14, 14]) + full_springs(2024, [2, 2, 2]),
  )
  expect lanes(tab) == ["Swift: On its way · usually 25 Apr – 5 May"]
  expect shift(tab) == ["About 0.5 days earlier each year"]
}

test "one sighting long ago doesn't spread her usual date over three months" {
  tab = open_own_diary("2027-04-01", [incomplete("1990-05-05", 60, ["Swift"])])
  choose(tab, "Swift usually arrives", "About 5 May")
  expect lanes(tab) == ["Swift: On its way · usually 21 Apr – 12 May"]
}
