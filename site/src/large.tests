// A long and busy diary, to show that the page copes with one. `stet profile` times its steps.
import random
import test_tabs { css }
import ./rules/helpers { complete, date }
import ./rules/walk { Walk }
import ./rules/spreadsheet
import ./steps { import_file, open_own_diary }

// Twenty springs of daily walks, with forty birds that come two days apart.
fn twenty_springs() -> List<Walk> {
  var rng = random.new(1), walks = List<Walk>()
  for year in 2007..2027 {
    for at, day in date("{year}-02-15").through(date("{year}-06-15")) {
      var walk = complete("{day}", 60)
      for bird in 0..40 {
        if at >= 15 + 2 * bird and rng.chance(0.5) { walk.accepted.push("Bird {bird}") }
      }

      walks.push(walk)
    }
  }

  walks
}

test "twenty springs of daily walks are imported and shown, and a bird on them renamed"
    with test_tabs {
  set_time_limit(3m)
  tab = open_own_diary("2027-04-20")
  tab.click("Walks")
  import_file(tab, spreadsheet.write(twenty_springs()))
  expect tab.has_text(css("dialog"), "These 40 names")
  tab.click("Import anyway")
  expect tab.is_visible("2,425 walks, 2425 h in all")
  tab.click("Years")
  expect tab.count(css(".verdict")) == 40
  tab.click("This spring")
  tab.type("Look back", "90")
  expect tab.count(css(".lane.bird")) == 40

  tab.click("Birds")
  before = tab.texts(css("tbody td:nth-child(-n+2)"))
  tab.click("Rename Bird 0")
  tab.type("Right name", "bird 1")
  tab.press("enter")
  count = twenty_springs().count(walk => walk.accepted.has("Bird 0"))
  expect tab.is_visible("Renamed Bird 0 to Bird 1. {count.with_commas()} walks changed.")
  tab.press("f8")
  tab.press("enter")
  expect tab.texts(css("tbody td:nth-child(-n+2)")) == before
}
