// Exact answers at the edges of the rules, which a change to the code could move unnoticed. Several
// are among the limits in README.md.
import test_tabs { BrowserTab, css }
import ./rules/helpers { complete, date, full_springs, incomplete }
import ./rules/walk { Walk }
import ./steps {
  begin_renaming, choose, enter, heading, import_file, lanes, lists, log_walk, look_back,
  open_own_diary,
}

with test_tabs

const today = "2027-05-25"

fn after_importing(rows: [Text]) -> BrowserTab {
  tab = open_own_diary(today)
  tab.click("Walks")
  import_file(tab, heading + rows.join("\n"))
  tab
}

// The verdict under Years, and then its figures.
fn shift(tab: BrowserTab) -> List<Text> {
  tab.click("Years")
  tab.texts(css(".verdict, .shift dd"))
}

test "neither an incomplete list nor a doubtful bird narrows a window" {
  misses: List<Text> = ["2026-04-26,120,yes,,", "2026-04-30,90,yes,,"]
  neither: List<Text> = ["2026-05-02,30,no,,", "2026-05-03,60,yes,Swift?,"]
  finds = ["06", "08", "10", "12"].map(day => "2026-05-{day},60,yes,Swift,")
  tab = after_importing(misses + neither + finds)
  tab.visit("/?show=bird&name=Swift")
  expect tab.texts(css("[data-year='2026'] .label")) == ["2026 3 Apr – 6 May first seen 6 May"]
}

test "an accented first letter gets its capital from Rename, and not from the walk form" {
  tab = open_own_diary(today)
  log_walk(tab, today, 60, "Complete", ["étourneau", "robin"])
  for button in ["Save as written", "Birds"] { tab.click(button) }
  expect tab.texts(css(".named")) == ["étourneau", "Robin"]
  begin_renaming(tab, "étourneau", "étourneau")
  tab.press("enter")
  expect tab.texts(css(".named")) == ["Étourneau", "Robin"]
}

test "three dots are ignored and a wide question mark is a doubt, but an ellipsis is a new name" {
  tab = after_importing(["2027-05-01,60,yes,Swift...; Cuckoo？,", "2027-05-02,60,yes,Swift…,"])
  expect tab.texts(css("dialog p")) == [
    "This name isn't in your diary or the field guide, so it would be a bird of its own: Swift…",
  ]

  tab.click("Import anyway")
  expect lists(tab) == ["Swift…", "Swift, Cuckoo?"]
}

test "an import with every kind of slip asks one question, which gives them in order" {
  tab = open_own_diary(today, [complete("2027-05-01", 30)])
  tab.click("Walks")
  import_file(tab, """
    date,minutes,complete,birds,note,place
    2027-05-01,60,yes,Swallow,Swift,Weir
    2027-05-02,60,yes,"Warbler, Willow",,
    2027-05-03,60,yes,Swallow,"Wet
    2027-05-04",
    """)

  said = [
    "On line 3, “Warbler, Willow” would be one bird. Put semicolons between birds.",
    "On line 2, “Swift” would be a note, and not on the walk's list. Put semicolons between birds.",
    "On line 4, the note runs on over a line with the date 2027-05-04, which wouldn't be a walk. Look for a stray quotation mark.",
    "The column “place” would be left out, with “Weir” on line 2.",
    "Your diary has a different walk on 1 May 2027. Both would be kept, even if one is a correction of the other.",
    "This name isn't in your diary or the field guide, so it would be a bird of its own: Warbler Willow",
  ]

  expect tab.texts(css("dialog p")) == [said.join(" ")]
  tab.click("Import anyway")
  expect tab.is_visible("Imported 3 walks.")
}

test "undoing an import deletes a walk that she has edited since" {
  tab = after_importing(["2027-05-01,60,yes,Swallow,"])
  tab.click("Edit the walk of 1 May 2027")
  enter(tab, "Swift")
  tab.click("Save walk")
  expect lists(tab) == ["Swallow, Swift"]
  tab.click("Undo")
  expect tab.is_visible("0 walks, 0 min in all")
}

test "a bird can have a long gap and a start date, and pass through" {
  set_time_limit(2m)
  springs = (full_springs(2000, [14, 12, 10]) + full_springs(2026, [6])).map(walk => {
    Walk { ..walk, accepted: walk.accepted.map(_ => "Whinchat") }
  })

  tab = open_own_diary(today, springs + [incomplete("2026-02-10", 60, ["Whinchat"])])
  choose(tab, "Follow Whinchat", "Passes through")
  choose(tab, "Whinchat start date", "1 May")
  expect lanes(tab) == ["Whinchat: Probably past · usually 1–13 May"]
  look_back(tab, "2027-05-01")
  expect lanes(tab) == ["Whinchat: Due · usually 1–13 May"]
  tab.click(css(".lane a"))
  expect tab.texts(css("[data-year='2026'] .label"))
    == ["2026 6 May first seen 6 May winter sighting 10 Feb"]
  expect shift(tab) == ["No clear shift", "0.5 earlier to 0", "0.3 earlier"]
}

test "a shift is at most three days a year" {
  set_time_limit(2m)
  var walks = List<Walk>()
  for year in 2019..=2026 {
    first = date("{year}-05-20").day_number() - 5 * (year - 2019)
    for day in date("{year}-04-01").through(date("{year}-05-31")) {
      walks.push(complete("{day}", 60, if day.day_number() >= first { ["Swift"] } else { [] }))
    }
  }

  expect shift(open_own_diary(today, walks))
    == ["About 2.1 days earlier each year", "3.0 earlier to 1.1 earlier", "5.0 earlier"]
}

test "a leap year puts half a day into the trend in first sightings" {
  walks = [2024, 2025, 2026].map(year => incomplete("{year}-05-01", 60, ["Swift"]))
  expect shift(open_own_diary(today, walks))
    == ["Needs 3 more watched springs to show a shift", "0.5 earlier"]
}

test "an export is named for today, or for the sample" {
  tab = open_own_diary(today)
  for button in ["Walks", "Export CSV", "See the sample diary", "Export CSV"] { tab.click(button) }
  expect tab.downloads().map(file => file.name) == ["walks-2027-05-25.csv", "sample-walks.csv"]
}

test "her choices are saved and read under the names that they've always had" {
  swift =
    `{"is_followed":true,"usual_date":"2001-05-05","passes_through":true,"start_date":"2001-03-01"}`
  saved = `{"hemisphere":"north","notes":{"Swift":`
    + swift
    + `},"settled":{"Swift":"by_hand"},"renamings":2}`
  tab = open_own_diary(today)
  tab.store(:local, "settings", saved)
  tab.reload()
  expect lanes(tab) == ["Swift: Probably past · usually 24 Apr – 16 May"]
  choose(tab, "Swift start date", "15 Mar")
  expect tab.stored(:local, "settings") == saved.replace("03-01", "03-15")
}
