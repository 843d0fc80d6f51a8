import test_tabs { BrowserTab, css, open_tab }
import ../rules/helpers { complete, incomplete }
import ../steps { enter, fill_diary, lanes, open_own_diary }

with test_tabs

fn with_three_walks() -> BrowserTab {
  tab = open_own_diary("2027-05-10", [
    complete("2027-04-02", 90),
    Walk { ..incomplete("2027-05-01", 20, ["Swift"]), unsure: ["Hobby"], note: "At dusk" },
    complete("2026-12-25", 60, ["Wren", "Robin"]),
  ])

  tab.click("Walks")
  tab
}

fn column(tab: BrowserTab, number: Int) -> List<Text> {
  tab.texts(css("tbody td:nth-child({number})"))
}

test "every walk is listed, the newest first" {
  tab = with_three_walks()
  expect tab.is_visible("3 walks, 2 h 50 min in all")
  expect column(tab, 1) == ["1 May 2027", "2 Apr 2027", "25 Dec 2026"]
  expect column(tab, 2) == ["20 min", "1 h 30 min", "1 h"]
  expect column(tab, 3) == ["Incomplete", "Complete", "Complete"]
  expect column(tab, 4) == ["Swift, Hobby? At dusk", "Nothing listed", "Wren, Robin"]
}

test "an edit replaces its walk, and accepting a doubtful bird gives it an arrival" {
  tab = with_three_walks()
  tab.click("Edit the walk of 1 May 2027")
  expect tab.value("Note") == "At dusk" and tab.is_checked("Incomplete list")
  tab.click("Not sure of Hobby")
  tab.type("Minutes out", "30")
  tab.click("Save walk")
  expect tab.is_visible("3 walks, 3 h in all")
  tab.click("This spring")
  expect lanes(tab).any(lane => lane.starts_with("Hobby: Arrived"))
}

test "an edit leaves an incomplete list incomplete, and a doubtful bird doubtful" {
  tab = with_three_walks()
  tab.click("Edit the walk of 1 May 2027")
  tab.type("Note", "At dawn")
  tab.click("Save walk")
  tab.reload()
  expect column(tab, 3)[0] == "Incomplete" and column(tab, 4)[0] == "Swift, Hobby? At dawn"
}

test "Undo puts a walk back in her own diary, even from the sample" {
  tab = with_three_walks()
  tab.click("Delete the walk of 2 Apr 2027")
  expect column(tab, 1) == ["1 May 2027", "25 Dec 2026"]
  tab.click("See the sample diary")
  in_sample = tab.texts(css("hgroup p"))
  tab.click("Undo")
  expect tab.texts(css("hgroup p")) == in_sample
  tab.click("Back to my diary")
  tab.reload()
  expect column(tab, 1) == ["1 May 2027", "2 Apr 2027", "25 Dec 2026"]
}

test "an edit doesn't wipe out a bird that another tab has added, unless she says so" {
  tab = with_three_walks()
  other = open_tab("/?show=walks")
  for it in [tab, other] { it.click("Edit the walk of 2 Apr 2027") }
  enter(other, "Wryneck")
  other.click("Save walk")
  other.click("Save as written")
  tab.type("Note", "Windy")
  tab.click("Save walk")
  expect column(other, 4)[1] == "Wryneck"
  tab.click("Keep writing")
  expect column(other, 4)[1] == "Wryneck" and tab.value("Note") == "Windy"
  tab.click("Save walk")
  tab.click("Replace it")
  expect column(other, 4)[1] == "Nothing listed Windy"
}

// What a tab can begin on a walk, and finish later.
type Job = editing | deleting

test "nothing that a tab began earlier replaces what another has saved since, unasked" {
  set_time_limit(2m)
  (job, field) = (each(Job.editing, Job.deleting), each("Birds found", "Minutes out", "Note"))
  tab = with_three_walks()
  other = open_tab("/?show=walks")
  other.click("Edit the walk of 2 Apr 2027")
  tab.click("{if job == :editing { "Edit" } else { "Delete" }} the walk of 2 Apr 2027")
  if field == "Birds found" { enter(other, "Wryneck") } else { other.type(field, "25") }
  other.click("Save walk")
  if field == "Birds found" { other.click("Save as written") }
  saved = other.texts(css("tbody tr"))
  tab.click(if job == :editing { "Save walk" } else { "Undo" })
  expect saved.size == 3 and other.texts(css("tbody tr")) == saved
}

test "adding to a note keeps its lines apart" {
  tab = open_own_diary("2027-05-10")
  fill_diary(tab, [Walk { ..complete("2027-05-01", 60), note: "River path\nCold wind" }])
  tab.click("Walks")
  tab.click("Edit the walk of 1 May 2027")
  tab.type("Note", "{tab.value("Note")}, then sun")
  tab.click("Save walk")
  tab.click("Export CSV")
  expect tab.downloads()[0].text().contains("River path\nCold wind, then sun")
}
