import test_tabs { BrowserTab, css }
import ../steps { open_own_diary }

with test_tabs

const two_walks = "date,minutes,complete,birds,note\r\n2026-04-01,60,yes,Swallow; Swift?,Windy\r\n2027-04-02,30,no,,\r\n"

fn importing(tab: BrowserTab, text: Str) {
  tab.add_file("walks.csv", "text/csv", text.bytes)
  tab.type(css("input[type=file]"), "walks.csv")
}

fn on_walks() -> BrowserTab {
  tab = open_own_diary("2027-05-10")
  tab.click("Walks")
  tab
}

test "a file that's imported twice counts once, and exports as it came" {
  tab = on_walks()
  importing(tab, two_walks)
  expect tab.is_visible("Imported 2 walks.")
  importing(tab, two_walks)
  expect tab.is_visible("That file has no walks that are new to your diary.")
  tab.click("Export CSV")

  // A row that has a semicolon is quoted, since some spreadsheets would split it there.
  quoted = two_walks.replace(
    "2026-04-01,60,yes,Swallow; Swift?,Windy",
    `"2026-04-01","60","yes","Swallow; Swift?","Windy"`,
  )
  expect tab.downloads().map(file => file.text()) == ["\u{feff}{quoted}"]
}

test "an import can be undone, and a bad one adds nothing" {
  tab = on_walks()
  importing(tab, two_walks)
  expect tab.is_visible("2 walks, 1 h 30 min in all")
  tab.click("Undo")
  importing(tab, "{two_walks}2027-06-01,30,no,,\r\n")
  expect tab.is_visible("Nothing was imported. Line 4: That date hasn't come yet.")
  expect tab.is_visible("0 walks, 0 min in all")
}
