import test_tabs { BrowserTab, css }
import ../rules/helpers { complete }
import ../steps { fill_diary, heading, import_file, lists, open_own_diary }

with test_tabs

const two_walks = "date,minutes,complete,birds,note\r\n2026-04-01,60,yes,Swallow; Swift?,Windy\r\n2027-04-02,30,no,,\r\n"

fn on_walks() -> BrowserTab {
  tab = open_own_diary("2027-05-10")
  tab.click("Walks")
  tab
}

test "a file that's imported twice counts once, and exports as it came" {
  tab = on_walks()
  import_file(tab, two_walks)
  expect tab.is_visible("Imported 2 walks.")
  import_file(tab, two_walks)
  expect tab.is_visible("That file has no walks that are new to your diary.")
  tab.click("Export CSV")

  // A row that has a semicolon is quoted, since some spreadsheets would split it there.
  quoted = two_walks.replace(
    "2026-04-01,60,yes,Swallow; Swift?,Windy",
    `"2026-04-01","60","yes","Swallow; Swift?","Windy"`,
  )
  expect tab.downloads().map(file => file.text()) == ["\u{feff}{quoted}"]
}

test "an import can be undone, and a bad one adds nothing" {
  tab = on_walks()
  import_file(tab, two_walks)
  expect tab.is_visible("2 walks, 1 h 30 min in all")
  tab.click("Undo")
  import_file(tab, "{two_walks}2027-06-01,30,no,,\r\n")
  expect tab.is_visible("Nothing was imported. Line 4: That date hasn't come yet.")
  expect tab.is_visible("0 walks, 0 min in all")
}

test "birds with commas between them aren't taken for one bird unless she says so" {
  tab = on_walks()
  text = "date,minutes,complete,birds\n2027-05-08,120,yes,\"Swallow, Swift\"\n"
  import_file(tab, text)
  expect tab.is_visible("0 walks, 0 min in all")
  expect tab.has_text(css("dialog"), "On line 2, “Swallow, Swift” would be one bird.")
  tab.click("Don't import")
  expect tab.is_visible("0 walks, 0 min in all")
  import_file(tab, text.replace("Swallow, Swift", "Warbler, Willow"))
  tab.click("Import anyway")
  expect tab.is_visible("Imported 1 walk.") and tab.is_visible("Warbler Willow")
}

test "birds in the cells beside the list, and notes under another heading, aren't dropped unasked" {
  tab = on_walks()
  import_file(tab, "date,minutes,complete,birds,,Notes\n2027-05-08,120,yes,Swallow,Swift,Windy\n")
  expect tab.is_visible("0 walks, 0 min in all")
  expect tab.has_text(css("dialog"), "Column 5 would be left out, with “Swift” on line 2.")
  expect tab.has_text(
    css("dialog"),
    "The column “notes” would be left out, with “Windy” on line 2.",
  )
}

// The ways in which someone might put three birds in a row, under "birds,note,,more".
const layouts: List<Text> = [
  "A; B; C,,,", "\"A;\nB;\r\nC,\",,,", "\"A, B, C\",,,", "\"A; B,C\",,,", "\"A\nB\nC\",,,",
  "\"A\rB; C\",,,", "A\tB\tC,,,", "A; B,,C,", "A; B,,,C", "A,B,C,",
]

test "however a row is laid out, either all its birds are imported or she's asked first" {
  set_time_limit(2m)
  at = each(0..layouts.size)
  row = layouts[at].replace("A", "Swift").replace("B", "Osprey").replace("C", "Hobby")
  tab = on_walks()
  import_file(
    tab,
    "{two_walks.replace("\r\n", ",,\r\n").replace("note,,", "note,,more")}2027-05-08,60,yes,{row}\r\n",
  )
  is_asked = tab.is_visible("Import anyway")

  // Birds that are joined make a new name too, which would bring up the question by itself.
  is_warned = is_asked
    and ["would be one bird.", "would be left out"].any(it => tab.has_text(css("dialog"), it))
  if is_asked { tab.click("Import anyway") }
  tab.click("Birds")
  has_them_all = tab.texts(css(".named")) == ["Hobby", "Osprey", "Swallow", "Swift"]
  expect is_asked == not has_them_all and is_warned == is_asked
}

test "a walk that the diary has isn't doubled because its birds come in another order" {
  tab = on_walks()
  import_file(tab, "date,minutes,complete,birds\n2027-05-08,20,yes,Swift; Swallow\n")
  import_file(tab, "date,minutes,complete,birds\n2027-05-08,20,yes,Swallow; Swift\n")
  expect tab.is_visible("1 walk, 20 min in all")
}

test "an old backup doesn't bring back a sighting that she has withdrawn, unasked" {
  tab = on_walks()
  import_file(tab, two_walks)
  tab.click("Edit the walk of 1 Apr 2026")
  tab.click("Not sure of Swallow")
  tab.click("Save walk")
  import_file(tab, two_walks)
  expect tab.is_visible("2 walks, 1 h 30 min in all")
  expect tab.has_text(css("dialog"), "a different walk on 1 Apr 2026")
}

test "a file asks just when a day's walk differs from the diary's, and not for a further walk" {
  set_time_limit(2m)
  (was, now) = each(
    ("60", "45"),
    ("yes", "no"),
    ("Swift?", "Swift"),
    ("Swallow; ", ""),
    ("Windy", "Calm"),
    ("Windy", "Windy"),
  )

  tab = on_walks()
  import_file(tab, two_walks)
  import_file(tab, "{two_walks.replace(was, now)}2027-04-02,15,yes,,\r\n")
  expect tab.is_visible("Import anyway") == (was != now)
  if was != now { tab.click("Import anyway") }
  expect tab.count(css("tbody tr")) == if was == now { 3 } else { 4 }
}

test "a slip that turns a bird or a walk into a note is asked about, with its line" {
  (rows, warning, as_it_is) = each(
    (
      "2027-05-01,60,yes,Swallow, Swift",
      "On line 2, “Swift” would be a note, and not on the walk's list. Put semicolons between birds.",
      "Swallow Swift",
    ),
    (
      "2027-05-02,60,yes,Swallow,\"\n2027-05-03,60,yes,Swallow; Swift,\"",
      "On line 2, the note runs on over a line with the date 2027-05-03, which wouldn't be a walk. Look for a stray quotation mark.",
      "Swallow 2027-05-03,60,yes,Swallow; Swift,",
    ),
  )

  tab = on_walks()
  import_file(tab, "{heading}{rows}\n")
  expect tab.texts(css("dialog p")) == [warning]
  tab.click("Don't import")
  expect tab.is_visible("0 walks, 0 min in all")
  import_file(tab, "{heading}{rows}\n")
  tab.click("Import anyway")
  expect lists(tab) == [as_it_is]
  expect tab.count(css(".walk-note")) == 1
}

test "a note that only mentions a bird, or names one on its list, brings no question" {
  tab = on_walks()
  import_file(
    tab,
    "{heading}2027-05-01,60,yes,Swallow,No Swift yet\n2027-05-02,60,yes,Swift,Swift\n",
  )
  expect tab.is_visible("Imported 2 walks.")
}

test "a note is checked against her own birds too, as part of the one question" {
  tab = open_own_diary("2027-05-10")
  fill_diary(tab, [complete("2027-04-01", 60, ["Robin"])])
  tab.click("Walks")
  import_file(tab, "{heading}2027-05-01,60,yes,Wren, robin\n")
  expect tab.has_text(css("dialog"), "On line 2, “robin” would be a note")
  expect tab.has_text(css("dialog"), "This name isn't in your diary")
  tab.click("Import anyway")
  expect tab.is_visible("Imported 1 walk.")
}
