import test_tabs { BrowserTab, css }
import ../rules/helpers { complete }
import ../steps { enter, listed, lists, open_own_diary }

with test_tabs

// Begins a walk in a diary whose one earlier walk has these birds.
fn new_walk(regulars: List<Text>) -> BrowserTab {
  tab = open_own_diary("2027-03-02", [complete("2026-09-01", 60, regulars)])
  tab.click("Walks")
  tab.click("Log a walk")
  tab
}

test "a name that's entered twice is listed once, and its namesake can still be typed" {
  tab = new_walk([])
  enter(tab, "Whitethroat")
  enter(tab, "Whitethroat")
  expect listed(tab) == ["Whitethroat"] and tab.value("Birds found") == ""
  enter(tab, "Lesser Whitethroat")
  expect listed(tab) == ["Whitethroat", "Lesser Whitethroat"]
}

test "a regular that's tapped and then typed is saved alone" {
  tab = new_walk(["Swallow"])
  tab.click(css(".regulars button", text: "Swallow"))
  enter(tab, "swallow")
  tab.type("Minutes out", "30")
  tab.click("Complete list")
  tab.click("Save walk")
  expect lists(tab) == ["Swallow", "Swallow"]
}

test "a listed bird's namesake can be picked on purpose" {
  tab = new_walk([])
  for bird in ["Whitethroat", "Swift"] { enter(tab, bird) }
  tab.type("Birds found", "Whitethroat")
  expect tab.texts(css("[role=option]")) == ["Whitethroat is already listed", "Lesser Whitethroat"]
  tab.press("down")
  tab.press("enter")
  tab.type("Birds found", "Swift")
  tab.click(css("[role=option]", text: "Chimney Swift"))
  expect listed(tab) == ["Whitethroat", "Swift", "Lesser Whitethroat", "Chimney Swift"]
}

test "Enter finishes a name in the field guide, and one of her own is a key away" {
  tab = new_walk(["Robin"])
  tab.type("Birds found", "rob")
  expect tab.texts(css("[role=option]")) == ["Rob, as a new bird", "Robin"]
  tab.press("down")
  tab.press("enter")
  for typed in ["willow", "swal", "swal"] { enter(tab, typed) }
  expect listed(tab) == ["Robin", "Willow Warbler", "Swallow"]
}

test "Enter after a comma adds no bird" {
  tab = new_walk([])
  enter(tab, "Swift,")
  expect listed(tab) == ["Swift"]
}

test "a doubtful bird that's entered again, or corrected to itself, stays as it was" {
  tab = new_walk([])
  for typed in ["Swift?", "Swift", "swift"] { enter(tab, typed) }
  tab.press("backspace")
  expect tab.value("Birds found") == "Swift"
  tab.press("enter")
  expect listed(tab) == ["Swift"] and tab.count(css(".doubt[aria-pressed=true]")) == 1
}

test "a doubtful bird stays doubtful, however its name is typed again" {
  set_time_limit(2m)
  tab = new_walk([])
  enter(tab, "Swift?")
  for way in Way.all {
    for typed in ["Swift", "swift", "SWIFT "] {
      give(tab, typed, way)
      expect listed(tab) == ["Swift"] and tab.count(css(".doubt[aria-pressed=true]")) == 1
    }
  }
}

test "a doubtful bird whose spelling is corrected stays doubtful" {
  tab = new_walk([])
  enter(tab, "Swfit?")
  tab.press("backspace")
  enter(tab, "Swift")
  expect listed(tab) == ["Swift"] and tab.count(css(".doubt[aria-pressed=true]")) == 1
}

// Each of these names is part of another, or has another in it. Kingfisher and Curlew are new to
// the page, and only her diary knows Curlew Sandpiper.
table Name           | label: Str {
  whitethroat        | "Whitethroat"
  lesser_whitethroat | "Lesser Whitethroat"
  chimney_swift      | "Chimney Swift"
  swift              | "Swift"
  kingfisher         | "Kingfisher"
  curlew             | "Curlew"
  curlew_sandpiper   | "Curlew Sandpiper"
}

type Way = plain | lower_case | spaced | unsure | comma | leaving

fn give(tab: BrowserTab, bird: Str, way: Way) {
  match way {
    :plain => enter(tab, bird)
    :lower_case => enter(tab, bird.lower_ascii())
    :spaced => enter(tab, " {bird} ")
    :unsure => enter(tab, "{bird}?")
    :comma => enter(tab, "{bird},")
    :leaving => {
      tab.type("Birds found", bird)
      tab.focus("Note")
    }
  }
}

test "however she types full names, the list has just those birds" {
  set_time_limit(5m)
  first_way = Way.all[each(0..Way.all.size)]
  names = Name.all.map(it => Text(it.label))
  tab = new_walk(["Curlew Sandpiper"])
  for at, name in names {
    give(tab, name, first_way)
    expect listed(tab) == names[..=at]
    for way in Way.all { give(tab, name, way) }
    expect listed(tab) == names[..=at]
  }
}

test "however a name is corrected, it's doubtful just if it was or she says so" {
  set_time_limit(5m)
  (way, was_doubtful) = (Way.all[each(0..Way.all.size)], each(true, false))
  tab = new_walk([])
  enter(tab, "Osprey")
  enter(tab, if was_doubtful { "Hopoe?" } else { "Hopoe" })
  for bird in ["Hoopoe", "Swift"] {
    tab.focus("Birds found")
    tab.press("backspace")
    give(tab, bird, way)
    expect listed(tab) == ["Osprey", bird]
    expect tab.attribute("Not sure of {bird}", "aria-pressed") == "{was_doubtful or way == :unsure}"
    expect tab.attribute("Not sure of Osprey", "aria-pressed") == "false"
  }
}

test "her first Wren isn't logged as her Wrentit, nor a Ruff as her Ruffed Grouse" {
  tab = new_walk(["Wrentit", "Ruffed Grouse"])
  for typed in ["Wren", "ruff"] { enter(tab, typed) }
  expect listed(tab) == ["Wren", "Ruff"]
}
