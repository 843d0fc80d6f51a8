import test_tabs { BrowserTab, css }
import ../rules/helpers { complete }
import ../steps { fill_diary, open_own_diary }

with test_tabs

// Begins a walk in a diary whose one earlier walk has these birds.
fn new_walk(regulars: List<Text>) -> BrowserTab {
  tab = open_own_diary("2027-03-02")
  fill_diary(tab, [complete("2026-09-01", 60, regulars)])
  tab.click("Walks")
  tab.click("Log a walk")
  tab
}

fn enter(tab: BrowserTab, typed: Str) {
  tab.type("Birds found", typed)
  tab.press("enter")
}

fn listed(tab: BrowserTab) -> List<Text> {
  tab.texts(css(".chip")).map(chip => chip.replace(" ? ×", ""))
}

test "a name that's entered twice is listed once, and its namesake can still be typed" {
  tab = new_walk([])
  enter(tab, "Whitethroat")
  enter(tab, "Whitethroat")
  expect listed(tab) == ["Whitethroat"] and tab.value("Birds found") == ""
  enter(tab, "Lesser Whitethroat")
  expect listed(tab) == ["Whitethroat", "Lesser Whitethroat"]
}

test "a regular that's tapped and then typed is saved alone" {
  tab = new_walk(["Swallow"])
  tab.click(css(".regulars button", text: "Swallow"))
  enter(tab, "swallow")
  tab.type("Minutes out", "30")
  tab.click("Complete list")
  tab.click("Save walk")
  expect tab.texts(css("tbody td:nth-child(4)")) == ["Swallow", "Swallow"]
}

// Each of these names is part of another, or has another in it. Kingfisher and Curlew are new to
// the page, and only her diary knows Curlew Sandpiper.
table Name           | label: Str {
  whitethroat        | "Whitethroat"
  lesser_whitethroat | "Lesser Whitethroat"
  swift              | "Swift"
  kingfisher         | "Kingfisher"
  curlew             | "Curlew"
  curlew_sandpiper   | "Curlew Sandpiper"
}

type Way = plain | lower_case | spaced | unsure | comma | leaving

fn give(tab: BrowserTab, bird: Str, way: Way) {
  match way {
    :plain => enter(tab, bird)
    :lower_case => enter(tab, bird.lower_ascii())
    :spaced => enter(tab, " {bird} ")
    :unsure => enter(tab, "{bird}?")
    :comma => enter(tab, "{bird},")
    :leaving => {
      tab.type("Birds found", bird)
      tab.focus("Note")
    }
  }
}

type Typing = List<(Name, Way)> where it.size <= 8

test "however she types full names, the list has just those birds" (typing: Typing) {
  set_time_limit(5m)
  tab = new_walk(["Curlew Sandpiper"])
  var named = List<Text>()
  for (name, way) in typing + typing {
    give(tab, name.label, way)
    if not named.has(name.label) { named.push(name.label) }
    expect listed(tab) == named
  }
}
