import test_tabs { BrowserTab, css, open_tab }
import ../rules/helpers { complete, winter_walks }
import ../steps { choose, exported, fill_diary, lanes, log_walk, open_own_diary }

with test_tabs

fn after_a_winter() -> BrowserTab { open_own_diary("2027-03-10", winter_walks()) }

fn notice(tab: BrowserTab) -> List<Text> { tab.texts(css(".suggestions strong")) }

fn lines(tab: BrowserTab) -> List<Text> { tab.texts(css("dialog li")) }

fn confirm_all_but_sand_martin(tab: BrowserTab) {
  tab.click("See suggestions")
  tab.click(css("dialog label", showing: "Sand Martin"))
  tab.click("Confirm")
}

// What Birds says of the four, with the start date of each that's followed.
fn choices(tab: BrowserTab) -> List<Text> {
  tab.click("Birds")
  said = ["Blackcap", "Redwing", "Robin", "Sand Martin"].map(bird => {
    kind = tab.value("Follow {bird}")
    if kind == "not_followed" { kind } else { "{kind}:{tab.value("{bird} start date")}" }
  })

  tab.click("This spring")
  said
}

test "the list says what would happen to each bird, and cancelling changes nothing" {
  tab = after_a_winter()
  before = lanes(tab)
  expect tab.texts(css(".suggestions p"))
    == ["4 birds may be here in winter. You've found them in January or February."]
  for is_by_escape in [false, true] {
    tab.click("See suggestions")
    expect lines(tab) == [
      "Blackcap gets the start date 1 Mar", "Redwing stops being followed",
      "Robin stops being followed", "Sand Martin gets the start date 1 Mar",
    ]

    expect tab.count(css("dialog input:checked")) == 4
    tab.click(css("dialog label", showing: "Robin"))
    expect lines(tab)[2] == "Robin stays as it is"
    if is_by_escape { tab.press("escape") } else { tab.click("Cancel") }
    expect notice(tab) == ["4 birds may be here in winter."] and lanes(tab) == before
  }

  expect tab.stored(:local, "settings") is none
}

test "confirming changes the ticked birds for good, and no walk" {
  tab = after_a_winter()
  (file, before) = (exported(tab), lanes(tab))
  confirm_all_but_sand_martin(tab)
  expect tab.is_visible("Changed 3 birds.") and notice(tab).is_empty()
  tab.reload()
  expect lanes(tab) == [
    "Dunnock: Arrived 21 Jan – 28 Feb",
    "Sand Martin: Arrived by 28 Feb",
    "Blackcap: No date yet",
    "Wren: No date yet",
  ]
  expect choices(tab)
    == ["summer_visitor:2001-03-01", "not_followed", "not_followed", "summer_visitor:"]
  expect lanes(tab).all(lane => before.has(lane) or lane.starts_with("Blackcap"))
  expect notice(tab).is_empty() and exported(tab) == file
}

test "one Undo takes it all back, and after a confirmation only a new bird is suggested" {
  set_time_limit(2m)
  tab = after_a_winter()
  before = lanes(tab)
  confirm_all_but_sand_martin(tab)
  tab.click("Undo")
  expect notice(tab) == ["4 birds may be here in winter."] and lanes(tab) == before
  expect choices(tab) == List.filled(4, Text("summer_visitor:"))

  confirm_all_but_sand_martin(tab)
  log_walk(tab, "2027-02-05", 30, "Complete", ["Fieldfare"])
  tab.click("Save as written")
  expect notice(tab) == ["1 bird may be here in winter."]
  tab.click("See suggestions")
  expect lines(tab) == ["Fieldfare stops being followed"]
}

test "a bird whose choices she has changed by hand isn't suggested, even as it was" {
  tab = after_a_winter()
  for kind in ["Passes through", "Summer visitor"] { choose(tab, "Follow Robin", kind) }
  for start in ["1 Mar", "None"] { choose(tab, "Blackcap start date", start) }
  tab.reload()
  tab.click("See suggestions")
  expect lines(tab) == ["Redwing stops being followed", "Sand Martin gets the start date 1 Mar"]
}

test "in the south, it's July and August, and the start date is 1 September" {
  tab = open_own_diary("2027-10-01")
  fill_diary(tab, winter_walks() + [complete("2027-08-31", 60, ["Pacific Koel"])])
  choose(tab, "Hemisphere", "south")
  expect tab.has_text(css(".suggestions"), "You've found it in July or August.")
  tab.click("See suggestions")
  expect lines(tab) == ["Pacific Koel gets the start date 1 Sep"]
  tab.click("Confirm")
  expect lanes(tab).has("Pacific Koel: No date yet")
}

test "the sample has nothing to suggest, and Undo goes to her own diary while it's open" {
  tab = after_a_winter()
  confirm_all_but_sand_martin(tab)
  tab.click("See the sample diary")
  expect tab.texts(css("h1")) == ["Cuckoo is overdue. Swift is due."] and notice(tab).is_empty()
  tab.click("Undo")
  tab.click("Back to my diary")
  expect notice(tab) == ["4 birds may be here in winter."]
}

test "neither confirming nor Undo overrides what another tab has done meanwhile" {
  set_time_limit(2m)
  tab = after_a_winter()
  other = open_tab("/")
  tab.click("See suggestions")
  choose(other, "Follow Robin", "Passes through")
  log_walk(other, "2027-02-05", 30, "Complete", ["Swallow"])
  expect lines(tab).map(line => Text(line.cut(' ').0)) == ["Blackcap", "Redwing", "Sand"]
  tab.click("Confirm")
  expect notice(other) == ["1 bird may be here in winter."]
  choose(other, "Blackcap start date", "15 Mar")
  tab.click("Undo")
  expect choices(other)
    == ["summer_visitor:2001-03-15", "summer_visitor:", "passes_through:", "summer_visitor:"]
}

test "a list of 150 fits a phone, and its last bird can be unticked" {
  set_time_limit(3m)
  names = List.filled_by(150, at => "Bird {at.zero_pad(3)}")
  tab = open_own_diary("2027-03-10")
  tab.resize(360, 640)
  fill_diary(tab, [complete("2027-01-10", 60, names.reversed())])
  tab.click("See suggestions")
  expect lines(tab) == names.map(name => "{name} stops being followed")
  tab.click(css("dialog label", showing: "Bird 149"))
  expect not tab.overflows_horizontally(css("dialog"))
  for part in [css("dialog h2"), "Cancel", "Confirm"] {
    box = tab.bounding_box(part)
    expect box.y >= 0.0 and box.y + box.height <= 640.0
  }

  tab.click("Confirm")
  expect lanes(tab) == ["Bird 149: Arrived by 10 Jan"]
}
