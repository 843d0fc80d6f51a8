import test_tabs { css }
import ../rules/helpers { complete, incomplete }
import ../steps { add_bird, fill_diary, lanes, open_own_diary }

with test_tabs

test "a usual date makes a bird due in her first spring" {
  tab = open_own_diary("2027-04-18")
  add_bird(tab, "cuckoo")
  tab.type("Cuckoo usually arrives", "About 20 Apr")
  tab.reload()
  expect tab.value("Cuckoo usually arrives") == "2001-04-20"
  tab.click("This spring")
  expect tab.texts(css("h1")) == ["Cuckoo is due."]

  tab.click("Birds")
  tab.type("Cuckoo usually arrives", "Learn from my walks")
  tab.click("This spring")
  expect lanes(tab) == ["Cuckoo: No date yet"]

  tab.click("Birds")
  tab.click("Remove Cuckoo")
  expect tab.is_visible("No birds yet. Add one that you're waiting for.")
}

test "a resident stays on her lists, but leaves the timeline" {
  tab = open_own_diary("2027-04-18")
  fill_diary(tab, [
    complete("2027-01-01", 60, ["Wren", "Blackcap"]),
    complete("2027-01-02", 60, ["Wren"]),
  ])
  tab.click("Birds")
  expect tab.texts(css("tbody td:nth-child(2)")) == ["1", "2"]
  tab.type("Follow Wren", "Not followed")
  tab.click("This spring")
  expect lanes(tab) == ["Blackcap: Arrived by 1 Jan"]
  tab.click("Walks")
  expect tab.is_visible("Wren, Blackcap")
}

test "in the south, spring is the second half of the year" {
  tab = open_own_diary("2027-10-01")
  fill_diary(tab, [complete("2027-07-01", 60, ["Pacific Koel"])])
  expect lanes(tab) == ["Pacific Koel: Not found"]
  tab.click("Birds")
  tab.type("Hemisphere", "Southern spring, July to December")
  tab.click("This spring")
  expect lanes(tab) == ["Pacific Koel: Arrived by 1 Jul"]
}

test "a usual date survives unfollowing its bird while the other spring is shown" {
  tab = open_own_diary("2027-04-18")
  add_bird(tab, "cuckoo")
  tab.type("Cuckoo usually arrives", "About 20 Apr")
  tab.type("Hemisphere", "south")
  for kind in ["Not followed", "Summer visitor"] { tab.type("Follow Cuckoo", kind) }
  tab.type("Hemisphere", "north")
  expect tab.value("Cuckoo usually arrives") == "2001-04-20"
}

test "a usual date gives the same usual dates in a leap year" {
  tab = open_own_diary("2028-04-23")
  add_bird(tab, "Swift")
  tab.type("Swift usually arrives", "About 5 May")
  tab.click("This spring")
  expect lanes(tab) == ["Swift: On its way · usually 24 Apr – 16 May"]
}

test "the browser asks before a reload just when a bird to wait for is typed but not added" {
  is_added = each(false, true)
  tab = open_own_diary("2027-04-18")
  tab.click("Birds")
  tab.type("A bird to wait for", "cuckoo")
  if is_added { tab.press("enter") }
  tab.reload()
  expect tab.browser_messages().has("Leave site?") == not is_added
}

test "a start date is the 1st or 15th of a month of spring, and is kept for its own hemisphere" {
  tab = open_own_diary("2027-04-18")
  fill_diary(tab, [
    incomplete("2027-01-10", 5, ["Blackcap"]),
    incomplete("2027-04-10", 5, ["Blackcap"]),
  ])
  tab.click("Birds")
  options = css("[aria-label='Blackcap start date'] option")
  days = ["Jan", "Feb", "Mar", "Apr", "May", "Jun"].flat_map(it => ["1 {it}", "15 {it}"])
  expect tab.texts(options) == ["None"] + days
  tab.type("Blackcap start date", "15 Mar")
  tab.type("Hemisphere", "south")
  expect tab.value("Blackcap start date") == "" and tab.texts(options)[1..3] == ["1 Jul", "15 Jul"]
  tab.type("Hemisphere", "north")
  tab.click("This spring")
  expect lanes(tab) == ["Blackcap: Arrived by 10 Apr"]
}

test "each choice leaves the others as they are, and so does adding the bird again" {
  tab = open_own_diary("2027-04-18")
  fill_diary(tab, [complete("2027-04-01", 60, ["Wheatear"])])
  tab.click("Birds")
  tab.type("Wheatear start date", "1 Mar")
  tab.type("Follow Wheatear", "Not followed")
  expect not tab.is_visible("Wheatear start date")
  tab.type("Follow Wheatear", "Passes through")
  tab.type("Wheatear usually arrives", "About 20 Mar")
  tab.type("A bird to wait for", "wheatear")
  tab.press("enter")
  tab.reload()
  expect ["Follow Wheatear", "Wheatear start date", "Wheatear usually arrives"].map(
    it => tab.value(it)
  ) == ["passes_through", "2001-03-01", "2001-03-20"]
}

test "a diary that was saved before there were these choices opens as it was" {
  tab = open_own_diary("2027-05-01")
  robin = `"Robin":{"is_followed":false,"usual_date":null}`
  swift = `"Swift":{"is_followed":true,"usual_date":"2001-05-05"}`
  tab.store(:local, "settings", `{"hemisphere":"north","notes":{` + "{robin},{swift}" + "}}")
  fill_diary(tab, [complete("2027-01-10", 60, ["Robin"])])
  expect lanes(tab) == ["Swift: Due · usually 24 Apr – 16 May"]
  tab.click("Birds")
  expect ["Follow Robin", "Follow Swift", "Swift start date", "Swift usually arrives"].map(
    it => tab.value(it)
  ) == ["not_followed", "summer_visitor", "", "2001-05-05"]
}
