// A comma separates birds in the walk form, so no new name may have one.
import test_tabs { BrowserTab, css, open_tab }
import ../rules/helpers { complete }
import ../steps {
  add_bird, begin_renaming, enter, heading, import_file, listed, lists, open_own_diary,
}

with test_tabs

const today = "2027-05-25"
const comma_reason = "A name can't have a comma, which separates the birds as you log a walk."

const semicolon_reason =
  "A name can't have a semicolon, which separates the birds in an exported file."

fn names(tab: BrowserTab) -> List<Text> {
  tab.click("Birds")
  tab.texts(css(".named"))
}

fn try_importing(tab: BrowserTab, birds: Str) {
  tab.click("Walks")
  import_file(tab, "{heading}2026-05-02,60,yes,\"{birds}\",\n")
}

test "Rename refuses a name with a comma, with the reason" {
  tab = open_own_diary(today, [complete("2026-05-01", 60, ["Lesser Whitethroat"])])
  begin_renaming(tab, "Lesser Whitethroat", "Whitethroat, Lesser")
  tab.press("enter")
  expect tab.texts(css("dialog [role=alert]")) == [comma_reason]
  tab.click("Cancel")
  expect names(tab) == ["Lesser Whitethroat"]
}

test "adding a bird refuses a comma or a semicolon, and leaves the name to be corrected" {
  (typed, reason) = each(("Warbler, Willow", comma_reason), ("Swallow; Swift", semicolon_reason))
  tab = open_own_diary(today)
  add_bird(tab, typed)
  expect tab.texts(css("main [role=alert]")) == [reason] and tab.count(css(".named")) == 0
  expect tab.value("A bird to wait for") == typed
  add_bird(tab, "Hoopoe")
  expect tab.count(css("main [role=alert]")) == 0 and names(tab) == ["Hoopoe"]
}

test "an import asks and then leaves the comma out, so that typing the name lists that bird" {
  tab = open_own_diary(today)
  try_importing(tab, "Whitethroat, Lesser")
  expect tab.has_text(css("dialog"), "On line 2, “Whitethroat, Lesser” would be one bird.")
  tab.click("Import anyway")
  expect names(tab) == ["Whitethroat Lesser"]
  tab.click("Log a walk")
  enter(tab, "Whitethroat Lesser")
  expect listed(tab) == ["Whitethroat Lesser"]
  enter(tab, "Swallow, Swift")
  expect listed(tab) == ["Whitethroat Lesser", "Swallow", "Swift"]
}

test "a bird that has a comma already keeps it until she renames it" {
  set_time_limit(2m)
  tab = open_own_diary(today, [complete("2026-05-01", 60, ["Whitethroat, Lesser"])])
  try_importing(tab, "Whitethroat, Lesser")
  tab.click("Import anyway")
  tab.click("Log a walk")
  enter(tab, "whitethroat lesser")
  expect listed(tab) == ["Whitethroat, Lesser"]
  tab.type("Minutes out", "60")
  for button in ["Complete list", "Save walk"] { tab.click(button) }
  expect lists(tab) == List.filled(3, "Whitethroat, Lesser")
  begin_renaming(tab, "Whitethroat, Lesser", "Whitethroat Lesser")
  tab.press("enter")
  expect names(tab) == ["Whitethroat Lesser"]
}

test "a comma in quotes doesn't get into a name from the walk form" {
  tab = open_own_diary(today)
  tab.click("Log a walk")
  tab.paste("Birds found", "\"Warbler, Willow\", Swift,")
  expect listed(tab) == ["\"Warbler Willow\"", "Swift"]
}

test "an old name's comma doesn't come back, if another tab renames the bird during a save" {
  set_time_limit(2m)
  (is_import, right_name) = (each(true, false), each("Whitethroat Lesser", "Lesser Whitethroat"))
  tab = open_own_diary(today, [complete("2026-05-01", 60, ["Whitethroat, Lesser"])])
  if is_import {
    try_importing(tab, "Whitethroat, Lesser?")
  } else {
    tab.click("Log a walk")
    tab.type("Minutes out", "60")
    for button in [css(".regulars button"), "Not sure of Whitethroat, Lesser", "Complete list"] {
      tab.click(button)
    }
  }

  other = open_tab("/")
  begin_renaming(other, "Whitethroat, Lesser", right_name)
  other.press("enter")
  tab.click(if is_import { "Import anyway" } else { "Save walk" })
  if right_name != "Whitethroat Lesser" {
    expect tab.texts(css("dialog:not(.walk-form) p"))[0].ends_with("its own: Whitethroat Lesser")
    tab.click(if is_import { "Import anyway" } else { "Save as written" })
  }

  tab.click("Walks")
  expect lists(tab) == ["Whitethroat Lesser?", right_name]
}
