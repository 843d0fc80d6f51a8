import test_tabs { css, open_tab, role }
import ../rules/helpers { complete }
import ../steps { enter, fill_diary, lanes, log_walk, open_own_diary }

with test_tabs

test "a logged walk shows at once, and is still there after a reload" {
  tab = open_own_diary("2027-05-10")
  log_walk(tab, "2027-01-01", 90, "Complete", ["blackcap", "Hoopoe?"])
  tab.click("Save as written")
  expect tab.is_visible("Walk saved. First Blackcap of the spring!")
  tab.reload()
  expect lanes(tab) == ["Blackcap: Arrived by 1 Jan", "Hoopoe: No date yet"]
  expect tab.is_visible("1 walk, 1 h 30 min")
}

test "the form says what's missing, and never assumes that a list is complete" {
  tab = open_own_diary("2027-05-10")
  tab.click("Log a walk")
  expect tab.value("Date") == "2027-05-10"
  tab.click("Save walk")
  expect tab.has_text(role(:alert), "from 1 to 1440")
  tab.type("Minutes out", "45")
  tab.click("Save walk")
  expect tab.has_text(role(:alert), "Say whether the list is complete.")
  tab.click("Incomplete list")
  tab.type("Date", "2027-05-11")
  tab.click("Save walk")
  expect tab.has_text(role(:alert), "That date hasn't come yet.")
  tab.type("Date", "2027-05-10")
  tab.double_click("Save walk")
  expect tab.is_visible("1 walk, 45 min")
}

test "a name that's still in the field is saved with the walk" {
  tab = open_own_diary("2027-05-10")
  tab.click("Log a walk")
  tab.type("Minutes out", "45")
  tab.click("Complete list")
  tab.type("Birds found", "Wryneck")
  tab.click("Save walk")
  tab.click("Save as written")
  expect tab.texts(css(".lane.bird strong")) == ["Wryneck"]
}

test "a half-written walk isn't lost to a stray Escape" {
  tab = open_own_diary("2027-05-10")
  tab.click("Log a walk")
  tab.type("Minutes out", "45")
  tab.press("escape")
  tab.click("Keep writing")
  expect tab.value("Minutes out") == "45"
  tab.click("Cancel")
  tab.click("Discard")
  tab.click("Log a walk")
  expect tab.value("Minutes out") == ""
  tab.press("escape")
  expect tab.count(role(:dialog)) == 0
}

test "a regular is ticked with one press, and a doubtful one doesn't arrive" {
  tab = open_tab("/")
  tab.click("Log a walk")
  tab.type("Minutes out", "30")
  for bird in ["Swift", "Cuckoo", "Spotted Flycatcher", "Spotted Flycatcher"] {
    tab.click(css(".regulars button", text: bird))
  }

  tab.click("Not sure of Cuckoo")
  tab.click("Incomplete list")
  tab.click("Save walk")
  expect tab.is_visible("Walk put in the sample. First Swift of the spring!")
  expect tab.texts(css(".lane .standing")).filter(it => it != "Arrived")
    == ["Overdue", "Needs a look", "On its way"]

  tab.click("Start my own diary")
  expect lanes(tab).is_empty()
}

test "two tabs that log walks at the same time keep both" {
  first = open_own_diary("2027-05-10")
  second = open_tab("/")
  first.click("Log a walk")
  first.type("Minutes out", "20")
  log_walk(second, "2027-05-09", 30, "Complete")
  first.click("Complete list")
  first.click("Save walk")
  expect first.is_visible("2 walks, 50 min") and second.is_visible("2 walks, 50 min")
}

test "Enter logs the bird that she typed, and not one with a longer name" {
  set_time_limit(2m)
  tab = open_own_diary("2027-05-10")
  log_walk(tab, "2027-01-01", 30, "Complete", ["whitethroat", "kingfisher"])
  tab.click("Save as written")
  expect tab.texts(css(".lane.bird strong")) == ["Kingfisher", "Whitethroat"]
}

test "the browser asks before a reload loses a half-written walk" {
  tab = open_own_diary("2027-05-10")
  tab.click("Log a walk")
  tab.type("Minutes out", "45")
  tab.reload()
  expect tab.browser_messages() == ["Leave site?"]
}

test "leaving asks just when some part of a walk is unsaved" {
  set_time_limit(2m)
  (part, ending) = (each("Date", "Note", "bird", "kind", "nothing"), each("open", "saved"))
  tab = open_own_diary("2027-05-10")
  log_walk(tab, "2027-05-01", 45, "Complete", ["Swift"])
  tab.click("Walks")
  tab.click("Edit the walk of 1 May 2027")
  match part {
    "bird" => tab.click("Not sure of Swift")
    "kind" => tab.click("Incomplete list")
    "nothing" => {}
    else => tab.type(part, "2027-05-02")
  }

  if ending == "saved" { tab.click("Save walk") }
  tab.reload()
  expect tab.browser_messages().has("Leave site?") == (ending == "open" and part != "nothing")
}

test "the browser asks before a reload loses a name that's typed but not entered" {
  tab = open_own_diary("2027-05-10")
  tab.click("Log a walk")
  tab.type("Birds found", "Swift")
  tab.reload()
  expect tab.browser_messages() == ["Leave site?"]
}

// What she has done in the field of birds, in a walk that has a Swift.
type Typing =
  | nothing
  | spaces
  | a_name
  | cleared
  | repeat_entered
  | chip_opened
  | chip_changed
  | chip_put_back

test "however the form is left, she's asked just when the field of birds has unsaved writing" {
  set_time_limit(3m)
  (typing, is_reload) = (Typing.all[each(0..Typing.all.size)], each(true, false))
  tab = open_own_diary("2027-05-10")
  fill_diary(tab, [complete("2027-05-01", 45, ["Swift"])])
  tab.click("Walks")
  tab.click("Edit the walk of 1 May 2027")
  tab.focus("Birds found")
  if typing is :chip_opened | :chip_changed | :chip_put_back { tab.press("backspace") }
  match typing {
    :nothing | :chip_opened => {}
    :spaces => tab.type("Birds found", "  ")
    :a_name | :chip_changed => tab.type("Birds found", "Hob")
    :cleared => for typed in ["Hob", ""] { tab.type("Birds found", typed) }
    :repeat_entered => enter(tab, "Swift")
    :chip_put_back => {
      tab.type("Birds found", "Hob")
      while tab.value("Birds found") != "" { tab.press("escape") }
    }
  }

  is_unsaved = typing is :a_name | :chip_changed
  if is_reload {
    tab.reload()
    expect tab.browser_messages().has("Leave site?") == is_unsaved
  } else if typing != :chip_changed {
    // Escape first closes the list, and puts back a name that's being corrected.
    for _ in 0..3 {
      if tab.count(css("dialog")) == 1 { tab.press("escape") }
    }

    expect tab.count(css("dialog")) == if is_unsaved { 2 } else { 0 }
  }
}
