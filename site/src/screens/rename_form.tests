import test_tabs { BrowserTab, css, open_tab }
import ../rules/helpers { complete, date, incomplete }
import ../rules/walk { Walk }
import ../steps {
  add_bird, begin_renaming, choose, enter, exported, lanes, lists, log_walk, open_own_diary,
}

with test_tabs

const today = "2027-05-25"

// Leaving the field first closes its list, which spares the test a real browser.
fn answer(tab: BrowserTab, button: Str) {
  tab.focus(button)
  tab.click(button)
}

fn rename_to(tab: BrowserTab, bird: Str, typed: Str) {
  begin_renaming(tab, bird, typed)
  answer(tab, "Confirm")
  tab.click("This spring")
}

fn said(tab: BrowserTab) -> Text { tab.texts(css("dialog .effect"))[0] }

// Each row under Birds, with its choices.
fn rows(tab: BrowserTab) -> List<Text> {
  tab.click("Birds")
  shown = tab.texts(css(".named")).map(bird => {
    fields = ["Follow {bird}", "{bird} start date", "{bird} usually arrives"]
    "{bird}: {fields.filter(it => tab.is_visible(it)).map(it => tab.value(it)).join(",")}"
  })

  tab.click("This spring")
  shown
}

fn everything(tab: BrowserTab) -> List<Text> { rows(tab) + lanes(tab) + [exported(tab)] }

fn daily_swifts() -> List<Walk> {
  date("2027-04-20").through(date("2027-05-25")).map(day => {
    complete("{day}", 60, if day >= date("2027-05-03") { ["Swifts"] } else { [] })
  })
}

fn swifts_by_mistake() -> BrowserTab {
  tab = open_own_diary(today, daily_swifts())
  add_bird(tab, "Swift")
  choose(tab, "Swift usually arrives", "About 5 May")
  tab
}

test "Swifts becomes one with Swift, which keeps its usual date, and is gone for good" {
  set_time_limit(2m)
  tab = swifts_by_mistake()
  file = exported(tab)
  expect lanes(tab) == ["Swifts: Arrived 3 May", "Swift: Overdue · usually 24 Apr – 16 May"]
  begin_renaming(tab, "Swifts", "swift")
  expect said(tab)
    == "Swift is already in your diary, so the two will become one bird, with the choices and usual date of Swift."
  answer(tab, "Confirm")
  expect tab.is_visible("Renamed Swifts to Swift. 23 walks changed.")
  for _ in 0..2 {
    expect rows(tab) == ["Swift: summer_visitor,,2001-05-05"]
    expect lanes(tab) == ["Swift: Arrived 3 May"]
    expect exported(tab) == file.replace("Swifts", "Swift")
    tab.click("Log a walk")
    tab.type("Birds found", "swift")
    expect tab.texts(css("[role=option]")) == ["Swift", "Chimney Swift"]
    expect tab.texts(css(".regulars button")) == ["Swift"]
    tab.reload()
  }
}

test "Undo, Cancel and Escape each leave both birds as they were" {
  set_time_limit(2m)
  tab = swifts_by_mistake()
  before = everything(tab)
  begin_renaming(tab, "Swifts", "swift")
  match each("Undo", "Cancel", "Escape") {
    "Undo" => for button in ["Confirm", "Undo"] { answer(tab, button) }
    "Cancel" => answer(tab, "Cancel")

    // The first closes the list of names.
    else => for _ in 0..2 { tab.press("escape") }
  }

  expect everything(tab) == before
  tab.reload()
  expect everything(tab) == before
}

test "doubt goes with the name, and a walk that had both lists the bird once" {
  tab = open_own_diary(today, [
    Walk { ..incomplete("2027-04-20", 60), unsure: ["Cukoo"] },
    Walk { ..incomplete("2027-04-25", 45, ["Cukoo", "Cuckoo"]), note: "Cukoo by the weir" },
  ])

  rename_to(tab, "Cukoo", "Cuckoo")
  expect tab.is_visible("Renamed Cukoo to Cuckoo. 2 walks changed.")
  expect lanes(tab) == ["Cuckoo: Arrived by 25 Apr"]
  expect exported(tab).lines()[1..]
    == ["2027-04-20,60,no,Cuckoo?,", "2027-04-25,45,no,Cuckoo,Cukoo by the weir"]
}

fn passing_chiff() -> BrowserTab {
  walks = ["2027-02-10", "2027-03-20"].map(day => incomplete(day, 60, ["Chiff"]))
  tab = open_own_diary(today, walks)
  choose(tab, "Follow Chiff", "Passes through")
  choose(tab, "Chiff start date", "1 Mar")
  tab
}

test "a bird keeps its own choices under a name that the diary lacked" {
  tab = passing_chiff()
  begin_renaming(tab, "Chiff", "chiffchaff")
  expect said(tab) == "Chiff will become Chiffchaff, and keep its choices."
  tab.press("enter")
  expect rows(tab) == ["Chiffchaff: passes_through,2001-03-01,"]
  expect lanes(tab) == ["Chiffchaff: Arrived by 20 Mar"]
  tab.click(css(".lane a"))
  expect tab.texts(css(".label .winter")) == ["winter sighting 10 Feb"]
  tab.click("Undo")
  expect rows(tab) == ["Chiff: passes_through,2001-03-01,"]
}

test "it takes the choices of a bird that's already under Birds, though on no walk" {
  tab = passing_chiff()
  add_bird(tab, "Chiffchaff")
  choose(tab, "Chiffchaff start date", "1 Feb")
  rename_to(tab, "Chiff", "chiffchaff")
  expect rows(tab) == ["Chiffchaff: summer_visitor,2001-02-01,"]
  expect lanes(tab) == ["Chiffchaff: Arrived by 10 Feb"]
}

test "the capitals of a bird that isn't followed can be corrected, out of spring too" {
  tab = open_own_diary(today, [complete("2026-10-04", 60, ["Grey heron"])])
  choose(tab, "Follow Grey heron", "Not followed")
  begin_renaming(tab, "Grey heron", "Grey Heron")
  expect said(tab)
    == "Grey heron will become Grey Heron, and keep its choices. That name is new to your diary and the field guide."
  answer(tab, "Confirm")
  expect tab.is_visible("Renamed Grey heron to Grey Heron. 1 walk changed.")
  expect rows(tab) == ["Grey Heron: not_followed"]
  log_walk(tab, "2027-05-25", 30, "Complete", ["grey heron"])
  expect exported(tab).lines()[1..]
    == ["2026-10-04,60,yes,Grey Heron,", "2027-05-25,30,yes,Grey Heron,"]
}

test "the same name changes nothing, and a bad one is refused with the reason" {
  tab = open_own_diary(today, [complete("2027-05-03", 60, ["Swift"])])
  before = everything(tab)
  begin_renaming(tab, "Swift", "")
  expect said(tab) == "Type its right name, or pick a known one."
  for (typed, reason) in [
    (" ", "be blank"),
    ("Swallow?", "have a question mark"),
    ("Swallow; Cuckoo", "have a semicolon"),
  ] {
    tab.type("Right name", typed)
    answer(tab, "Confirm")
    expect tab.has_text(css("dialog [role=alert]"), "A name can't {reason}")
  }

  tab.type("Right name", "swift.")
  expect said(tab) == "That comes out as Swift again, so nothing will change."
  answer(tab, "Confirm")
  expect not tab.is_visible("Undo") and everything(tab) == before
}

test "her other birds and the field guide's are offered, and picking one doesn't yet confirm" {
  tab = open_own_diary(today, [complete("2027-05-03", 60, ["Alpine Swift"])])
  add_bird(tab, "Swifts")
  begin_renaming(tab, "Swifts", "swi")
  expect tab.texts(css("dialog [role=option]")) == ["Alpine Swift", "Swift", "Chimney Swift"]
  for key in ["down", "enter"] { tab.press(key) }
  expect tab.value("Right name") == "Alpine Swift" and said(tab).contains("become one bird")
  answer(tab, "Confirm")
  expect tab.is_visible("Renamed Swifts to Alpine Swift. 0 walks changed.")
  expect rows(tab) == ["Alpine Swift: summer_visitor,,"]
}

test "the list of names hides neither what will happen nor the buttons" {
  set_time_limit(2m)
  tab = open_own_diary(today, [
    complete("2027-05-03", 60, ["Grasshopper Warbler", "Warbler", "Gropper"]),
  ])
  for (width, height) in [(1280, 800), (360, 640)] {
    tab.resize(width, height)
    begin_renaming(tab, "Gropper", "warbler")
    (message, list) = (tab.bounding_box(css(".effect")), tab.bounding_box(css(".right-names > *")))
    expect message.y + message.height <= list.y
    expect list.y + list.height <= tab.bounding_box("Confirm").y
    expect not tab.overflows_horizontally(css("dialog"))
    tab.click("Cancel")
  }
}

test "the browser asks before a reload just when a right name is typed but not confirmed" {
  is_confirmed = each(false, true)
  tab = open_own_diary(today, [complete("2027-05-03", 60, ["Swifts"])])
  begin_renaming(tab, "Swifts", "Swift")
  if is_confirmed { answer(tab, "Confirm") }
  tab.reload()
  expect tab.browser_messages().has("Leave site?") == not is_confirmed
}

test "Undo goes to her own diary while the sample is open, and keeps a day's walks in order" {
  set_time_limit(2m)
  tab = open_own_diary(today, [
    complete("2027-05-03", 5, ["Swifts"]),
    complete("2027-05-03", 9, ["Wren"]),
  ])
  before = everything(tab)
  rename_to(tab, "Swifts", "Swift")
  for button in ["See the sample diary", "Undo"] { tab.click(button) }
  expect tab.texts(css("h1")) == ["Cuckoo is overdue. Swift is due."]
  tab.click("Back to my diary")
  expect everything(tab) == before
}

test "the dialog keeps up with another tab, and Undo keeps what that has done since" {
  set_time_limit(2m)
  tab = open_own_diary(today, [complete("2027-05-03", 60, ["Swifts"])])
  other = open_tab("/")
  begin_renaming(tab, "Swifts", "Swift")
  expect said(tab) == "Swifts will become Swift, and keep its choices."
  log_walk(other, "2027-05-04", 30, "Complete", ["Swift"])
  expect said(tab).contains("become one bird")
  begin_renaming(other, "Swifts", "Hobby")
  answer(tab, "Confirm")
  answer(other, "Confirm")
  expect said(other) == "Swifts is no longer in your diary."
  for button in ["Cancel", css("nav a", text: "Walks"), "Edit the walk of 3 May 2027"] {
    other.click(button)
  }

  enter(other, "Swallow")
  other.type("Minutes out", "90")
  other.click("Save walk")
  tab.click("Undo")
  expect exported(other).lines()[1..]
    == [`"2027-05-03","90","yes","Swallow; Swifts",""`, "2027-05-04,30,yes,Swift,"]
}

fn springs_of(tab: BrowserTab, bird: Str) -> List<Text> {
  tab.click(css(".lane a", text: bird))
  tab.texts(css(".lane.year .label"))
}

test "a sample bird keeps its true arrivals under a new name, and her own diary is untouched" {
  set_time_limit(2m)
  tab = open_own_diary(today, [complete("2027-05-03", 60, ["Swallow"])])
  tab.click("See the sample diary")
  before = springs_of(tab, "Swallow")
  expect before.all(it => it.contains("really came"))
  rename_to(tab, "Swallow", "barn swallow")
  expect springs_of(tab, "Barn Swallow") == before
  for button in ["Undo", "This spring"] { tab.click(button) }
  expect springs_of(tab, "Swallow") == before
  rename_to(tab, "Swallow", "Swift")
  tab.click("Back to my diary")
  expect rows(tab) == ["Swallow: summer_visitor,,"]
}

// Presses the Undo for a renaming, if it's still offered.
fn undo_if_offered(tab: BrowserTab, renaming: Str) {
  at = tab.texts(css(".toast")).find_where(it => it.starts_with("Renamed {renaming}.")) else return
  tab.click(css(".toast:nth-child({at + 1}) button", text: "Undo"))
}

test "the earlier of two renamings can't be undone, though the later was in another tab" {
  set_time_limit(2m)
  tab = open_own_diary(today, [
    complete("2027-05-01", 60, ["Swallow", "Swifts"]),
    complete("2027-05-08", 60, ["Swift"]),
  ])

  is_same_tab = each(true, false)
  second = if is_same_tab { tab } else { open_tab("/") }
  rename_to(tab, "Swallow", "Swift")
  rename_to(second, "Swifts", "Swift")
  tab.click("Walks")
  expect lists(tab) == ["Swift", "Swift"]
  undo_if_offered(tab, "Swallow to Swift")
  expect lists(tab) == ["Swift", "Swift"]
  expect tab.is_visible("Nothing was undone, because another tab has renamed a bird since.")
    == not is_same_tab
  second.click("Undo")
  expect lists(tab) == ["Swift", "Swift, Swifts"]
}

test "whichever Undos follow a corrected renaming, there's one bird with its walks and date" {
  set_time_limit(2m)
  (first, second) = ("Swifts to Swfit", "Swfit to Swift")
  presses = each([first, first], [first, second], [second, first])
  tab = open_own_diary(today, daily_swifts())
  choose(tab, "Swifts usually arrives", "About 5 May")
  rename_to(tab, "Swifts", "Swfit")
  rename_to(tab, "Swfit", "Swift")
  for renaming in presses { undo_if_offered(tab, renaming) }
  name = if presses.has(second) { "Swfit" } else { "Swift" }
  expect rows(tab) == ["{name}: summer_visitor,,2001-05-05"]
  expect lanes(tab) == ["{name}: Arrived 3 May"]
  expect exported(tab).lines().count(line => line.contains(name)) == 23
}

test "another tab's renaming stops an Undo, though it was undone or this tab hasn't heard of it" {
  set_time_limit(2m)
  tab = open_own_diary(today, [complete("2027-05-01", 60, ["Swallow", "Swifts"])])
  rename_to(tab, "Swallow", "Swift")
  if each(true, false) {
    other = open_tab("/")
    rename_to(other, "Swifts", "Hobby")
    other.click("Undo")
  } else {
    tab.store(:local, "settings", `{"renamings":2}`, is_heard: false)
  }

  for button in ["Undo", "Walks"] { tab.click(button) }
  expect tab.has_text(css(".toast"), "Nothing was undone") and lists(tab) == ["Swift, Swifts"]
}

test "the latest renaming can be undone though storage is full" {
  tab = open_own_diary(today, [complete("2027-05-01", 60, ["Swallow", "Swifts"])])
  tab.set_storage_full(true)
  rename_to(tab, "Swallow", "Swift")
  rename_to(tab, "Swifts", "Swift")
  for button in ["Undo", "Walks"] { tab.click(button) }
  expect lists(tab) == ["Swift, Swifts"]
}
