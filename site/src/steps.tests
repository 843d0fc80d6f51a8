// Steps that several page tests share.
import json
import tasks
import test_tabs { BrowserTab, css, open_tab }
import time
import ./rules/helpers { complete, date }
import ./rules/walk { Walk }

pub const heading = "date,minutes,complete,birds,note\n"

// Opens a diary of her own with these walks, at noon on a date that's after 1 March 2027.
pub fn open_own_diary(today: Str, walks: [Walk] = []) -> BrowserTab {
  noon = time.parse("{today}T12:00:00Z") else panic("that isn't a date")
  _ = tasks.sleep(noon - Clock.now())
  tab = open_tab("/")
  tab.click("Start my own diary")
  if not walks.is_empty() { fill_diary(tab, walks) }
  tab
}

pub fn enter(tab: BrowserTab, typed: Str) {
  tab.type("Birds found", typed)
  tab.press("enter")
}

// `kind` is "Complete" or "Incomplete".
pub fn log_walk(tab: BrowserTab, day: Str, minutes: Int, kind: Str, birds: [Str] = []) {
  tab.click("Log a walk")
  tab.type("Date", day)
  tab.type("Minutes out", "{minutes}")
  for bird in birds { enter(tab, bird) }
  tab.focus("Note")
  tab.click("{kind} list")
  tab.click("Save walk")
}

// The birds in the walk form.
pub fn listed(tab: BrowserTab) -> List<Text> {
  tab.texts(css(".chip")).map(chip => chip.replace(" ? ×", ""))
}

// Each walk's birds and note, as they're shown under Walks.
pub fn lists(tab: BrowserTab) -> List<Text> { tab.texts(css("tbody td:nth-child(4)")) }

// What the timeline says under each bird's name.
pub fn lanes(tab: BrowserTab) -> List<Text> {
  names = tab.texts(css(".lane.bird strong"))
  details = tab.texts(css(".lane.bird small"))
  List.filled_by(names.size, at => "{names[at]}: {details[at]}")
}

// Slides to a day of the northern spring that's shown.
pub fn look_back(tab: BrowserTab, day: Str) {
  tab.type("Look back", "{date(day).day_of_year() - 1}")
}

pub fn percent_in(tab: BrowserTab, part: Text, name: Str) -> F64 {
  (tab.attribute(css(part), name) else "").replace("%", "").to_float() else panic("it isn't drawn")
}

// Saves walks straight into her own diary, as if she had logged them long ago.
pub fn fill_diary(tab: BrowserTab, walks: [Walk]) {
  for at, walk in walks { tab.store_file("walks/{at}", json.encode(walk).bytes) }
  tab.reload()
}

// In each of three springs she is out for an hour a day, and sees a swift on every walk from 1 May.
pub fn three_swift_springs() -> List<Walk> {
  [2024, 2025, 2026].flat_map(year => {
    date("{year}-04-20").through(date("{year}-05-10")).map(day => {
      complete("{day}", 60, if day.month == 5 { ["Swift"] } else { [] })
    })
  })
}

// Makes a choice under Birds, such as "Follow Swift", and goes back to this spring.
pub fn choose(tab: BrowserTab, field: Str, option: Str) {
  tab.click("Birds")
  tab.type(field, option)
  tab.click("This spring")
}

// Enters a bird to wait for, under Birds.
pub fn add_bird(tab: BrowserTab, typed: Str) {
  tab.click("Birds")
  tab.type("A bird to wait for", typed)
  tab.press("enter")
}

// Types a bird's right name, under Birds, but doesn't confirm it.
pub fn begin_renaming(tab: BrowserTab, bird: Str, typed: Str) {
  tab.click("Birds")
  tab.click("Rename {bird}")
  tab.type("Right name", typed)
}

// Gives a file to Import CSV, which has to be showing.
pub fn import_file(tab: BrowserTab, text: Str) {
  tab.add_file("walks.csv", "text/csv", text.bytes)
  tab.type(css("input[type=file]"), "walks.csv")
}

// The same, for a file with no column for notes.
pub fn import_rows(tab: BrowserTab, rows: Str) {
  import_file(tab, "date,minutes,complete,birds\n{rows}\n")
}

// Exports the walks, and goes back to this spring.
pub fn exported(tab: BrowserTab) -> Text {
  tab.click("Walks")
  tab.click("Export CSV")
  tab.click("This spring")
  tab.downloads().last()?.text() else panic("nothing was exported")
}
