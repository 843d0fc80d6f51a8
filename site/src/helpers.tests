// Steps that several page tests share.
import tasks
import test_tabs { BrowserTab, css, open_tab }
import time

// Opens an empty diary of her own, at noon on a date that's after 1 March 2027.
pub fn open_own_diary(today: Str) -> BrowserTab {
  noon = time.parse("{today}T12:00:00Z") else panic("that isn't a date")
  _ = tasks.sleep(noon - Clock.now())
  tab = open_tab("/")
  tab.click("Start my own diary")
  tab
}

// `kind` is "Complete" or "Incomplete".
pub fn log_walk(tab: BrowserTab, date: Str, minutes: Int, kind: Str, birds: [Str] = []) {
  tab.click("Log a walk")
  tab.type("Date", date)
  tab.type("Minutes out", "{minutes}")
  for bird in birds {
    tab.type("Birds found", bird)
    tab.press("enter")
  }

  tab.focus("Note")
  tab.click("{kind} list")
  tab.click("Save walk")
}

// What the timeline says under each bird's name.
pub fn lanes(tab: BrowserTab) -> List<Text> {
  names = tab.texts(css(".lane.bird strong"))
  details = tab.texts(css(".lane.bird small"))
  List.filled_by(names.size, at => "{names[at]}: {details[at]}")
}
