// What the page takes for today when the computer's clock jumps, as it does after a sleep.
import test_tabs { BrowserTab, css, open_tab, role, wait }
import time { Date }
import ../rules/helpers { complete, date }
import ../steps { enter, fill_diary, lanes, open_own_diary }
import ../wall_clock { WallClock }

with test_tabs, WallClock = SetClock { date: date("2027-05-01") }

// Its date changes with no time passing for the page.
type SetClock { date: Date }

SetClock is WallClock {
  fn today(self) -> Date { @date }
}

fn SetClock.jump_to(edit self, day: Str) { @date = date(day) }

fn fill_in(tab: BrowserTab, bird: Str) {
  tab.type("Minutes out", "60")
  enter(tab, bird)
  tab.focus("Note")
  tab.click("Complete list")
}

fn import_walk(tab: BrowserTab, day: Str, bird: Str) {
  tab.add_file("walks.csv", "text/csv", "date,minutes,complete,birds\n{day},60,yes,{bird}\n".bytes)
  tab.type(css("input[type=file]"), "walks.csv")
}

test "left alone, the page moves on within a minute" {
  tab = open_own_diary("2027-05-01")
  fill_diary(tab, [complete("2027-04-01", 60, ["Swallow"])])
  WallClock.jump_to("2027-05-08")
  expect tab.is_visible("Saturday 1 May 2027")
  wait(1m)
  expect tab.is_visible("Saturday 8 May 2027")
}

test "a walk that's logged straight after waking is saved under the new day" {
  tab = open_own_diary("2027-05-01")
  WallClock.jump_to("2027-05-08")
  tab.click("Log a walk")
  expect tab.value("Date") == "2027-05-08"
  fill_in(tab, "Swift")
  tab.click("Save walk")
  expect tab.is_visible("Saturday 8 May 2027") and lanes(tab) == ["Swift: Arrived by 8 May"]
}

test "a form that was open keeps its date, and accepts the new day but not the next" {
  tab = open_own_diary("2027-05-01")
  tab.click("Log a walk")
  fill_in(tab, "Swift")
  WallClock.jump_to("2027-05-08")
  expect tab.value("Date") == "2027-05-01"
  tab.type("Date", "2027-05-09")
  tab.click("Save walk")
  expect tab.has_text(role(:alert), "That date hasn't come yet.")
  tab.type("Date", "2027-05-08")
  tab.click("Save walk")
  expect lanes(tab) == ["Swift: Arrived by 8 May"]
}

test "a file with a walk on the new day imports straight after waking" {
  tab = open_own_diary("2027-05-01")
  tab.click("Walks")
  WallClock.jump_to("2027-05-08")
  import_walk(tab, "2027-05-08", "Swift")
  expect tab.is_visible("Imported 1 walk.")
}

test "the sample keeps its own day" {
  tab = open_tab("/")
  WallClock.jump_to("2027-05-08")
  tab.click("Log a walk")
  expect tab.value("Date") == "2026-05-04" and tab.is_visible("Monday 4 May 2026")
}
