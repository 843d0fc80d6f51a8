// What the page takes for today when the computer's clock jumps, as it does after a sleep.
import test_tabs { BrowserTab, css, open_tab, role, wait }
import time { Date }
import ../rules/helpers { complete, date }
import ../steps { enter, fill_diary, import_rows, lanes, open_own_diary }
import ../wall_clock { WallClock }
import ../words

with test_tabs, WallClock = SetClock { date: date("2027-05-01") }

// Its date changes with no time passing for the page.
type SetClock { date: Date }

SetClock is WallClock {
  fn today(self) -> Date { @date }
}

fn SetClock.jump_to(edit self, day: Str) { @date = date(day) }

fn fill_in(tab: BrowserTab, bird: Str) {
  tab.type("Minutes out", "60")
  enter(tab, bird)
  tab.focus("Note")
  tab.click("Complete list")
}

test "left alone, the page moves on within a minute" {
  tab = open_own_diary("2027-05-01")
  fill_diary(tab, [complete("2027-04-01", 60, ["Swallow"])])
  WallClock.jump_to("2027-05-08")
  expect tab.is_visible("Saturday 1 May 2027")
  wait(1m)
  expect tab.is_visible("Saturday 8 May 2027")
}

test "a walk that's logged straight after waking is saved under the new day" {
  tab = open_own_diary("2027-05-01")
  WallClock.jump_to("2027-05-08")
  tab.click("Log a walk")
  expect tab.value("Date") == "2027-05-08"
  fill_in(tab, "Swift")
  tab.click("Save walk")
  expect tab.is_visible("Saturday 8 May 2027") and lanes(tab) == ["Swift: Arrived by 8 May"]
}

test "a form that was open keeps its date, and accepts the new day but not the next" {
  tab = open_own_diary("2027-05-01")
  tab.click("Log a walk")
  fill_in(tab, "Swift")
  WallClock.jump_to("2027-05-08")
  expect tab.value("Date") == "2027-05-01"
  tab.type("Date", "2027-05-09")
  tab.click("Save walk")
  expect tab.has_text(role(:alert), "That date hasn't come yet.")
  tab.type("Date", "2027-05-08")
  tab.click("Save walk")
  expect lanes(tab) == ["Swift: Arrived by 8 May"]
}

test "a file with a walk on the new day imports straight after waking" {
  tab = open_own_diary("2027-05-01")
  tab.click("Walks")
  WallClock.jump_to("2027-05-08")
  import_rows(tab, "2027-05-08,60,yes,Swift")
  expect tab.is_visible("Imported 1 walk.")
}

test "the sample keeps its own day" {
  tab = open_tab("/")
  WallClock.jump_to("2027-05-08")
  tab.click("Log a walk")
  expect tab.value("Date") == "2026-05-04" and tab.is_visible("Monday 4 May 2026")
}

// The first thing that she does after the jump.
type Step =
  | logs
  | edits
  | picks_a_date
  | saves
  | agrees_to_save
  | imports
  | agrees_to_import
  | exports

test "whichever way the clock jumps, the first step that needs today moves the page on to it" {
  set_time_limit(3m)
  (step, today) = (Step.all[each(0..Step.all.size)], each("2027-04-30", "2027-05-02", "2028-02-29"))
  tab = open_own_diary("2027-05-01")
  fill_diary(tab, [complete("2027-04-01", 60, ["Swallow"])])
  tab.click("Walks")
  if step is :picks_a_date | :saves | :agrees_to_save {
    tab.click("Log a walk")
    tab.type("Date", "2027-04-02")
    fill_in(tab, if step == :saves { "Swift" } else { "Hoopoe" })
  }

  if step == :agrees_to_save { tab.click("Save walk") }
  if step == :agrees_to_import { import_rows(tab, "2027-04-02,60,yes,Hoopoe") }
  WallClock.jump_to(today)
  match step {
    :logs => tab.click("Log a walk")
    :edits => tab.click("Edit the walk of 1 Apr 2027")
    :picks_a_date => tab.focus("Date")
    :saves => tab.click("Save walk")
    :agrees_to_save => tab.click("Save as written")
    :imports => import_rows(tab, "{today},60,yes,Swift")
    :agrees_to_import => tab.click("Import anyway")
    :exports => tab.click("Export CSV")
  }

  if step == :exports { expect tab.downloads()[0].name == "walks-{today}.csv" }
  if step is :logs | :edits | :picks_a_date {
    expect tab.attribute("Date", "max") == today
    expect tab.value("Date") == match step {
      :logs => today
      :edits => "2027-04-01"
      else => "2027-04-02"
    }
  } else {
    expect tab.count(css("tbody tr")) == if step == :exports { 1 } else { 2 }
    tab.click("This spring")
    expect tab.is_visible(words.long_date(date(today)))
  }
}
