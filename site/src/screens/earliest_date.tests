// What the screens say of a bird whose learned dates would end before she has ever seen it.
import test_tabs { BrowserTab, css, wait }
import ../rules/helpers { complete, date, swift_notebook }
import ../steps { fill_diary, lanes, look_back, open_own_diary, percent_in }

with test_tabs

fn after_one_long_miss(today: Str) -> BrowserTab {
  tab = open_own_diary(today)
  searches = date("2027-04-20").through(date(today)).map(day => complete("{day}", 90))
  fill_diary(tab, swift_notebook(2017) + [complete("2017-05-01", 480)] + searches)
  tab
}

test "one long miss doesn't make a swift overdue before she has ever seen one" {
  set_time_limit(2m)
  tab = after_one_long_miss("2027-05-05")
  for (day, standing) in [
    ("04-28", "Due"), ("05-01", "Due"), ("05-02", "Needs a look"), ("05-04", "Needs a look"),
    ("05-05", "Overdue"),
  ] {
    look_back(tab, "2027-{day}")
    expect lanes(tab) == ["Swift: {standing} · usually 21 Feb – 1 May"]
  }

  expect tab.has_text(css(".lookout p"), "Usually here by 1 May. You've searched 7 h 30 min since")
}

test "the bar for its usual dates reaches its earliest date" {
  tab = after_one_long_miss("2027-05-05")
  tab.visit("/?show=bird&name=Swift")
  bar_end = ["x", "width"].sum(name => percent_in(tab, "[data-year='2027'] .window", name))
  first_of_may = percent_in(tab, "[data-year='2027'] [data-tip^='Missed: 1 May']", "cx")
  expect bar_end.is_near(first_of_may, 0.011)
}

test "nor does one well-walked spring before the notebook, in a common year or a leap year" {
  set_time_limit(2m)
  tab = open_own_diary("2027-05-01")
  walked = date("2016-04-01").through(date("2016-05-30")).map(day => {
    complete("{day}", 60, if day >= date("2016-05-04") { ["Swift"] } else { [] })
  })

  fill_diary(tab, swift_notebook(2017) + walked)
  expect lanes(tab) == ["Swift: Due · usually 4 Apr – 1 May"]
  tab.close()
  wait(24h * 366)
  later = test_tabs.open_tab("/")
  expect later.is_visible("Monday 1 May 2028")
  expect lanes(later) == ["Swift: Due · usually 1 Apr – 1 May"]
}

test "a usual date before all its first sightings is its earliest date" {
  tab = open_own_diary("2027-04-22")
  fill_diary(tab, swift_notebook(2017))
  tab.click("Birds")
  tab.type("Swift usually arrives", "About 10 Apr")
  tab.click("This spring")
  expect lanes(tab) == ["Swift: Due · usually 28 Mar – 22 Apr"]
}
