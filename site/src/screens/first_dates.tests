// What the screens say of a bird that's known only by first dates.
import test_tabs { css }
import ../rules/helpers { complete, date, swift_notebook }
import ../steps { fill_diary, lanes, look_back, open_own_diary }

with test_tabs

test "a swift from a notebook is due by its first dates, and overdue only after them" {
  set_time_limit(2m)
  tab = open_own_diary("2027-05-12")
  searches = date("2027-03-01").through(date("2027-05-12")).map(day => complete("{day}", 90))
  fill_diary(tab, swift_notebook(2017) + searches)
  for (day, standing) in [
    ("04-23", "On its way"), ("04-24", "Due"), ("04-28", "Due"), ("05-08", "Due"),
    ("05-09", "Needs a look"), ("05-11", "Needs a look"), ("05-12", "Overdue"),
  ] {
    look_back(tab, "2027-{day}")
    expect tab.texts(css(".lane .standing")) == [standing]
  }

  expect tab.has_text(
    css(".lookout p"),
    "Usually here by 8 May. You've searched 7 h 30 min since, and 7 h 15 min would find it",
  )
}

test "the page says where such dates come from, and gives no odds to go with them" {
  tab = open_own_diary("2027-03-05")
  searches = date("2027-03-01").through(date("2027-03-05")).map(day => complete("{day}", 90))
  fill_diary(tab, swift_notebook(2017) + searches)
  expect lanes(tab) == ["Swift: On its way · usually 24 Apr – 8 May, from first dates"]
  expect tab.texts(css(".lookout p")) == [
    "Usually comes 24 Apr – 8 May, so it's due in 50 days. Its usual dates come from first dates alone.",
  ]

  for screen in ["spring", "bird"] {
    tab.visit("/?show={screen}&name=Swift")
    expect tab.texts(css(".chances dt")) == ["If here, found in an hour"]
    expect tab.count(css(".lane[data-standing] .window")) == 1
    expect tab.count(css(".lane[data-standing] .hill")) == 0
  }
}

test "a notebook's springs read as first sightings, and are drawn with no start" {
  tab = open_own_diary("2027-03-05")
  fill_diary(tab, swift_notebook(2017))
  tab.visit("/?show=bird&name=Swift")
  expect tab.texts(css("[data-year='2017'] strong")) == ["by 3 May"]
  expect tab.texts(css("[data-year='2022'] strong")) == ["by 8 May"]
  expect tab.attribute(css("g[data-tip^='2020']"), "data-tip")
    == "2020: came by 4 May, first seen 4 May"

  // The one bar is this spring's usual dates.
  expect tab.count(css("svg .window")) == 1 and tab.count(css(".hill")) == 0
  expect tab.count(css(".track .no-start")) == 10 and tab.count(css(".chart .no-start")) == 10
  expect tab.count(css(".key.no-start")) == 2
  expect tab.attribute(css("[data-year='2017'] .no-start"), "x2")
    == tab.attribute(css("[data-year='2017'] .first-seen"), "cx")
}

test "one miss gives its own spring a window, and leaves the rest as they were" {
  tab = open_own_diary("2027-04-20")
  fill_diary(tab, swift_notebook(2017) + [complete("2026-04-25", 60)])
  expect lanes(tab) == ["Swift: On its way · usually 24 Apr – 8 May, from first dates"]
  tab.type("Spring", "2025")
  expect lanes(tab) == ["Swift: Arrived by 7 May"]
  tab.visit("/?show=bird&name=Swift")
  expect tab.texts(css("[data-year='2026'] strong")) == ["21 Feb – 26 Apr"]
  expect tab.texts(css("[data-year='2025'] strong")) == ["by 7 May"]
}

test "a bird on a new diary's only walk arrived by that day" {
  tab = open_own_diary("2027-05-10")
  fill_diary(tab, [complete("2027-05-10", 60, ["Swift"])])
  expect lanes(tab) == ["Swift: Arrived by 10 May"]
  expect tab.count(css(".track .no-start")) == 1 and tab.is_visible("Came by then, start unknown")
}
