// What the screens say of a bird that's known only by first dates.
import test_tabs { BrowserTab, css }
import ../rules/helpers { complete, date, swift_notebook }
import ../steps { fill_diary, lanes, open_own_diary }

with test_tabs

fn look_back(tab: BrowserTab, day: Str) { tab.type("Look back", "{date(day).day_of_year() - 1}") }

test "a swift from a notebook is due by its first dates, and overdue only after them" {
  set_time_limit(2m)
  tab = open_own_diary("2027-05-12")
  searches = date("2027-03-01").through(date("2027-05-12")).map(day => complete("{day}", 90))
  fill_diary(tab, swift_notebook(2017) + searches)
  for (day, standing) in [
    ("04-23", "On its way"), ("04-24", "Due"), ("04-28", "Due"), ("05-08", "Due"),
    ("05-09", "Needs a look"), ("05-11", "Needs a look"), ("05-12", "Overdue"),
  ] {
    look_back(tab, "2027-{day}")
    expect tab.texts(css(".lane .standing")) == [standing]
  }

  expect tab.has_text(
    css(".lookout p"),
    "Usually here by 8 May. You've searched 7 h 30 min since, and 7 h 15 min would find it",
  )
}

test "the page says where such dates come from, and gives no odds to go with them" {
  tab = open_own_diary("2027-03-05")
  searches = date("2027-03-01").through(date("2027-03-05")).map(day => complete("{day}", 90))
  fill_diary(tab, swift_notebook(2017) + searches)
  expect lanes(tab) == ["Swift: On its way · usually 24 Apr – 8 May, from first dates"]
  expect tab.texts(css(".lookout p")) == [
    "Usually comes 24 Apr – 8 May, so it's due in 50 days. Its usual dates come from first dates alone.",
  ]

  for screen in ["spring", "bird"] {
    tab.visit("/?show={screen}&name=Swift")
    expect tab.texts(css(".chances dt")) == ["If here, found in an hour"]
    expect tab.count(css(".lane[data-standing] .window")) == 1
    expect tab.count(css(".lane[data-standing] .hill")) == 0
  }
}
