import test_tabs { css, open_tab }
import ./steps { fill_diary, import_file, lanes, log_walk, open_own_diary, three_swift_springs }

with test_tabs

test "a first visit shows the sample, with a bird in every stage" {
  tab = open_tab("/")
  expect tab.is_visible("Monday 4 May 2026")
  expect tab.texts(css(".lane .standing")).filter(it => it != "Arrived")
    == ["Overdue", "Needs a look", "Due", "On its way"]
}

test "the sample has dates for all twelve of its birds" {
  expect lanes(open_tab("/")) == [
    "Chiffchaff: Arrived 7–10 Mar",
    "Sand Martin: Arrived 22–24 Mar",
    "Wheatear: Arrived 30 Mar – 20 Apr",
    "Blackcap: Arrived 23–24 Mar",
    "Willow Warbler: Arrived 13–17 Apr",
    "Swallow: Arrived 7–11 Apr",
    "Cuckoo: Overdue · usually 10–22 Apr",
    "Grasshopper Warbler: Needs a look · usually 10–26 Apr",
    "Sedge Warbler: Arrived 16–20 Apr",
    "Whitethroat: Arrived 26–29 Apr",
    "Swift: Due · usually 24 Apr – 12 May",
    "Spotted Flycatcher: On its way · usually 13–25 May",
  ]
}

test "the example in README.md runs as shown, in any later year" {
  tab = open_own_diary(each("2027-03-02", "2032-08-01"))
  tab.click("Walks")
  import_file(tab, """
    date,minutes,complete,birds,note
    2026-04-05,120,yes,,
    2026-04-12,120,yes,,
    2026-04-15,20,no,,On the way to work
    2026-04-25,60,yes,Swallow,First sunny weekend
    2026-04-26,30,yes,Swallow,
    2026-04-28,30,yes,Swallow,
    2026-05-02,30,yes,Swallow,
    2026-05-03,30,yes,Swallow,
    """)

  for link in ["Birds", "Swallow"] { tab.click(link) }
  row = css("[data-year='2026'] .label")
  expect tab.texts(row) == ["2026 14–24 Apr first seen 25 Apr"]
  expect tab.texts(css(".finding strong"))[0] == "92%"
  log_walk(tab, "2026-04-22", 120, "Complete")
  expect tab.texts(row) == ["2026 23–25 Apr first seen 25 Apr"]
}

test "moving between screens keeps what was changed in the sample, and a reload forgets it" {
  tab = open_tab("/?show=walks")
  all_walks = tab.texts(css("hgroup p"))
  tab.click("Delete the walk of 3 May 2026")
  tab.click("This spring")
  tab.back()
  expect tab.texts(css("h1")) == ["Walks"] and tab.texts(css("hgroup p")) != all_walks
  tab.reload()
  expect tab.texts(css("hgroup p")) == all_walks
}

test "the method is a link away from any screen" {
  tab = open_tab("/?show=years")
  tab.click("How it works")
  expect tab.texts(css("h1")) == ["A first sighting isn't an arrival"]
  for limit in [
    "Seven days is a plain rule",
    "can't tell a winterer from an early migrant",
    "2027 counts as 2005",
    "nobody can know what happened in between",
  ] {
    expect tab.has_text(css(".method"), limit)
  }
}

test "every screen fits a phone" {
  set_time_limit(2m)
  tab = open_tab("/")
  tab.resize(360, 740)
  for shown in Screen.all {
    tab.visit("/?show={shown.name}&name=Grasshopper%20Warbler")
    expect not tab.overflows_horizontally(css("html"))
  }
}

test "a damaged walk is owned up to, and the rest still show" {
  tab = open_own_diary("2027-05-01")
  tab.store_file("walks/damaged", `{"date":"2027-04-01","minutes":0,"is_complete":true}`)
  fill_diary(tab, three_swift_springs())
  expect tab.is_visible("1 saved walk couldn't be read, and the estimates do without.")
  expect tab.texts(css("h1")) == ["Swift is due."]
}

test "a walk that can't be saved says so, and can still be exported" {
  tab = open_own_diary("2027-05-01")
  tab.set_storage_full(true)
  log_walk(tab, "2027-04-30", 45, "Complete")
  expect tab.has_text(css("main .alert"), "couldn't be saved")
  tab.click("Walks")
  tab.click("Export CSV")
  expect tab.downloads()[0].text().contains("2027-04-30,45,yes")
}

test "pressing things at random breaks nothing" {
  set_time_limit(3m)
  tab = open_own_diary("2027-05-01")
  fill_diary(tab, three_swift_springs())
  tab.visit("/?show={each("spring", "walks", "birds")}")
  tab.run_random_steps(25)
}
