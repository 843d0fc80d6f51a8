// What the screens say of a bird that passes through.
import test_tabs { BrowserTab, css }
import ../rules/helpers { complete, date, passing_wheatear }
import ../steps { add_bird, choose, fill_diary, lanes, log_walk, look_back, open_own_diary }

with test_tabs

test "a wheatear that passes through is easier to find, and so has a shorter window" {
  tab = open_own_diary("2027-05-10")
  fill_diary(tab, passing_wheatear())
  expect lanes(tab) == ["Wheatear: Arrived 14 Feb – 25 Mar"]
  tab.click(css(".lane a"))
  expect tab.texts(css(".finding strong"))[0] == "12%"
  expect tab.has_text(css(".finding"), "4 of 42 complete lists in the six weeks after")

  tab.type("Follow Wheatear", "Passes through")
  expect tab.texts(css(".finding strong"))[0] == "53%"
  expect tab.is_visible("It was on 4 of 7 complete lists in the seven days after a first sighting.")
  tab.click("This spring")
  expect lanes(tab) == ["Wheatear: Arrived 21–25 Mar"]
}

// She has looked for a whinchat in vain for 90 minutes a day since its usual dates ended.
fn awaiting_whinchats(today: Str) -> BrowserTab {
  tab = open_own_diary(
    today,
    date("2027-05-16").through(date(today)).map(day => complete("{day}", 90)),
  )
  add_bird(tab, "Whinchat")
  choose(tab, "Whinchat usually arrives", "About 5 May")
  tab
}

test "a whinchat that would be overdue is due for seven days, and then probably past" {
  set_time_limit(2m)
  tab = awaiting_whinchats("2027-05-30")
  for (day, standing) in [("05-19", "Needs a look"), ("05-20", "Overdue")] {
    look_back(tab, "2027-{day}")
    expect lanes(tab) == ["Whinchat: {standing} · usually 24 Apr – 16 May"]
    expect tab.is_visible("Here already, unseen")
  }

  choose(tab, "Follow Whinchat", "Passes through")
  for day in ["05-20", "05-23"] {
    look_back(tab, "2027-{day}")
    expect lanes(tab) == ["Whinchat: Due · usually 24 Apr – 16 May"]
    expect tab.texts(css("h1")) == ["Whinchat is due."]
    expect tab.texts(css(".lookout dt")) == ["If here, found in an hour"]
  }

  look_back(tab, "2027-05-24")
  expect lanes(tab) == ["Whinchat: Probably past · usually 24 Apr – 16 May"]
  expect tab.count(css(".lookout article")) == 0
  expect tab.texts(css("h1")) == ["No arrivals logged this spring."]

  tab.click("Today")
  log_walk(tab, "2027-05-30", 30, "Incomplete", ["Whinchat"])
  expect tab.texts(css(".lane .standing")) == ["Arrived"]
}

test "its own page says why it's probably past" {
  tab = awaiting_whinchats("2027-05-24")
  tab.click(css(".lane a"))
  tab.type("Follow Whinchat", "Passes through")
  expect tab.texts(css(".introduction p"))
    == ["Probably past · Usually comes 24 Apr – 16 May, so it may have come and gone."]
  expect tab.texts(css(".introduction dt")) == ["If here, found in an hour"]
}
