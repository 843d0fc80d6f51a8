import test_tabs { BrowserTab, css, open_tab, wait }
import ../steps { fill_diary, lanes, log_walk, open_own_diary, three_swift_springs }
import ../rules/helpers { complete, incomplete }
import ../rules/walk { Walk }

with test_tabs

// The figures for these swifts were worked out separately, by brute force over the same model.
fn awaiting_swifts(today: Str) -> BrowserTab { open_own_diary(today, three_swift_springs()) }

test "an empty diary says how to begin" {
  tab = open_own_diary("2027-05-10")
  expect tab.texts(css("h1")) == ["When did they really arrive?"]
  tab.click("See the sample")
  expect tab.texts(css("h1")) == ["Cuckoo is overdue. Swift is due."]
  expect tab.texts(css(".lookout h2"))
    == ["Cuckoo", "Swift", "Grasshopper Warbler", "Spotted Flycatcher"]
}

test "a bird becomes due overnight, in a page that's left open" {
  tab = awaiting_swifts("2027-04-25")
  expect tab.texts(css(".lookout p")) == ["Usually comes 26 Apr – 6 May, so it's due in 1 day."]
  wait(13h)
  expect tab.texts(css("h1")) == ["Swift is due."]
}

test "only enough time on complete lists makes a late bird overdue" {
  set_time_limit(2m)
  tab = awaiting_swifts("2027-05-25")
  expect tab.texts(css("h1")) == ["Swift is worth a look."]
  expect tab.has_text(css(".lookout p"), "Another 35 min of complete lists would tell.")
  untouched = tab.texts(css(".lookout"))

  log_walk(tab, "2027-05-20", 600, "Incomplete")
  log_walk(tab, "2027-05-21", 600, "Complete", ["Swift?"])
  expect tab.texts(css(".lookout")) == untouched

  log_walk(tab, "2027-05-22", 20, "Complete")
  expect tab.has_text(css(".lookout p"), "Another 15 min of complete lists would tell.")
  log_walk(tab, "2027-05-23", 20, "Complete")
  expect tab.texts(css("h1")) == ["Swift is overdue."]
  expect tab.texts(css(".lookout p")) == [
    "Usually here by 6 May. You've searched 40 min since, and 35 min would find it nine times in ten.",
  ]

  log_walk(tab, "2027-05-24", 5, "Incomplete", ["Swift"])
  expect tab.texts(css("h1")) == ["Swift is back."] and tab.count(css(".lookout")) == 0
}

test "an overdue bird's card never says that it takes longer to find than she has searched" {
  tab = open_own_diary("2027-05-25")
  fill_diary(tab, three_swift_springs() + [complete("2027-05-22", 33)])
  expect tab.texts(css(".lookout p")) == [
    "Usually here by 6 May. You've searched 33 min since, and 33 min would find it nine times in ten.",
  ]
}

test "a card shows both of its chances" {
  // It has come by now in 45% of the springs in which it comes, which is nine in ten.
  tab = awaiting_swifts("2027-04-30")
  expect tab.texts(css(".chances dd")) == ["40%", "98%"]
  expect (tab.attribute(css(".chances div:first-child .meter span"), "style") else "").contains(
    "40%"
  )

  // The axis has the 43 days from 10 April. The hill peaks on 1 May, where the future begins.
  expect tab.attribute(css(".lane.bird .future"), "x") == "48.84%"
  expect (tab.attribute(css(".hill"), "points") else "").contains(" 21.5,0 ")
}

test "once spring is over, nothing is due" {
  tab = awaiting_swifts("2027-08-01")
  expect lanes(tab) == ["Swift: Not found"] and tab.count(css(".lookout")) == 0
}

test "the timeline draws the window over the days at home, up to the first sighting" {
  tab = open_own_diary("2027-06-20")
  days_after = List.filled_by(20, at => complete("2027-05-{(at + 1).zero_pad(2)}", 60, ["Swallow"]))
  fill_diary(
    tab,
    days_after + [
      complete("2027-04-10", 180),
      incomplete("2027-04-15", 60),
      incomplete("2027-04-21", 30, ["Swallow"]),
    ],
  )

  // She was home from 11 April, and each of the eleven days to the sighting is about as likely.
  expect lanes(tab) == ["Swallow: Arrived 12–20 Apr"]

  // The axis has the 42 days from 27 March, so 12 April starts at 16/42 and the bar is 8.5/42.
  expect tab.texts(css(".ruler text")) == ["1 Apr", "15 Apr", "1 May"]
  expect tab.attribute(css(".track .window"), "x") == "38.10%"
  expect tab.attribute(css(".track .window"), "width") == "20.24%"
  expect tab.attribute(css(".track .first-seen"), "cx") == "60.71%"
  expect tab.attribute(css(".track .incomplete[height='14']"), "x") == "45.24%"
  expect tab.count(css(".track .effort")) == 10
}

test "looking back shows only what was known on that day" {
  tab = awaiting_swifts("2027-05-25")
  tab.type("Spring", "2026")
  expect tab.is_visible("Tuesday 30 June 2026") and lanes(tab) == ["Swift: Arrived 1 May"]

  // Day 119 is 30 April, by when she had been on eleven of that spring's walks.
  tab.type("Look back", "119")
  expect tab.texts(css("h1")) == ["Swift is due."] and tab.is_visible("11 walks, 11 h")
  tab.type("Look back", "0")
  expect tab.is_visible("Thursday 1 January 2026") and tab.is_visible("0 walks, 0 min")
  tab.click("Today")
  expect tab.is_visible("Tuesday 25 May 2027") and tab.is_disabled("Today")
}

test "a headline counts the birds when there are too many to name" {
  tab = open_own_diary("2027-05-01")
  fill_diary(tab, [incomplete("2027-04-01", 10, ["Swift", "Hobby", "Osprey"])])
  expect tab.texts(css("h1")) == ["Hobby, Osprey and Swift are back."]
  fill_diary(tab, [incomplete("2027-04-01", 10, ["Swift", "Hobby", "Osprey", "Cuckoo"])])
  expect tab.texts(css("h1")) == ["4 birds are back."]
}

test "only a first spring gets the hint about residents and usual dates" {
  tab = open_own_diary("2027-05-01")
  fill_diary(tab, [complete("2027-04-01", 10, ["Wren"])])
  expect tab.is_visible("your birds")
  fill_diary(tab, three_swift_springs())
  expect not tab.is_visible("your birds")
}

test "a spring with only residents and doubtful birds isn't said to have no birds logged" {
  tab = open_own_diary("2027-03-02")
  fill_diary(tab, [Walk { ..complete("2027-02-01", 60, ["Wren"]), unsure: ["Chiffchaff"] }])
  tab.click("Birds")
  tab.type("Follow Wren", "Not followed")
  tab.click("This spring")
  expect tab.texts(css("h1")) == ["No arrivals logged this spring."]
}

test "a dot on the first or last day of spring is drawn whole" {
  set_time_limit(2m)
  (bird, side, tip) = each(("Swift", -1.0, "First seen 1 Jan"), ("Hobby", 1.0, "First seen 30 Jun"))
  tab = open_own_diary("2027-06-30")
  tab.resize(360, 900)
  fill_diary(tab, [incomplete("2027-01-01", 5, ["Swift"]), incomplete("2027-06-30", 5, ["Hobby"])])
  dot = tab.bounding_box(css("[data-bird={bird}] .first-seen"))
  board = tab.bounding_box(css(".board"))

  // The pointer finds only what's drawn, and this is near the dot's outer edge.
  (x, y) = (dot.x + dot.width / 2.0 + side * 3.5, dot.y + dot.height / 2.0)
  tab.point_at(css(".board"), x - board.x, y - board.y)
  test_tabs.wait(1s)
  expect tab.is_visible(tip)
}
