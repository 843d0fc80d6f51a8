import test_tabs { css, open_tab }
import ../rules/helpers { complete, incomplete }
import ../rules/walk { Walk }
import ../steps { fill_diary, open_own_diary, three_swift_springs }

with test_tabs

test "a bird's page shows each spring, and what its detection was learned from" {
  tab = open_own_diary("2028-04-30")
  fill_diary(
    tab,
    three_swift_springs() + [
      complete("2027-05-02", 75),
      incomplete("2027-05-03", 600),
      Walk { ..complete("2027-05-04", 60), unsure: ["Swift"] },
    ],
  )

  tab.click(css(".lane a", text: "Swift"))
  expect tab.texts(css(".lane.year .label")) == [
    "2028 Not seen yet searched 0 min",
    "2027 No sighting searched 1 h 15 min",
    "2026 1 May first seen 1 May",
    "2025 1 May first seen 1 May",
    "2024 1 May first seen 1 May",
  ]

  for (outcome, count) in [("missed", 1), ("unlisted", 1), ("unsure", 1), ("found", 0)] {
    expect tab.count(css("[data-year='2027'] [data-outcome={outcome}]")) == count
  }

  expect tab.count(css("[data-year='2026'] [data-outcome=found]")) == 10
  expect tab.texts(css(".finding strong")) == ["98%", "35 min"]
  expect tab.has_text(css(".finding"), "It was on 27 of 27 complete lists")
  expect (tab.attribute(css(".curve"), "points") else "").contains(" 30,11.4 35,8.4 ")
  expect tab.count(css(".truth")) == 0
}

test "the sample marks the true arrivals that have happened" {
  tab = open_tab("/?show=bird&name=Cuckoo")
  expect tab.count(css(".track .truth")) == 9
}

test "the sample says in words when the swallow really came" {
  tab = open_tab("/?show=bird&name=Swallow")
  expect tab.texts(css(".lane.year .label .truth"))
    == [8, 14, 10, 10, 10, 8, 8, 11, 8, 12].map(day => "really came {day} Apr")
}

test "each true arrival that's marked is in words too, and none that's still to come" {
  set_time_limit(2m)
  tab = open_tab("/?show=bird&name={each("Cuckoo", "Swift", "Grasshopper%20Warbler")}")
  for year in 2017..=2026 {
    (lane, mark) = ("[data-year='{year}']", css("[data-year='{year}'] .track .truth"))
    said = tab.texts(css("{lane} .label .truth")).map(it => it.replace("really", "Really"))
    expect said.size == tab.count(mark) and said.all(it => tab.attribute(mark, "data-tip") == it)
  }
}

test "a bird with an awkward name has a page, and an unknown one gets a sentence" {
  tab = open_own_diary("2027-05-10")
  fill_diary(tab, [incomplete("2027-01-01", 5, ["Rüppell's & co #1/2"])])
  tab.click(css(".lane a"))
  expect tab.texts(css("h1")) == ["Rüppell's & co #1/2"]
  expect tab.has_text(css(".introduction"), "It came by 1 Jan, when you first found it.")
  expect tab.has_text(css(".finding"), "only a starting guess")
  tab.visit("/?show=bird&name=Dodo")
  expect tab.texts(css("h1")) == ["This diary doesn't follow that bird."]
}

test "each walk's dot is on its own day, and misses are counted with the finds" {
  tab = open_own_diary("2027-05-10")
  fill_diary(tab, [
    complete("2027-04-01", 60, ["Hobby"]),
    complete("2027-04-02", 60),
    complete("2027-04-03", 60),
  ])
  tab.visit("/?show=bird&name=Hobby")
  expect tab.attribute(css(".track [data-outcome=found]"), "cx")
    == tab.attribute(css(".track .first-seen"), "cx")
  expect tab.has_text(css(".finding"), "It was on 0 of 2 complete lists")
}

test "a bird that has arrived is introduced with its window" {
  tab = open_own_diary("2027-05-10")
  fill_diary(
    tab,
    three_swift_springs() + [complete("2027-04-30", 120), complete("2027-05-01", 60, ["Swift"])],
  )
  tab.visit("/?show=bird&name=Swift")
  expect tab.texts(css(".introduction p"))
    == ["Arrived · It probably came 1 May, and you first found it on 1 May."]
  expect tab.count(css(".no-start")) == 0
}

test "a bird's page shows her choices, and can stop following it and start again" {
  tab = open_own_diary("2027-05-10")
  fill_diary(tab, [incomplete("2027-04-01", 5, ["Hobby"])])
  tab.click("Birds")
  tab.type("Hobby start date", "15 Mar")
  tab.click("Hobby")
  expect tab.value("Follow Hobby") == "summer_visitor"
    and tab.value("Hobby start date") == "2001-03-15"
  tab.type("Follow Hobby", "Not followed")
  expect tab.texts(css("h1")) == ["This diary doesn't follow that bird."]
  expect tab.is_focused("Follow Hobby") and not tab.is_visible("Hobby start date")
  tab.type("Follow Hobby", "Passes through")
  expect tab.texts(css("h1")) == ["Hobby"] and tab.value("Hobby start date") == "2001-03-15"
  tab.visit("/?show=bird&name=Dodo")
  expect tab.count(css("select")) == 0
}
