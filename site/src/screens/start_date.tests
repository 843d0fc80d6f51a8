// What the screens say of a bird with a start date.
import test_tabs { BrowserTab, css }
import ../rules/helpers { complete, date, incomplete, wintering_blackcap }
import ../rules/walk { Walk }
import ../steps {
  add_bird, choose, fill_diary, lanes, log_walk, look_back, open_own_diary, percent_in,
}

with test_tabs

fn from_march(today: Str, bird: Str, walks: [Walk]) -> BrowserTab {
  tab = open_own_diary(today, walks)
  add_bird(tab, bird)
  choose(tab, "{bird} start date", "1 Mar")
  tab
}

fn blackcap_walks(keeps_february: Bool) -> List<Walk> {
  wintering_blackcap().filter(walk => keeps_february or walk.date.month > 2)
}

test "with a start date, a blackcap's estimates are the same with February's walks or without" {
  keeps_february = each(true, false)
  tab = from_march("2027-04-10", "Blackcap", blackcap_walks(keeps_february))
  expect lanes(tab) == ["Blackcap: Arrived 2 Apr"]
  look_back(tab, "2027-03-20")
  expect lanes(tab) == ["Blackcap: No date yet"]
  tab.click(css(".lane a"))
  expect tab.texts(css(".finding strong"))[0] == "92%"
  expect tab.texts(css(".label .winter"))
    == if keeps_february { ["winter sighting 10 Feb"] } else { [] }
}

test "and so are its usual dates in the next spring" {
  tab = from_march("2028-03-20", "Blackcap", blackcap_walks(each(true, false)))
  expect lanes(tab) == ["Blackcap: On its way · usually 23 Mar – 11 Apr"]
}

test "taking a start date away brings back the first answer" {
  tab = open_own_diary("2027-04-10")
  fill_diary(tab, wintering_blackcap())
  expect lanes(tab) == ["Blackcap: Arrived 11 Jan – 9 Feb"]
  choose(tab, "Blackcap start date", "1 Mar")
  expect lanes(tab) == ["Blackcap: Arrived 2 Apr"]
  choose(tab, "Blackcap start date", "None")
  expect lanes(tab) == ["Blackcap: Arrived 11 Jan – 9 Feb"]
}

test "a miss on the eve of the start date doesn't make a spring watched" {
  walks = [complete("2027-02-28", 60), complete("2027-03-01", 60, ["Chiffchaff"])]
  expect lanes(from_march("2027-03-02", "Chiffchaff", walks)) == ["Chiffchaff: Arrived by 1 Mar"]
}

test "in the south too, a winter sighting is no first, and doesn't stop the next from being one" {
  tab = open_own_diary("2027-09-20")
  tab.click("Birds")
  tab.type("Hemisphere", "south")
  tab.type("A bird to wait for", "Pacific Koel")
  tab.press("enter")
  choose(tab, "Pacific Koel start date", "1 Sep")
  log_walk(tab, "2027-08-31", 30, "Incomplete", ["Pacific Koel"])
  expect tab.is_visible("Walk saved.") and not tab.has_text(css("body"), "of the spring!")
  log_walk(tab, "2027-09-20", 30, "Incomplete", ["Pacific Koel"])
  expect tab.is_visible("Walk saved. First Pacific Koel of the spring!")
  expect lanes(tab) == ["Pacific Koel: Arrived by 20 Sep"]
}

test "usual dates from first dates begin on the start date, and so does their bar" {
  tab = from_march("2027-03-02", "Chiffchaff", [incomplete("2026-03-04", 60, ["Chiffchaff"])])
  expect lanes(tab) == ["Chiffchaff: Due · usually 1–4 Mar, from first dates"]
  log_walk(tab, "2027-03-01", 30, "Complete")
  expect percent_in(tab, ".lane.bird .window", "x") == percent_in(tab, ".track .effort", "x")
}

test "so do those from a date of hers, in a leap year" {
  tab = from_march("2028-03-01", "Chiffchaff", [])
  choose(tab, "Chiffchaff usually arrives", "About 5 Mar")
  expect lanes(tab) == ["Chiffchaff: Due · usually 1–16 Mar"]
  look_back(tab, "2028-02-29")
  expect lanes(tab) == ["Chiffchaff: On its way · usually 1–16 Mar"]
}

test "a bird's page marks its winter sightings, and counts no hours before its start date" {
  wintering =
    date("2025-01-01").through(date("2025-01-04")).map(day => complete("{day}", 60, ["Blackcap"]))
  tab = from_march(
    "2027-03-20",
    "Blackcap",
    wintering + [
      complete("2025-04-10", 60, ["Blackcap"]),
      complete("2026-01-05", 60, ["Blackcap"]),
      incomplete("2026-02-28", 60, ["Blackcap"]),
      complete("2026-02-20", 600),
      Walk { ..complete("2026-02-21", 60), unsure: ["Blackcap"] },
      complete("2026-03-01", 45),
      complete("2027-02-01", 60, ["Blackcap"]),
      complete("2027-02-02", 60),
    ],
  )

  tab.click(css(".lane a"))
  expect tab.texts(css(".lane.year .label")) == [
    "2027 Not seen yet searched 0 min winter sighting 1 Feb",
    "2026 No spring sighting searched 45 min winter sightings 5 Jan and 28 Feb",
    "2025 by 10 Apr first seen 10 Apr 4 winter sightings, 1 Jan – 4 Jan",
  ]

  for (mark, count) in [("winter", 7), ("early", 3), ("missed", 1), ("found", 1), ("unsure", 0)] {
    expect tab.count(css(".track [data-outcome={mark}]")) == count
  }

  expect tab.is_visible("Winter sighting")
  tab.type("Blackcap start date", "None")
  expect not tab.is_visible("Winter sighting") and tab.count(css("[data-outcome=winter]")) == 0
}

test "a long line of winter sightings doesn't squeeze its year" {
  set_time_limit(2m)
  days = ["2025-04-10", "2026-01-16", "2026-02-12", "2026-02-14"]
  tab = from_march("2027-03-20", "Blackcap", days.map(day => incomplete(day, 5, ["Blackcap"])))
  tab.click(css(".lane a"))
  expect tab.is_visible("winter sightings 16 Jan, 12 Feb and 14 Feb")
  widths = [2025, 2026].map(year => tab.bounding_box(css("[data-year='{year}'] b")).width)
  expect widths[0] == widths[1]
}

test "a line never breaks inside a winter date, or a span of them" {
  set_time_limit(2m)
  days = ["01-03", "01-20", "02-01", "02-12"].map(day => "2025-{day}")
    + ["01-16", "02-12", "02-14"].map(day => "2026-{day}")
  tab = from_march("2027-03-20", "Blackcap", days.map(day => incomplete(day, 5, ["Blackcap"])))
  tab.click(css(".lane a"))
  expect tab.is_visible("4 winter sightings, 3 Jan – 12 Feb")
  dates = tab.texts(css(".winter span"))
  expect dates == ["16 Jan", "12 Feb", "14 Feb", "3 Jan – 12 Feb"]
  one_line = tab.bounding_box(css("[data-year='2027'] small")).height
  expect dates.all(it => tab.bounding_box(css(".winter span", text: it)).height <= one_line)
}
