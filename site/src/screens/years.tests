import test_tabs { css }
import ../rules/helpers { complete, date, swift_notebook }
import ../rules/line { Line }
import ../rules/walk { Walk }
import ../steps { fill_diary, open_own_diary, percent_in }

with test_tabs

const today = "2027-03-10"

// She is out for two hours on the given days of April, and then on the ten days that follow her
// first swallow.
fn april(year: Int, days_out: [Int], first_swallow: Int) -> List<Walk> {
  days_out.map(day => complete("{year}-04-{day.zero_pad(2)}", 120))
    + List.filled_by(11, at => complete("{year}-04-{(first_swallow + at).zero_pad(2)}", 120, [
      "Swallow",
    ]))
}

// Each year's first swallow is three days sooner, counting from 1 January.
const firsts = [(2020, 19), (2021, 17), (2022, 14), (2023, 11), (2024, 7), (2025, 5)]

test "a swallow that she missed the day before each sighting is really coming earlier" {
  tab = open_own_diary(today, firsts.flat_map(((year, day)) => april(year, [day - 1], day)))
  tab.click("Years")
  expect tab.texts(css("h1")) == ["Swallow is coming earlier."]

  // So steep a shift from so few springs is toned down. These were worked out by brute force.
  expect tab.texts(css(".verdict")) == ["About 2.0 days earlier each year"]
  expect tab.texts(css(".shift dd")) == ["2.8 earlier to 1.0 earlier", "3.0 earlier"]
  expect tab.count(css(".shift small")) == 0
  expect tab.texts(css(".time-out b")) == ["24", "24", "24", "24", "24", "24", "0", "0"]

  // The chart has the 42 days from day 81, so days 109 and 94 begin 28 and 13 days up it.
  expect tab.attribute(css("g[data-tip^='2020'] .window"), "y1") == "33.33%"
  expect tab.attribute(css("g[data-tip^='2025'] circle"), "cy") == "67.86%"
  expect tab.attribute(css("g[data-tip^='2025'] circle"), "cx") == "91.67%"
  expect tab.attribute(css("line.notebook"), "y1") == "32.14%"
  expect tab.attribute(css("line.notebook"), "y2") == "67.86%"

  // Two days a year, for five years, is ten of the 42 days.
  fall = percent_in(tab, "line.trend", "y2") - percent_in(tab, "line.trend", "y1")
  expect fall.is_near(100.0 * 10.0 / 42.0, 0.2)
}

test "the same sightings show no shift if she was simply at home before them" {
  tab = open_own_diary(today, firsts.flat_map(((year, day)) => april(year, [1], day)))
  tab.click("Years")
  expect tab.texts(css("h1")) == ["No bird has clearly shifted."]
  expect tab.texts(css(".verdict")) == ["No clear shift"]
  expect percent_in(tab, "g[data-tip^='2020'] .window", "y2")
    > percent_in(tab, "g[data-tip^='2020'] circle", "cy")
  expect tab.texts(css(".shift dd"))[1] == "3.0 earlier"
}

test "a young diary says what it's waiting for" {
  tab = open_own_diary(today)
  tab.click("Years")
  expect tab.texts(css("h1")) == ["It takes three watched springs to show a shift."]
  fill_diary(tab, april(2026, [], 10))
  expect tab.texts(css(".verdict")) == ["Needs 3 more watched springs to show a shift"]
  fill_diary(tab, april(2025, [9], 10) + april(2026, [9], 10))
  expect tab.texts(css(".verdict")) == ["Needs 1 more watched spring to show a shift"]
  expect tab.count(css(".shift dd")) == 0
}

test "a notebook of first dates has its own trend, but no shift" {
  tab = open_own_diary(today, swift_notebook(2017))
  tab.click("Years")
  expect tab.texts(css("h1")) == ["It takes three watched springs to show a shift."]
  expect tab.texts(css(".verdict")) == ["Needs 3 more watched springs to show a shift"]
  expect tab.has_text(css(".shift"), "if a complete list missed the bird in the 21 days before")
  expect tab.texts(css(".shift dt")) == ["First sightings alone, days a year"]
  expect tab.texts(css(".shift dd")) == ["0.3 later"]
  expect tab.count(css(".chart .first-seen")) == 10
  expect tab.count(css("line.notebook")) == 1 and tab.count(css("line.trend")) == 0
}

test "three steady springs after a notebook of first dates show no shift" {
  set_time_limit(2m)
  walked = [(2025, 4), (2026, 3), (2027, 4)].flat_map(((year, first)) => {
    date("{year}-04-01").through(date("{year}-05-30")).map(day => {
      complete("{day}", 60, if day.month == 5 and day.day >= first { ["Swift"] } else { [] })
    })
  })

  tab = open_own_diary("2027-06-20")
  fill_diary(tab, swift_notebook(2015) + walked)
  tab.click("Years")
  expect tab.texts(css(".verdict")) == ["No clear shift"]
  expect tab.texts(css("h1")) == ["No bird has clearly shifted."]

  // Of the thirteen springs, one trend starts in the first and the other in the eleventh.
  expect tab.attribute(css("line.notebook"), "x1") == "3.85%"
  expect tab.attribute(css("line.trend"), "x1") == "80.77%"
}

test "no clear shift says why, just when its range is all on one side" {
  (first, step, range, side) = each(
    (19, -2, "2.0 earlier to 0.2 earlier", some("earlier")),
    (3, 3, "0.1 later to 2.6 later", some("later")),
    (19, -4, "2.6 earlier to 0.2 later", none),
  )

  days = List.filled_by(5, at => (2021 + at, first + step * at))
  tab = open_own_diary(today, days.flat_map(((year, day)) => april(year, [day - 1], day)))
  tab.click("Years")
  expect tab.texts(css(".verdict")) == ["No clear shift"]
    and tab.texts(css(".shift dd"))[0] == range
  expect tab.texts(css(".shift small")).first() == side.map(
    it => "It leans {it}, but the odds are short of the 19 to 1 that a clear shift needs."
  )
}

test "a range that ends at no shift isn't on one side" {
  (least, most) = each((-1.8, 0.0), (0.0, 1.8))
  line = Line { year: 2025.0, day: 100.0, slope: (least + most) / 2.0 }
  expect leaning(pattern.Shift { line, least, most, direction: :unclear }) is none
}
