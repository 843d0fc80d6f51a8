// No claim says what a view draws. So these draw diaries at random, north and south, and read the
// three rules back off the screens. Nothing here asks the rules' own code what to expect.
import random { Rng }
import test_tabs { BrowserTab, css, wait }
import time { Date }
import ./rules/helpers { date }
import ./rules/walk { Walk }
import ./steps { fill_diary, lanes, open_own_diary, percent_in }

with test_tabs

const birds: List<Text> = ["Swift", "Hobby", "Koel"]
const years = [2024, 2025, 2026, 2027, 2028]
const diaries = 8

// `today` is in the last of `years`, and some of the walks come after it.
data Drawn { is_southern: Bool, walks: List<Walk>, today: Date }

fn Drawn.days_of(self, year: Int) -> List<Date> {
  (first, last) = if @is_southern { ("07-01", "12-31") } else { ("01-01", "06-30") }
  date("{year}-{first}").through(date("{year}-{last}"))
}

fn Drawn.so_far(self) -> List<Walk> { @walks.filter(walk => walk.date <= @today) }

// The birds come about 29 February, or as far into a southern spring. In half of the diaries she
// seldom goes out.
fn draw(seed: Int) -> Drawn {
  var rng = random.new(seed)
  var drawn = Drawn { is_southern: seed % 2 == 1, walks: [], today: date("2028-01-01") }
  drawn.today = drawn.days_of(2028)[55 + rng.below(45)]
  for year in years {
    arrivals = birds.map(_ => 50 + rng.below(20) + if year == 2028 { rng.below(60) } else { 0 })
    for day, walked in drawn.days_of(year) {
      if rng.chance(if seed % 4 < 2 { 0.3 } else { 0.04 }) {
        drawn.walks.push(walk_on(walked, arrivals.map(it => it <= day), edit rng))
      }
    }
  }

  drawn
}

fn walk_on(walked: Date, is_here: [Bool], edit rng: Rng) -> Walk {
  var walk = Walk { date: walked, minutes: 1 + rng.below(120), is_complete: rng.chance(0.7) }
  for at, bird in birds {
    if is_here[at] and rng.chance(0.9 - 0.3 * F64(at)) {
      walk.accepted.push(bird)
    } else if rng.chance(0.1) {
      walk.unsure.push(bird)
    }
  }

  walk
}

fn open_on_its_day(drawn: Drawn) -> BrowserTab {
  tab = open_own_diary("{drawn.today}")
  tab.click("Birds")
  tab.type("Hemisphere", if drawn.is_southern { "south" } else { "north" })
  fill_quietly(tab, drawn.so_far())
  tab
}

// A screen of reports would work them all out again as each walk was saved.
fn fill_quietly(tab: BrowserTab, walks: [Walk]) {
  tab.visit("/?show=method")
  fill_diary(tab, walks)
  tab.click("This spring")
}

fn short(day: Date) -> Text { "{day.day} {time.month_names[day.month - 1].first_bytes(3)}" }

// The date at the end of "by 3 May", "1–3 May" or "30 Apr – 3 May".
fn end_of(span: Str, days: [Date]) -> Date {
  last = span.replace("by ", "").split_text("–").list().last() else ""
  days.first_where(day => short(day) == last.trim()) else panic("that isn't a day of this spring")
}

// What each bird's lane and card say, in the order of their names.
fn news_of_birds(tab: BrowserTab) -> List<Text> {
  (tab.texts(css("h1")) + lanes(tab) + tab.texts(css(".lookout article"))).sorted()
}

test "no window is written or drawn past the first accepted sighting" {
  set_time_limit(2m)
  drawn = draw(each(0..diaries))
  tab = open_on_its_day(drawn)
  for bird in birds {
    tab.visit("/?show=bird&name={bird}")
    for year in years {
      lane = "[data-year='{year}']"
      sightings = drawn.so_far().filter(it => it.date.year == year and it.accepted.has(bird))
      expect tab.count(css("{lane} .first-seen")) == min(sightings.size, 1)
      first = sightings.map(it => it.date).min() else continue
      span = tab.texts(css("{lane} strong"))[0]
      expect tab.texts(css("{lane} small")) == ["first seen {short(first)}"]
      expect end_of(span, drawn.days_of(year)) <= first

      // The walk itself has a dot too, which is placed by its own date.
      dot = percent_in(tab, "{lane} .first-seen", "cx")
      expect dot == percent_in(tab, "{lane} [data-tip^='Found: {short(first)},']", "cx")
      point = "g[data-tip='{year}: came {span}, first seen {short(first)}']"
      expect tab.count(css("{lane} .window, {point} .window"))
        == if span.starts_with("by") { 0 } else { 2 }
      if span.starts_with("by") { continue }

      // Places are rounded to hundredths, and later dates are higher up the chart of years.
      bar = "{lane} .window"
      expect percent_in(tab, bar, "x") + percent_in(tab, bar, "width") <= dot + 0.011
      expect percent_in(tab, "{point} .window", "y2")
        >= percent_in(tab, "{point} .first-seen", "cy")
    }
  }
}

test "incomplete lists and doubtful birds change nothing that's said of any bird" {
  set_time_limit(2m)
  drawn = draw(each(0..diaries))
  tab = open_on_its_day(drawn)
  before = news_of_birds(tab)
  says_nothing = years.flat_map(year => drawn.days_of(year)[45..55]) + [drawn.today]
  fill_quietly(
    tab,
    drawn.so_far() + says_nothing.flat_map(day => [
      Walk { date: day, minutes: 1440, is_complete: false },
      Walk { date: day, minutes: 1440, is_complete: true, unsure: birds },
    ]),
  )

  expect before.size > birds.size and news_of_birds(tab) == before
}

test "looking back to a day shows what the page showed on that day" {
  set_time_limit(2m)
  drawn = draw(each(0..diaries))
  then = open_on_its_day(drawn)
  shown = news_of_birds(then) + then.texts(css(".masthead p, .lane.walks small"))
  then.close()

  wait(24h * 400)
  now = test_tabs.open_tab("/")
  fill_quietly(now, drawn.walks)
  now.type("Spring", "2028")
  now.type("Look back", "{drawn.days_of(2028).count(day => day < drawn.today)}")
  expect news_of_birds(now) + now.texts(css(".masthead p, .lane.walks small")) == shown
}

// Reads "2 h 15 min".
fn minutes_in(length: Str) -> Int {
  (hours, rest) = if length.contains(" h") { length.cut_text(" h") } else { ("0", some(length)) }
  (hours.to_int() else panic("it has no hours")) * 60
    + ((rest else "").replace("min", "").trim().to_int() else 0)
}

fn between(text: Str, before: Str, after: Str) -> Str {
  (text.cut_text(before).1 else panic("it doesn't say that")).cut_text(after).0
}

test "each bird's badge, card and headline agree with her walks" {
  set_time_limit(2m)
  drawn = draw(each(0..diaries))
  tab = open_on_its_day(drawn)
  this_spring = drawn.so_far().filter(walk => walk.date.year == 2028)
  headline = tab.texts(css("h1"))[0]
  for bird in birds {
    badge = tab.texts(css(".lane[data-bird={bird}] .standing"))[0]
    expect (badge == "Arrived") == this_spring.any(walk => walk.accepted.has(bird))
    expect (badge == "Overdue")
      == (headline.cut_text("overdue") is (names, some(_)) and names.contains(bird))
    if badge is not ("Overdue" | "Needs a look") { continue }

    card = tab.texts(css(".lookout [data-bird={bird}] p"))[0]
    usually_by = end_of(between(card.replace(",", "."), "here by ", "."), drawn.days_of(2028))
    searches = this_spring.filter(it => it.is_complete and not it.unsure.has(bird))
    searched = searches.filter(it => it.date >= usually_by).sum(it => Int(it.minutes))
    expect usually_by < drawn.today
    if badge == "Overdue" {
      expect minutes_in(between(card, "searched ", " since")) == searched
      expect 0 < minutes_in(between(card, "since, and ", " would")) <= searched
    } else {
      expect minutes_in(between(card, "Another ", " of complete")) > 0
    }
  }
}

// The date at the start of "1–3 May", "30 Apr – 3 May" or "3 May".
fn start_of(span: Str, days: [Date]) -> Date {
  first = span.cut_text("–").0.trim()
  end_of(if first.has(' ') { first } else { "{first} {span.cut_last(' ').1 else ""}" }, days)
}

test "walks before a start date change nothing, no dates begin before it, and passers aren't overdue" {
  set_time_limit(2m)
  drawn = draw(each(0..4))
  (month, start) = if drawn.is_southern { (9, "1 Sep") } else { (3, "1 Mar") }
  tab = open_on_its_day(drawn)
  tab.click("Birds")
  for bird in birds { tab.type("{bird} start date", start) }
  for bird in birds[1..] { tab.type("Follow {bird}", "Passes through") }
  tab.click("This spring")
  before = news_of_birds(tab)
  for bird in birds[1..] {
    expect tab.texts(css(".lane[data-bird={bird}] .standing"))[0] is not ("Overdue"
      | "Needs a look")
  }

  for lane in lanes(tab) {
    span = (lane.cut_text("usually ").1 else continue).cut(',').0
    expect start_of(span, drawn.days_of(2028)).month >= month
  }

  // Each winter walk gets the birds that it lacked, and loses those that it had.
  fill_quietly(tab, drawn.so_far().map(walk => {
    if walk.date.month >= month { return walk }
    Walk { ..walk, accepted: birds.filter(bird => not walk.accepted.has(bird)), unsure: [] }
  }))

  expect news_of_birds(tab) == before
  for bird in birds {
    tab.visit("/?show=bird&name={bird}")
    for year in years {
      if tab.count(css("[data-year='{year}'] .first-seen")) == 0 { continue }
      span = tab.texts(css("[data-year='{year}'] strong"))[0].replace("by ", "")
      expect start_of(span, drawn.days_of(year)).month >= month
    }
  }
}
