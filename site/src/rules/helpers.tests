// Short ways to write a diary in a test, and to read a report.
import time { Date }
import ./diary { Diary }
import ./forecast { Forecast }
import ./report { Report }
import ./spring { Day, Hemisphere, Spring }
import ./walk { Minutes, Walk }

pub fn date(text: Str) -> Date { Date.parse(text) else panic("that isn't a date") }

pub fn northern(year: Int) -> Spring { Spring { year, hemisphere: :north } }

pub fn complete(day: Str, minutes: Minutes, accepted: List<Text> = []) -> Walk {
  Walk { date: date(day), minutes, is_complete: true, accepted }
}

pub fn incomplete(day: Str, minutes: Minutes, accepted: List<Text> = []) -> Walk {
  Walk { date: date(day), minutes, is_complete: false, accepted }
}

// The walks' ids count from "0".
pub fn diary_of(walks: [Walk]) -> Diary {
  var made = Diary {}
  for at, walk in walks { made.walks["{at}"] = walk }
  made
}

pub fn forecast_of(report: Report) -> Forecast {
  :awaited(ahead) = report.outlook else panic("it isn't awaited")
  ahead
}

type Years = Int where 0 <= it <= 2

// A walk for a test to draw, in one of the three springs up to 2025.
pub data DrawnWalk {
  years_ago: Years,
  day: Day,
  minutes: Minutes,
  is_complete: Bool,
  is_found: Bool,
}

pub fn DrawnWalk.walk(self, bird: Text, hemisphere: Hemisphere = :north) -> Walk {
  Walk {
    date: Spring { year: 2025 - @years_ago, hemisphere }.date_on(@day),
    minutes: @minutes,
    is_complete: @is_complete,
    accepted: if @is_found { [bird] } else { [] },
  }
}

// An old notebook's first swifts, as one incomplete list a year for ten years.
pub fn swift_notebook(first_year: Int) -> List<Walk> {
  days = [3, 1, 6, 4, 2, 8, 5, 3, 7, 4]
  List.filled_by(days.size, at => incomplete("{first_year + at}-05-0{days[at]}", 60, ["Swift"]))
}

// An hour's complete list on each day from 1 February to 10 April 2027. A blackcap that stayed the
// winter is on 10 February, and the migrants are on every day from 2 April.
pub fn wintering_blackcap() -> List<Walk> {
  date("2027-02-01").through(date("2027-04-10")).map(day => {
    is_found = day == date("2027-02-10") or day >= date("2027-04-02")
    complete("{day}", 60, if is_found { ["Blackcap"] } else { [] })
  })
}

// An hour's complete list on each day from 10 March to 10 May 2027, with a wheatear for one week.
pub fn passing_wheatear() -> List<Walk> {
  days_found = ["03-25", "03-26", "03-28", "03-30", "04-01"].map(day => date("2027-{day}"))
  date("2027-03-10").through(date("2027-05-10")).map(day => {
    complete("{day}", 60, if days_found.has(day) { ["Wheatear"] } else { [] })
  })
}

// Four birds are found before March, and a fifth is doubtful.
pub fn winter_walks() -> List<Walk> {
  [
    Walk { ..complete("2027-01-10", 60, ["Robin", "Redwing", "Blackcap"]), unsure: ["Wren"] },
    complete("2027-02-28", 60, ["Sand Martin"]),
    complete("2027-03-01", 60, ["Dunnock"]),
  ]
}

// A spring for each of these days of May, from `first_year` on. It has an hour's complete list on
// every day from 15 April to 31 May, with a swift on each from its day.
pub fn full_springs(first_year: Int, first_days: [Int]) -> List<Walk> {
  var walks = List<Walk>()
  for at, first in first_days {
    year = first_year + at
    for day in date("{year}-04-15").through(date("{year}-05-31")) {
      is_found = day.month == 5 and day.day >= first
      walks.push(complete("{day}", 60, if is_found { ["Swift"] } else { [] }))
    }
  }

  walks
}
