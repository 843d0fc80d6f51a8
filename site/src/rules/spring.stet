// A spring is the half of the year in which migrants come back. The estimates count its days from
// 0, so that different years can be laid side by side.
import time { Date }

// The longer half of the year, from July to December, has this many days.
pub const most_days = 184

pub type Day = Int where 0 <= it < most_days

pub table Hemisphere | first_month: time.Month {
  north              | 1
  south              | 7
}

pub data Spring { year: time.Year, hemisphere: Hemisphere }

// Spring is January to June in the north, and July to December in the south.
pub spec fn Spring.has(self, date: Date) -> Bool {
  date.year == @year and (date.month <= 6) == (@hemisphere == :north)
}

// The spring that a date is in, or else the last one before it.
pub fn latest(date: Date, hemisphere: Hemisphere) -> Spring {
  claim result.hemisphere == hemisphere
  claim if Spring { year: date.year, hemisphere }.has(date) { result.year == date.year }
  claim if date.year > 0 {
    result.first_date() <= date and every year: time.Year {
      if year > result.year { Spring { year, hemisphere }.first_date() > date }
    }
  }

  has_begun = date.month >= hemisphere.first_month
  Spring { year: if has_begun { date.year } else { max(date.year - 1, 0) }, hemisphere }
}

pub fn Spring.first_date(self) -> Date {
  Date { year: @year, month: @hemisphere.first_month, day: 1 }
}

pub fn Spring.last_date(self) -> Date {
  match @hemisphere {
    :north => Date { year: @year, month: 6, day: 30 }
    :south => Date { year: @year, month: 12, day: 31 }
  }
}

pub fn Spring.last_day(self) -> Day {
  claim never panics
  claim @date_on(result) == @last_date()

  time.days_between(@first_date(), @last_date())
}

// This is none for a date outside the spring.
pub fn Spring.day_of(self, date: Date) -> Day? {
  claim never panics
  claim (result is not none) == @has(date)
  claim if result is some(day) { day <= @last_day() and @date_on(day) == date }

  if not (@first_date() <= date <= @last_date()) { return none }
  some(time.days_between(@first_date(), date))
}

pub fn Spring.date_on(self, day: Day) -> Date {
  claim never panics
  claim time.days_between(@first_date(), result) == day
  claim @has(result) == (day <= @last_day())

  Date.from_day_number(@first_date().day_number() + day)
}

// The day of this spring that has the same day and month as a date in another. In a year with no
// 29 February, that stands for 1 March.
pub fn Spring.anniversary_of(self, date: Date) -> Day {
  proved require Spring { ..self, year: date.year }.has(date)
  claim never panics
  claim result <= @last_day()
  claim @date_on(result)
    == (Date.of(@year, date.month, date.day) else Date { year: @year, month: 3, day: 1 })
  claim every later: Date {
    if @day_of(later) is some(day) and day > result { is_later_in_year(later, date) }
  }

  time.days_between(@first_date(), Date { year: @year, month: date.month, day: 1 }) + date.day - 1
}

// The same for any date, which has no such day if it's in the other half of the year.
pub fn Spring.day_like(self, date: Date) -> Day? {
  claim never panics
  claim (result is not none) == Spring { ..self, year: date.year }.has(date)
  claim if result is some(day) { day == @anniversary_of(date) }

  if Spring { ..self, year: date.year }.day_of(date) is none { return none }
  @anniversary_of(date)
}

pub spec fn is_later_in_year(date: Date, other: Date) -> Bool {
  date.month > other.month or (date.month == other.month and date.day > other.day)
}

// A bird's start date goes by its day and month, and has no effect in the other hemisphere.
pub fn is_before_start(date: Date, start_date: Date?, hemisphere: Hemisphere) -> Bool {
  claim result
    == (start_date is some(start)
      and Spring { year: start.year, hemisphere }.has(start)
      and is_later_in_year(start, date))

  start = start_date else return false
  is_in_spring = hemisphere.first_month <= start.month < hemisphere.first_month + 6
  is_in_spring and (date.month, date.day) < (start.month, start.day)
}

// The first day of this spring that isn't before a start date.
pub fn Spring.start_day(self, start_date: Date?) -> Day {
  claim never panics
  claim result <= @last_day()
  claim every day: Day {
    if day <= @last_day() {
      (day < result) == is_before_start(@date_on(day), start_date, @hemisphere)
    }
  }

  start = start_date else return 0
  @day_like(start) else 0
}

// Days of a spring come in the order of their dates, and each has a date of its own.
pub proof fn days_follow_dates(season: Spring, day: Day, other: Day) {
  claim (day < other) == (season.date_on(day) < season.date_on(other))
  claim if day <= season.last_day() { season.day_of(season.date_on(day)) == day }
}
