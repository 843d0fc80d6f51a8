// A spring is the half of the year in which migrants come back. The estimates count its days from
// 0, so that different years can be laid side by side.
import time { Date }

// The longer half of the year, from July to December, has this many days.
pub const most_days = 184

pub type Day = Int where 0 <= it < most_days

pub table Hemisphere | first_month: time.Month {
  north              | 1
  south              | 7
}

pub data Spring { year: time.Year, hemisphere: Hemisphere }

// The spring that a date is in, or else the last one before it.
pub fn latest(date: Date, hemisphere: Hemisphere) -> Spring {
  has_begun = date.month >= hemisphere.first_month
  Spring { year: if has_begun { date.year } else { max(date.year - 1, 0) }, hemisphere }
}

pub fn Spring.first_date(self) -> Date {
  Date { year: @year, month: @hemisphere.first_month, day: 1 }
}

pub fn Spring.last_date(self) -> Date {
  match @hemisphere {
    :north => Date { year: @year, month: 6, day: 30 }
    :south => Date { year: @year, month: 12, day: 31 }
  }
}

pub fn Spring.last_day(self) -> Day { time.days_between(@first_date(), @last_date()) }

// This is none for a date outside the spring.
pub fn Spring.day_of(self, date: Date) -> Day? {
  if not (@first_date() <= date <= @last_date()) { return none }
  some(time.days_between(@first_date(), date))
}

pub fn Spring.date_on(self, day: Day) -> Date {
  Date.from_day_number(@first_date().day_number() + day)
}

// The day of this spring that has the same day and month as a date in another. In a year with no
// 29 February, that stands for 1 March.
pub fn Spring.anniversary_of(self, date: Date) -> Day {
  claim every later: Date {
    if @day_of(later) is some(day) and day > result { is_later_in_year(later, date) }
  }

  time.days_between(@first_date(), Date { year: @year, month: date.month, day: 1 }) + date.day - 1
}

pub spec fn is_later_in_year(date: Date, other: Date) -> Bool {
  date.month > other.month or (date.month == other.month and date.day > other.day)
}
