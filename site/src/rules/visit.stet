// What she has said of a bird, in the days of one spring.
import ./spring { Day, Spring }

// `start` is the day of its start date, and `usual_day` that of any usual date.
pub data Visit { season: Spring, start: Day, usual_day: Day?, passes_through: Bool }
  where start <= season.last_day()
