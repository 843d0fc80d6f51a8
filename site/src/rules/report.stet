// All that the diary says about one bird, as of a given date.
import time { Date }
import ./arrival { Arrival }
import ./detection { Detection }
import ./evidence { Evidence }
import ./forecast { Forecast }
import ./line { Line }
import ./pattern { Pattern, Shift }
import ./spring { Day, Hemisphere, Spring }
import ./walk { Walk }

// Where the bird stands in the latest spring. It's `not_found` once that spring is over, and
// `unknown` if there's neither a past spring nor a date of hers to expect it by.
pub type Outlook = arrived(Arrival) | awaited(Forecast) | not_found | unknown

// `arrivals` has one for each spring with an accepted sighting, oldest first.
pub data Report {
  key bird: Text,
  detection: Detection,
  arrivals: List<Arrival>,
  shift: Shift?,
  outlook: Outlook,
}

// `usual_day` is when she says that the bird usually comes, if she has said.
pub data Question { bird: Text, today: Date, hemisphere: Hemisphere, usual_day: Day? = none }

pub fn study(walks: [Walk], question: Question) -> Report {
  from_evidence(evidence.gather(walks, question.bird).through(question.today), question)
}

fn from_evidence(known: Evidence, question: Question) -> Report {
  springs = known.springs_seen(question.hemisphere)
  chances = detection.learn(known, question.hemisphere)
  clues = springs.filter_map(season => arrival.clue(known, chances, season))
  habits = pattern.learn(clues, question.usual_day)
  arrivals = springs.filter_map(season => arrival.estimate(known, chances, habits, season))
  Report {
    bird: question.bird,
    shift: habits.shift(),
    outlook: outlook_for(known, chances, habits, arrivals, question),
    detection: chances,
    arrivals,
  }
}

fn outlook_for(
  known: Evidence,
  chances: Detection,
  habits: Pattern,
  arrivals: [Arrival],
  question: Question,
) -> Outlook {
  season = spring.latest(question.today, question.hemisphere)
  if arrivals.first_where(it => it.spring == season) is some(found) { return :arrived(found) }
  today = season.day_of(question.today) else return :not_found
  if arrivals.is_empty() and question.usual_day is none { return :unknown }
  :awaited(forecast.make(known, chances, habits, season, today))
}

// The trend that she'd get from taking each first sighting for the arrival.
pub fn Report.notebook_line(self) -> Line? {
  line.through(@arrivals.map(it => (Int(it.spring.year), Int(it.first_seen))))
}
