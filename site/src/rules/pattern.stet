// A bird's habit over the years: about when it comes, how that date is shifting, and how much it
// varies from spring to spring. Every plausible habit is tried, and weighted by how well it
// explains the springs in the diary.
import time { Year }
import ./gaps
import ./line { Line }
import ./odds { Odds }
import ./spring { Day, most_days }

// What one spring's walks say. `fits` has a number for each day up to the first sighting, which is
// the chance of her missing the bird as she did, had it arrived on that day.
pub data Clue { year: Year, fits: List<F64> } where fits.size <= most_days

// A habit's date in the middle year of the diary, and its places in `slopes` and `spreads`.
data Habit { day: Day, slope: Slope, spread: Spread, weight: F64 }

type Slope = Int where 0 <= it < slopes.size
type Spread = Int where 0 <= it < spreads.size

// These are days per year.
const slopes = List.filled_by(61, step => F64(step - 30) / 10.0)
const usual_slope_size = 1.0

// How far a spring strays from the habit's date, in days.
const spreads = [2.0, 4.0, 7.0]
const strays = spreads.map(spread => List.filled_by(most_days, days => bell(F64(days), spread)))

// With nothing else to go on, a bird is expected within a month or so of the middle of April, or of
// October in the south. A date that she gives is trusted to within about a week.
const midspring = 104
const midspring_spread = 30.0
const given_date_spread = 5.0

// A habit that's this much less likely than the best makes no difference to any estimate.
const negligible = 1e-7

// A clue, with the logarithm of how well each spread and date explains it. Habits are weighed
// as if it came from its `counted_year`.
type Scored { year: Year, counted_year: Year, scores: List<List<F64>> }
  claim @scores.size == spreads.size and @scores.all(row => row.size == most_days)

pub type Pattern { middle_year: F64?, usual_day: Day?, springs: List<Scored>, habits: List<Habit> }
  claim (@middle_year is none) == @springs.is_empty()

pub spec fn Pattern.spring_count(self) -> Int { @springs.size }

// Student's t curve. Its long tails keep one freak spring from dragging the others along.
fn bell(distance: F64, spread: F64) -> F64 {
  (1.0 + (distance / spread).powi(2) / 4.0).pow(-2.5) / spread
}

// Blurs weights for the days of a spring by one of the spreads.
fn blur(weights: [F64], spread: Spread) -> List<F64> {
  proved require weights.size <= most_days
  claim never panics
  claim result.size == most_days

  curve = strays[spread]
  var blurred = List.filled(most_days, 0.0)
  for from, weight in weights {
    if weight == 0.0 { continue }
    for to in 0..most_days { blurred[to] += weight * curve[(to - from).abs()] }
  }

  blurred
}

fn score(clue: Clue, counted_year: Year) -> Scored {
  Scored {
    year: clue.year,
    counted_year,
    scores: List.filled_by(spreads.size, spread => blur(clue.fits, spread).map(fit => fit.ln())),
  }
}

pub fn learn(clues: [Clue], usual_day: Day?) -> Pattern {
  claim never panics
  claim result.spring_count() == clues.size

  years = clues.map(clue => clue.year)
  weighed(clues.map(clue => score(clue, gaps.counted_year(clue.year, years))), usual_day)
}

fn weighed(take springs: List<Scored>, usual_day: Day?) -> Pattern {
  claim never panics
  claim result.spring_count() == springs.size

  var pattern = Pattern { middle_year: middle_year(springs), usual_day, springs, habits: [] }
  pattern.habits = pattern.weigh_habits()
  pattern
}

fn middle_year(springs: [Scored]) -> F64? {
  if springs.is_empty() { return none }
  F64(springs.sum(scored => scored.counted_year)) / F64(springs.size)
}

fn Pattern.weigh_habits(self) -> List<Habit> {
  claim never panics

  day_scores = List.filled_by(most_days, day => prior_for_day(day, @usual_day).ln())
  var rows = List<(Slope, Spread, List<F64>)>(), best = F64.min_value()
  for slope in 0..slopes.size {
    invariant rows.all(row => row.2.size == most_days)

    for spread in 0..spreads.size {
      scores = @score_days(day_scores, slope, spread)
      best = max(best, scores.max() else best)
      rows.push((slope, spread, scores))
    }
  }

  cutoff = best + negligible.ln()
  var habits = List<Habit>()
  for (slope, spread, scores) in rows {
    for day, total in scores {
      if total > cutoff {
        habits.push(Habit { day, slope, spread, weight: (total - best).exp() })
      }
    }
  }

  habits
}

fn prior_for_day(day: Day, usual_day: Day?) -> F64 {
  match usual_day {
    some(given) => bell(F64(day - given), given_date_spread)
    none => bell(F64(day - midspring), midspring_spread)
  }
}

// The logarithm of the weight of each habit that has this slope and spread.
fn Pattern.score_days(self, day_scores: [F64], slope: Slope, spread: Spread) -> List<F64> {
  proved require day_scores.size == most_days
  claim never panics
  claim result.size == most_days

  slope_score = -0.5 * (slopes[slope] / usual_slope_size).powi(2)
  var totals = day_scores.map(day_score => day_score + slope_score)
  for scored in @springs {
    (scores, drift) = (scored.scores[spread][..], @drift(slope, scored.counted_year))
    for day in 0..most_days { totals[day] += scores[within_spring(day + drift)] }
  }

  totals
}

// How many days a slope has moved a habit's date by this year.
fn Pattern.drift(self, slope: Slope, counted_year: Year) -> Int {
  claim -most_days <= result <= most_days

  middle = @middle_year else return 0
  (slopes[slope] * (F64(counted_year) - middle)).round().to_int_clamped(-most_days, most_days)
}

fn within_spring(day: Int) -> Day { day.clamp(0, most_days - 1) }

// When the other springs say that the bird should come in this one. The year's own clue is divided
// out, so that it isn't counted twice when the caller applies it.
pub fn Pattern.expectation(self, year: Year, usual_day: Day?) -> List<F64> {
  claim never panics
  claim result.size == most_days

  own = @springs.find_where(scored => scored.year == year)
  counted_year = gaps.counted_year(year, @springs.map(scored => scored.year))
  drifts = List.filled_by(slopes.size, slope => @drift(slope, counted_year))
  gains = @gains_from(usual_day)
  var dates = List.filled(spreads.size, List.filled(most_days, 0.0))
  for habit in @habits {
    day = within_spring(habit.day + drifts[habit.slope])
    own_fit = if own is some(at) { @springs[at].scores[habit.spread][day].exp() } else { 1.0 }
    dates[habit.spread][day] += habit.weight * gains[habit.day] / own_fit
  }

  blurred = List.filled_by(spreads.size, spread => blur(dates[spread], spread))
  List.filled_by(most_days, day => blurred.sum(weights => weights[day]))
}

// How much likelier each day's habits are with a nearby usual day than with the one that they were
// learned with. That's much quicker than learning them again.
fn Pattern.gains_from(self, usual_day: Day?) -> List<F64> {
  claim never panics
  claim result.size == most_days

  if usual_day == @usual_day { return List.filled(most_days, 1.0) }
  List.filled_by(most_days, day => prior_for_day(day, usual_day) / prior_for_day(day, @usual_day))
}

pub type Direction = earlier | later | unclear

// `least` and `most` bound the middle four fifths of the odds for the line's slope.
pub data Shift { line: Line, least: F64, most: F64, direction: Direction }

pub const springs_for_a_shift = 3
const sure_enough = 0.95

// A shift is in days per real year, so after a long gap the habits are weighed again.
pub fn Pattern.shift(self) -> Shift? {
  claim never panics
  claim (result is not none) == (@spring_count() >= 3)

  if @springs.size < springs_for_a_shift { return none }
  if @springs.all(it => it.counted_year == it.year) { return @shift_as_counted() }
  weighed(@springs.map(it => Scored { ..it, counted_year: it.year }), @usual_day).shift_as_counted()
}

fn Pattern.shift_as_counted(self) -> Shift? {
  claim never panics
  claim (result is none) == (@spring_count() == 0)

  var weights = List.filled(slopes.size, 0.0)
  for habit in @habits { weights[habit.slope] += habit.weight }
  slope_odds = Odds(weights)
  window = slope_odds.window()
  day = @habits.sum(habit => F64(habit.day) * habit.weight) / weights.sum()
  slope = @habits.sum(habit => slopes[habit.slope] * habit.weight) / weights.sum()
  Shift {
    line: Line { year: try @middle_year, day, slope },
    least: slopes[window.first],
    most: slopes[window.last],
    direction: direction_of(slope_odds),
  }
}

fn direction_of(slope_odds: Odds) -> Direction {
  level = slopes.size / 2
  if slope_odds.chance_before(level) >= sure_enough { return :earlier }
  if 1.0 - slope_odds.chance_before(level + 1) >= sure_enough { return :later }
  :unclear
}
