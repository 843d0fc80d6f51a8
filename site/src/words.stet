// How dates, times and chances are written on the page.
import time { Date }
import ./rules/arrival { Arrival }
import ./rules/odds { Window }
import ./rules/spring { Spring }

const months: List<Text> = [
  "January", "February", "March", "April", "May", "June", "July", "August", "September", "October",
  "November", "December",
]

const weekdays: List<Text> = [
  "Monday", "Tuesday", "Wednesday", "Thursday", "Friday", "Saturday", "Sunday",
]

pub fn month(date: Date) -> Text { months[date.month - 1].first_bytes(3) }

pub fn short_date(date: Date) -> Text {
  claim result == written(date)

  "{date.day} {month(date)}"
}

// A date as in "3 May".
pub spec fn written(date: Date) -> [u8] {
  opaque
  "{date.day} " + "JanFebMarAprMayJunJulAugSepOctNovDec"[date.month * 3 - 3..date.month * 3]
}

pub fn date_and_year(date: Date) -> Text { "{short_date(date)} {date.year}" }

pub fn long_date(date: Date) -> Text {
  "{weekdays[date.weekday() - 1]} {date.day} {months[date.month - 1]} {date.year}"
}

pub fn day(season: Spring, number: Int) -> Text { short_date(season.date_on(number)) }

pub fn window(season: Spring, days: Window) -> Text {
  claim is_span(result, season.date_on(days.first), season.date_on(days.last))

  (first, last) = (season.date_on(days.first), season.date_on(days.last))
  if first == last { return short_date(last) }
  if first.month == last.month { return "{first.day}–{short_date(last)}" }
  "{short_date(first)} – {short_date(last)}"
}

pub spec fn is_span(text: Str, first: Date, last: Date) -> Bool {
  if first == last { return text == written(last) }
  text == written(first) + " – " + written(last)
    or (first.month == last.month and text == "{first.day}–" + written(last))
}

pub fn when_it_came(came: Arrival) -> Text {
  // It ends on the very date that's proved to be no later than the first sighting.
  claim match came.estimate {
    some(it) => is_span(result, came.spring.date_on(it.window.first), came.last_date())
    none => result == "by " + written(came.last_date())
  }

  match came.estimate {
    some(it) => window(came.spring, it.window)
    none => "by {day(came.spring, came.first_seen)}"
  }
}

pub fn length(minutes: Int) -> Text {
  if minutes < 60 { return "{minutes} min" }
  if minutes % 60 == 0 { return "{minutes / 60} h" }
  "{minutes / 60} h {minutes % 60} min"
}

// No estimate is rounded to a certainty.
pub fn percent(chance: F64) -> Text {
  if chance < 0.01 { return "under 1%" }
  if chance > 0.99 { return "over 99%" }
  "{(chance * 100.0).to_fixed(0)}%"
}

pub fn list(names: [Text]) -> Text {
  last = names.last() else return ""
  if names.size == 1 { last } else { "{names[..names.size - 1].join(", ")} and {last}" }
}

// A change in days per year.
pub fn slope(days: F64) -> Text {
  size = days.abs().to_fixed(1)
  if size == "0.0" { "0" } else { "{size} {if days < 0.0 { "earlier" } else { "later" }}" }
}

// The detail of a question about a save. Any new names follow the warnings, each on its own line.
pub fn with_new_names(warnings: [Text], names: [Text]) -> Text {
  claim every name in names { result.contains(name) }

  var detail = warnings.join(" ")
  if names.is_empty() { return detail }
  if not warnings.is_empty() { detail.add("\n\n") }
  detail.add(
    if names.size == 1 {
      "This name isn't in your diary or the field guide, so it would be a bird of its own:"
    } else {
      "These {names.size} names aren't in your diary or the field guide, so each would be a bird of its own:"
    }
  )

  for name in names { detail.add("\n{name}") }
  detail
}
