// The sentences that tell her which birds to look out for, and why.
import time { Date }
import ../rules/detection { Detection }
import ../rules/forecast { Forecast, Stage }
import ../rules/pattern { Direction }
import ../rules/report { Report }
import ../rules/spring { Day, Spring }
import ../words
import ./standing { Standing }

const most_names = 3
const most_still_to_come = 2

fn birds_that_are(reports: [Report], wanted: Standing) -> List<Text> {
  reports.filter(it => standing.of(it.outlook) == wanted).map(it => it.bird)
}

fn sentence(birds: [Text], state: Str) -> Text? {
  if birds.is_empty() { return none }
  subject = if birds.size > most_names { "{birds.size} birds" } else { words.list(birds) }
  "{subject} {if birds.size == 1 { "is" } else { "are" }} {state}."
}

spec fn birds_at(reports: [Report], stage: Stage) -> [Text] {
  reports.filter(it => it.outlook is :awaited(ahead) and ahead.stage == stage).map(it => it.bird)
}

pub fn headline(reports: [Report]) -> Text {
  // It begins with just the birds that are overdue, if any are, and otherwise with those that are
  // due.
  claim match (
    sentence(birds_at(reports, :overdue), "overdue"),
    sentence(birds_at(reports, :due), "due"),
  ) {
    (some(overdue), some(due)) => result == "{overdue} {due}"
    (some(only), none) | (none, some(only)) => result == only
    (none, none) => result.ends_with(" worth a look.")
      or result.ends_with(" back.")
      or (result == "No arrivals logged this spring."
        and not reports.any(it => it.outlook is :arrived(_)))
  }

  overdue = sentence(birds_that_are(reports, :overdue), "overdue")
  due = sentence(birds_that_are(reports, :due), "due")
  urgent = [overdue, due].filter_map(it => it)
  if not urgent.is_empty() { return urgent.join(" ") }
  sentence(birds_that_are(reports, :unsettled), "worth a look")
    else sentence(birds_that_are(reports, :arrived), "back")
    else "No arrivals logged this spring."
}

// The birds that could be here, the most pressing first, and then the next few to come.
pub fn to_look_for(reports: [Report]) -> List<Report> {
  // Every bird that may be here gets a card, and none that she has seen or that's past does.
  claim every report in reports {
    if report.outlook is :awaited(ahead) and ahead.stage is (:due | :unsettled | :overdue) {
      result.any(it => identical(it, report))
    }
  }

  claim every report in result { report.outlook is :awaited(ahead) and ahead.stage != :past }

  pressing = [Standing.overdue, :due, :unsettled].flat_map(wanted => {
    reports.filter(it => standing.of(it.outlook) == wanted)
  })

  var coming = reports.filter(it => standing.of(it.outlook) == :expected)
  coming.sort_by(it => if it.outlook is :awaited(ahead) { ahead.window.first } else { 0 })
  coming.truncate(most_still_to_come)
  pressing + coming
}

pub fn advice(ahead: Forecast, detection: Detection, season: Spring, today: Day) -> Text {
  usually_by = "Usually here by {words.day(season, ahead.window.last)}"
  usual_dates = "Usually comes {words.window(season, ahead.window)}"
  news = match ahead.stage {
    :expected =>
      "{usual_dates}, so it's due in {(ahead.window.first - today).with_noun("day", "days")}."
    :due => "{usual_dates}."
    :past => "{usual_dates}, so it may have come and gone."
    :unsettled => {
      more = words.length(detection.minutes_needed() - ahead.minutes_searched)
      "{usually_by}, but you may just have missed it. Another {more} of complete lists would tell."
    }
    :overdue => {
      searched = words.length(ahead.minutes_searched)
      needed = words.length(detection.minutes_needed_of(ahead.minutes_searched))
      "{usually_by}. You've searched {searched} since, and {needed} would find it nine times in ten."
    }
  }

  if ahead.basis is :first_dates {
    "{news} Its usual dates come from first dates alone."
  } else {
    news
  }
}

pub fn shift_headline(reports: [Report]) -> Text {
  if reports.all(it => it.shift is none) {
    return "It takes three watched springs to show a shift."
  }

  sentences = [Direction.earlier, :later].filter_map(direction => {
    birds = reports.filter(it => it.shift?.direction == direction).map(it => it.bird)
    sentence(birds, "coming {direction.name}")
  })

  if sentences.is_empty() { "No bird has clearly shifted." } else { sentences.join(" ") }
}

pub fn summary(report: Report, season: Spring, today: Date) -> Text {
  match report.outlook {
    :arrived(came) => {
      first_seen = words.day(season, came.first_seen)
      if came.estimate is none {
        return "It came by {first_seen}, when you first found it. Your walks can't say how much sooner."
      }

      "It probably came {words.when_it_came(came)}, and you first found it on {first_seen}."
    }
    :awaited(ahead) => {
      advice(ahead, report.detection, season, season.day_of(today) else panic("it's still spring"))
    }
    :not_found => "You had no sure sighting in the spring of {season.year}."
    :unknown => "It needs a past spring, or a usual date from you, before it can be due."
  }
}
