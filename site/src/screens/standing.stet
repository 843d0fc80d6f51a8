// Where a bird stands this spring, in words.
import ../rules/report { Outlook }
import ../rules/spring { Spring }
import ../words

pub table Standing | label: Str {
  arrived          | "Arrived"
  overdue          | "Overdue"
  unsettled        | "Needs a look"
  due              | "Due"
  expected         | "On its way"
  past             | "Probably past"
  not_found        | "Not found"
  unknown          | "No date yet"
}

pub fn of(outlook: Outlook) -> Standing {
  claim (result.label == "Overdue") == (outlook is :awaited(ahead) and ahead.stage == :overdue)
  claim (result.label == "Due") == (outlook is :awaited(ahead) and ahead.stage == :due)
  claim (result.label == "Probably past") == (outlook is :awaited(ahead) and ahead.stage == :past)
  claim (result.label == "Arrived") == (outlook is :arrived(_))

  match outlook {
    :arrived(_) => :arrived
    :not_found => :not_found
    :unknown => :unknown
    :awaited(ahead) => match ahead.stage {
      :expected => :expected
      :due => :due
      :unsettled => :unsettled
      :overdue => :overdue
      :past => :past
    }
  }
}

pub fn dates(outlook: Outlook, season: Spring) -> Text {
  match outlook {
    :arrived(found) => words.when_it_came(found)
    :awaited(ahead) => {
      source = if ahead.basis is :first_dates { ", from first dates" } else { "" }
      "· usually {words.window(season, ahead.window)}{source}"
    }
    :not_found | :unknown => ""
  }
}

pub view Badge(outlook: Outlook) {
  <span class="standing" data-standing={of(outlook).name}>{of(outlook).label}</span>
}
