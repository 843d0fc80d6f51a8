// The fields for what she says of a bird, under Birds and on its own page.
import time { Date }
import ../notebook
import ../rules/diary { Kind }
import ../rules/spring { Spring }
import ../words

live year = Spring { ..notebook.season, year: diary.any_common_year }
live days = @year.first_date().through(@year.last_date())

// A date from the other hemisphere's spring is kept, but isn't shown.
fn shown(date: Date?) -> Date? {
  if @year.day_like(try date) is none { none } else { date }
}

pub view KindChoice(bird: Str) {
  <select
    aria-label="Follow {bird}"
    value={notebook.current.choices_for(bird).kind()}
    on.change={notebook.set_kind(bird, value)}
  >
    for kind in Kind.all {
      <option value={kind.name}>{kind.label}</option>
    }
  </select>
}

pub view StartDate(bird: Str) {
  <select
    aria-label="{bird} start date"
    value={shown(notebook.current.choices_for(bird).start_date)}
    on.change={notebook.set_start_date(bird, value)}
  >
    <option value="">"None"</option>
    for date in @days.filter(it => it.day is 1 | 15) key "{date}" {
      <option value="{date}">{words.short_date(date)}</option>
    }
  </select>
}

// A usual date is a rough one, so a few in each month are enough to choose from.
pub view UsualDate(bird: Str) {
  <select
    aria-label="{bird} usually arrives"
    value={shown(notebook.current.choices_for(bird).usual_date)}
    on.change={notebook.set_usual_date(bird, value)}
  >
    <option value="">"Learn from my walks"</option>
    for date in @days.filter(it => it.day % 5 == 0) key "{date}" {
      <option value="{date}">"About {words.short_date(date)}"</option>
    }
  </select>
}
