// Short ways to write a diary in a test.
import time { Date }
import ./spring { Spring }
import ./walk { Minutes, Walk }

pub fn date(text: Str) -> Date { Date.parse(text) else panic("that isn't a date") }

pub fn northern(year: Int) -> Spring { Spring { year, hemisphere: :north } }

pub fn complete(day: Str, minutes: Minutes, accepted: List<Text> = []) -> Walk {
  Walk { date: date(day), minutes, is_complete: true, accepted }
}

pub fn incomplete(day: Str, minutes: Minutes, accepted: List<Text> = []) -> Walk {
  Walk { date: date(day), minutes, is_complete: false, accepted }
}
