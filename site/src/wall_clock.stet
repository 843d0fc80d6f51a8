// The computer's date. It's a port because a test's own clock can't jump, as a real one does after
// a sleep.
import locale
import time { Date }

pub port WallClock {
  today() -> Date
}

pub data BrowserClock {}

pub BrowserClock is WallClock {
  fn today(self) -> Date {
    locale.local_date(Clock.now()) else panic("the clock is out of range")
  }
}
