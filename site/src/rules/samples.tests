// Short ways to write the values that the tests need.
import time { Date }

pub fn date(text: Str) -> Date { Date.parse(text) else panic("that isn't a date") }

pub fn days_after(day: Date, count: Int) -> Date {
  day.plus_days(count) else panic("that's off the calendar")
}
