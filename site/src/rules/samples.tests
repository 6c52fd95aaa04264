// Short ways to write the values that the tests need.
import time { Date }
import ./tanks { Tank, Visit }

pub fn date(text: Str) -> Date { Date.parse(text) else panic("that isn't a date") }

pub fn days_after(day: Date, count: Int) -> Date {
  day.plus_days(count) else panic("that's off the calendar")
}

pub fn emptied(day: Str, liters: Int) -> Visit {
  Visit { id: 0, day: date(day), truck: 1, liters, is_left_empty: true }
}

pub fn partly_emptied(day: Str, liters: Int) -> Visit {
  Visit { ..emptied(day, liters), is_left_empty: false }
}

// A septic tank of 4,000 liters, which ten people use.
pub fn tank_with(visits: List<Visit>) -> Tank {
  Tank { id: 1, kind: :septic, size: 4000, people: 10, hose: 10, visits }
}
