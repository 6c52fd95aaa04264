// Short ways to write the values that the tests need.
import time { Date }
import ./fills { Fill }
import ./tanks { Tank, Visit }

pub fn date(text: Str) -> Date { Date.parse(text) else panic("that isn't a date") }

pub fn march(day: Int) -> Date { date("2027-03-{day.zero_pad(2)}") }

pub fn days_after(day: Date, count: Int) -> Date {
  day.plus_days(count) else panic("that's off the calendar")
}

pub fn emptied(day: Str, liters: Int) -> Visit {
  Visit { id: 0, day: date(day), truck: 1, liters, is_left_empty: true }
}

pub fn partly_emptied(day: Str, liters: Int) -> Visit {
  Visit { ..emptied(day, liters), is_left_empty: false }
}

// Someone else's truck came, and nobody knows how many liters it took.
pub fn emptied_by_another(day: Str) -> Visit {
  Visit { id: 0, day: date(day), truck: none, liters: none, is_left_empty: true }
}

pub fn partly_emptied_by_another(day: Str) -> Visit {
  Visit { ..emptied_by_another(day), is_left_empty: false }
}

pub fn fill(from: Str, to: Str, liters: Int) -> Fill {
  Fill { from: date(from), to: date(to), liters }
}

// A septic tank of 4,000 liters, which ten people use.
pub fn tank_with(visits: List<Visit>) -> Tank {
  Tank { id: 1, kind: :septic, size: 4000, people: 10, hose: 10, visits }
}

// Visits that measure three fills at exactly these rates: 242 dry days, 123 wet and 61 dry. The
// last leaves the tank empty on January 1, 2027.
pub fn seasoned_visits(wet: Int, dry: Int) -> List<Visit> {
  [
    emptied("2025-11-01", 4000),
    emptied("2026-07-01", 242 * dry),
    emptied("2026-11-01", 123 * wet),
    emptied("2027-01-01", 61 * dry),
  ]
}
