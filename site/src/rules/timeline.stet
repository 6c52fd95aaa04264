// A tank's estimated level over time, as points for a chart to join up.
import time { Date }
import ./levels { Level }
import ./seasons { Rates }
import ./tanks { Tank }

// The line from the first visit on or after `from`, through `to`. It goes straight to what each
// visit left, and between visits it bends only where a season changes or the tank is full.
pub fn points(tank: Tank, rates: Rates, today: Date, from: Date, to: Date) -> List<Level> {
  // The line touches the bottom only on a day when the tank was left empty.
  claim every point in result { point.liters > 0 or tank.was_left_empty(point.day) }

  after_visits = levels.after_visits(tank, rates, today).filter(level => from <= level.day <= to)
  prove every point in after_visits { point.liters > 0 or tank.was_left_empty(point.day) }
  prove every j, later in after_visits {
    every earlier in after_visits[..j] { earlier.day <= later.day }
  }

  var line = List<Level>()
  for i, start in after_visits {
    invariant every point in line { point.liters > 0 or tank.was_left_empty(point.day) }

    end = after_visits.get(i + 1)?.day else to
    prove start.day <= end
    line.push(start)
    for day in bends(start, end, tank, rates) + [end] {
      proof time.epoch_day_is_monotonic(start.day, day)
      line.push(Level { day, liters: start.on(day, tank.size, rates) })
    }
  }

  line
}

fn bends(start: Level, end: Date, tank: Tank, rates: Rates) -> List<Date> {
  claim every day in result { start.day < day < end }

  days = rains_between(start.day, end).flat_map(((first, after)) => [first, after])
  (days + [start.full_on(tank.size, rates)]).filter(day => start.day < day < end).sorted()
}

// The wet stretches between two days, each cut to fit.
pub fn rains_between(from: Date, to: Date) -> List<(Date, Date)> {
  var found = List<(Date, Date)>()
  for year in from.year..=to.year {
    (first, after) = seasons.rains_of(year)
    if first < to and from < after { found.push((max(first, from), min(after, to))) }
  }

  found
}
