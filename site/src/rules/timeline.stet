// A tank's estimated level over time, as points for a chart to join up.
import time { Date }
import ./levels { Level }
import ./seasons { Rates }
import ./tanks { Tank }

// The line from the first visit on or after `from`, through `to`. It drops straight down at each
// visit, and between visits it bends only where a season changes or the tank is full.
pub fn points(tank: Tank, rates: Rates, from: Date, to: Date) -> List<Level> {
  after_visits = levels.after_visits(tank, rates).filter(level => from <= level.day <= to)
  var line = List<Level>()
  for i, start in after_visits {
    end = after_visits.get(i + 1)?.day else to
    line.push(start)
    for day in bends(start, end, tank, rates) + [end] {
      line.push(Level { day, liters: start.on(day, tank.size, rates) })
    }
  }

  line
}

fn bends(start: Level, end: Date, tank: Tank, rates: Rates) -> List<Date> {
  days = rains_between(start.day, end).flat_map(((first, after)) => [first, after])
  (days + [start.full_on(tank.size, rates)]).filter(day => start.day < day < end).sorted()
}

// The wet stretches between two days, each cut to fit.
pub fn rains_between(from: Date, to: Date) -> List<(Date, Date)> {
  var found = List<(Date, Date)>()
  for year in from.year..=to.year {
    (first, after) = seasons.rains_of(year)
    if first < to and from < after { found.push((max(first, from), min(after, to))) }
  }

  found
}
