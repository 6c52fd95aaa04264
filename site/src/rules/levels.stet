// How much is in a tank, as far as its visits and its filling rates can tell.
import time { Date }
import ./seasons { Rates }
import ./tanks { Tank, TankSize, Visit }

const last_day_number = Date { year: 9999, month: 12, day: 31 }.day_number()

// What was in the tank as the truck drove away.
pub data Level { day: Date, liters: Size }

// What the tank holds on a later day, if no truck comes in between.
pub fn Level.on(self, day: Date, size: TankSize, rates: Rates) -> Size {
  claim min(@liters, size) <= result <= size

  min(@liters + rates.inflow(@day, day), size)
}

// `expected` is what the tank was thought to hold as the truck arrived.
fn left_after(visit: Visit, expected: Size, size: TankSize) -> Size {
  claim (result == 0) == visit.is_left_empty
  claim visit.is_left_empty or result >= expected - (visit.liters else 0)

  if visit.is_left_empty { return 0 }

  // A volume that nobody knows earns the tank no room.
  removed = visit.liters else 0

  // If the truck took all that was expected and still left some, the estimate was too low. The safe
  // guess is then that the tank was full.
  before = if removed < expected { expected } else { size }

  // Even when the sum says that next to nothing is left, the driver has seen otherwise.
  max(before - removed, size / 10)
}

// The level after each visit in the tank's history. Nothing is known of the time before the first,
// so the tank is taken to have been full.
pub fn after_visits(tank: Tank, rates: Rates) -> List<Level> {
  spec history = tank.history()
  claim result.size == history.size

  // Only a visit that left the tank empty is a fresh start.
  claim every i, level in result {
    level.day == history[i].day and (level.liters == 0) == history[i].is_left_empty
  }

  // Any other visit makes no more room than the liters that it took.
  claim every i in 1..result.size {
    history[i].is_left_empty
      or result[i].liters
        >= result[i - 1].on(history[i].day, tank.size, rates) - (history[i].liters else 0)
  }

  var levels = List<Level>()
  for visit in tank.history() {
    expected = levels.last()?.on(visit.day, tank.size, rates) else tank.size
    levels.push(Level { day: visit.day, liters: left_after(visit, expected, tank.size) })
  }

  levels
}

// The first day on which the tank is full, or the calendar's last if it isn't full by then.
pub fn Level.full_on(self, size: TankSize, rates: Rates) -> Date {
  claim is_first_full_day(result, self, size, rates)

  // A tank gains at least a liter a day, so it's full after `size` days.
  var low: time.DayNumber = @day.day_number()
  var high: time.DayNumber = min(low + size, last_day_number)
  proof time.date_round_trip_from_day(high)
  while low < high {
    invariant @day.day_number() <= low <= high
    invariant high == last_day_number
      or @liters + rates.inflow(@day, Date.from_day_number(high)) >= size
    invariant low == @day.day_number()
      or @liters + rates.inflow(@day, Date.from_day_number(low - 1)) < size

    middle = low + (high - low) / 2
    if @on(Date.from_day_number(middle), size, rates) == size {
      high = middle
    } else {
      low = middle + 1
    }
  }

  prove every day: Date {
    if @day.day_number() <= day.day_number() < low { @liters + rates.inflow(@day, day) < size }
  } by {
    seasons.stretches_add_up(rates, @day, day, Date.from_day_number(low - 1))
  }

  Date.from_day_number(low)
}

// What was left, with what has flowed in since, fills the tank on `full_on` and on no earlier day.
pub spec fn is_first_full_day(full_on: Date, start: Level, size: TankSize, rates: Rates) -> Bool {
  time.days_between(start.day, full_on) >= 0
    and (start.liters + rates.inflow(start.day, full_on) >= size
      or full_on.day_number() == last_day_number)
    and every day: Date {
      if time.days_between(start.day, day) >= 0 and time.days_between(day, full_on) > 0 {
        start.liters + rates.inflow(start.day, day) < size
      }
    }
}
