// How much is in a tank, as far as its visits and its filling rates can tell.
import time { Date }
import ./seasons { Rates }
import ./tanks { Tank, TankSize, Visit }

const last_day_number = Date { year: 9999, month: 12, day: 31 }.day_number()

// What was in the tank as the truck drove away.
pub data Level { day: Date, liters: Size }

// What the tank holds on a later day, if no truck comes in between.
pub fn Level.on(self, day: Date, size: TankSize, rates: Rates) -> Size {
  claim min(@liters, size) <= result <= size

  min(@liters + rates.inflow(@day, day), size)
}

// What a partial emptying leaves. `expected` is what the tank was thought to hold before it.
fn left_after(removed: Int, expected: Size, size: TankSize) -> Size {
  // If the truck took all that was expected and still left some, the estimate was too low. The safe
  // guess is then that the tank was full.
  before = if removed < expected { expected } else { size }

  // Even when the sum says that next to nothing is left, the driver has seen otherwise.
  max(before - removed, size / 10)
}

// The level after each visit in the tank's history. `unraised` are the rates before partial
// emptyings raised them. A surprise is judged by those, since the raised ones were made to fit it,
// and would have each visit leave the tank all but empty.
pub fn after_visits(tank: Tank, rates: Rates, unraised: Rates) -> List<Level> {
  spec history = tank.history()
  claim result.size == history.size

  // Only a visit that left the tank empty is a fresh start.
  claim every i, level in result {
    level.day == history[i].day and (level.liters == 0) == history[i].is_left_empty
  }

  // Any other visit makes no more room than the liters that it took. It gets credit for all of
  // them, unless that would leave less than the unraised rates do.
  claim every i in 1..result.size {
    rest = result[i - 1].on(history[i].day, tank.size, rates) - (history[i].liters else 0)
    history[i].is_left_empty or result[i].liters == max(rest, replay(tank, unraised)[i].liters)
  }

  // That goes for a first visit too, and the level never falls below a tenth of the tank.
  claim if history.first() is some(first) and not first.is_left_empty {
    result[0].liters >= tank.size - (first.liters else 0)
  }

  claim every i, level in result {
    history[i].is_left_empty or tank.size / 10 <= level.liters <= tank.size
  }

  // However low the rates are, the tank has no more room after a partial emptying than the truck
  // made, unless another truck came in the three days before.
  claim every i, visit in history {
    if not visit.is_left_empty and visit.liters is some(removed) {
      result[i].liters >= tank.size - removed
        or i > 0 and time.days_between(history[i - 1].day, visit.day) <= 3
    }
  }

  var levels = replay(tank, unraised)
  for i, visit in tank.history() {
    if i == 0 or visit.is_left_empty { continue }
    rest = levels[i - 1].on(visit.day, tank.size, rates) - (visit.liters else 0)
    levels[i].liters = max(rest, levels[i].liters)
  }

  levels
}

// The level after each visit, by one set of rates. Nothing is known of the time before the first,
// so the tank is taken to have been full.
fn replay(tank: Tank, rates: Rates) -> List<Level> {
  spec history = tank.history()
  claim result.size == history.size

  // Only a visit that left the tank empty is a fresh start.
  claim every i, level in result {
    level.day == history[i].day and (level.liters == 0) == history[i].is_left_empty
  }

  // Any other visit makes no more room than the liters that it took.
  claim every i in 1..result.size {
    history[i].is_left_empty
      or result[i].liters
        >= result[i - 1].on(history[i].day, tank.size, rates) - (history[i].liters else 0)
  }

  // That goes for a first visit too, and the level never falls below a tenth of the tank.
  claim if history.first() is some(first) and not first.is_left_empty {
    result[0].liters >= tank.size - (first.liters else 0)
  }

  claim every i, level in result {
    history[i].is_left_empty or tank.size / 10 <= level.liters <= tank.size
  }

  // Otherwise it gets credit for all that it took, so the rule isn't kept by always saying "full".
  claim every i in 1..result.size {
    rest = result[i - 1].on(history[i].day, tank.size, rates) - (history[i].liters else 0)
    history[i].is_left_empty or rest < tank.size / 10 or result[i].liters == rest
  }

  // Nothing flows in between one day's trips, so the tank has room for all that they took.
  claim every i, level in result {
    level.liters <= max(tank.size - taken_on(level.day, history[..i + 1]), tank.size / 10)
  }

  // A day's trips are one job, so these are what was expected before its first, and their total.
  var levels = List<Level>(), expected: Size = tank.size, removed = 0
  for at, visit in tank.history() {
    invariant levels.size == at and expected <= tank.size and removed >= 0
    invariant if at == 0 {
      expected == tank.size and removed == 0
    } else {
      removed >= taken_on(history[at - 1].day, history[..at])
        and (history[at - 1].is_left_empty
          or levels[at - 1].liters == left_after(removed, expected, tank.size))
    }

    if levels.last() is some(last) and last.day != visit.day {
      expected = last.on(visit.day, tank.size, rates)
      removed = 0
      prove every earlier in history[..at] { earlier.day != visit.day }
      prove taken_on(visit.day, history[..at]) == 0
    }

    // A volume that nobody knows earns the tank no room.
    removed += visit.liters else 0
    liters = if visit.is_left_empty { 0 } else { left_after(removed, expected, tank.size) }
    levels.push(Level { day: visit.day, liters })
  }

  levels
}

spec fn taken_on(day: Date, visits: [Visit]) -> Int {
  visits.sum(it => if it.day == day { it.liters else 0 } else { 0 })
}

// The level after the latest visit, if there has been one.
pub fn latest(tank: Tank, rates: Rates, unraised: Rates) -> Level? {
  claim result == after_visits(tank, rates, unraised).last()
  claim (result is none) == tank.visits.is_empty()
  claim if result is some(last) {
    any visit in tank.visits { visit.day == last.day }
      and every visit in tank.visits { visit.day <= last.day }
  }

  // It's zero just when the tank was left empty on that day.
  claim if result is some(last) { (last.liters == 0) == tank.was_left_empty(last.day) }

  // However many partial emptyings there have been, they make no more room than they took.
  claim every from: Date {
    if result is some(last) and is_never_emptied_after(from, tank.visits) {
      last.liters >= least_left(from, last.day, tank.visits, tank.size, rates)
    }
  }

  levels = after_visits(tank, rates, unraised)
  prove every from: Date {
    if levels.last() is some(last) and is_never_emptied_after(from, tank.visits) {
      last.liters >= least_left(from, last.day, tank.visits, tank.size, rates)
    }
  } by {
    nothing_is_forgotten(from, tank.history(), levels, tank.size, rates, levels.size - 1)

    // The order of the visits makes no difference to what they took.
    prove taken_after(from, tank.history()) == taken_after(from, tank.visits)
  }

  levels.last()
}

pub spec fn is_never_emptied_after(from: Date, visits: [Visit]) -> Bool {
  every visit in visits { not (visit.is_left_empty and visit.day > from) }
}

// What flowed in between two days, up to the brim, less all that was pumped out after the first.
pub spec fn least_left(from: Date, to: Date, visits: [Visit], size: TankSize, rates: Rates) -> Int {
  min(rates.inflow(from, to), size) - taken_after(from, visits)
}

spec fn taken_after(from: Date, visits: [Visit]) -> Int {
  visits.sum(it => if it.day > from { it.liters else 0 } else { 0 })
}

// Goes through the visits up to `at`, given what `after_visits` claims of each one.
proof fn nothing_is_forgotten(
  from: Date,
  history: [Visit],
  levels: [Level],
  size: TankSize,
  rates: Rates,
  at: Int,
) {
  require 0 <= at < levels.size and levels.size == history.size
  require is_never_emptied_after(from, history)
  require every i, level in levels { level.day == history[i].day }
  require every i in 1..history.size { history[i - 1].day <= history[i].day }
  require history[0].is_left_empty or levels[0].liters >= size - (history[0].liters else 0)
  require every i in 1..levels.size {
    history[i].is_left_empty
      or levels[i].liters
        >= levels[i - 1].on(history[i].day, size, rates) - (history[i].liters else 0)
  }

  claim levels[at].liters >= least_left(from, levels[at].day, history[..at + 1], size, rates)

  if at > 0 {
    (before, day) = (history[at - 1].day, history[at].day)
    nothing_is_forgotten(from, history, levels, size, rates, at - 1)
    if day > from {
      if before > from {
        seasons.stretches_add_up(rates, from, before, day)
      } else {
        seasons.stretches_add_up(rates, before, from, day)
      }
    }
  }
}

// The first day on which the tank is full, or the calendar's last if it isn't full by then.
pub fn Level.full_on(self, size: TankSize, rates: Rates) -> Date {
  claim is_first_full_day(result, self, size, rates)

  // A tank gains at least a liter a day, so it's full after `size` days.
  var low: time.DayNumber = @day.day_number()
  var high: time.DayNumber = min(low + size, last_day_number)
  while low < high {
    invariant @day.day_number() <= low <= high
    invariant high == last_day_number
      or @liters + rates.inflow(@day, Date.from_day_number(high)) >= size
    invariant low == @day.day_number()
      or @liters + rates.inflow(@day, Date.from_day_number(low - 1)) < size

    middle = low + (high - low) / 2
    if @on(Date.from_day_number(middle), size, rates) == size {
      high = middle
    } else {
      low = middle + 1
    }
  }

  prove every day: Date {
    if @day.day_number() <= day.day_number() < low { @liters + rates.inflow(@day, day) < size }
  } by {
    seasons.stretches_add_up(rates, @day, day, Date.from_day_number(low - 1))
  }

  Date.from_day_number(low)
}

// What was left, with what has flowed in since, fills the tank on `full_on` and on no earlier day.
pub spec fn is_first_full_day(full_on: Date, start: Level, size: TankSize, rates: Rates) -> Bool {
  time.days_between(start.day, full_on) >= 0
    and (start.liters + rates.inflow(start.day, full_on) >= size
      or full_on.day_number() == last_day_number)
    and every day: Date {
      if time.days_between(start.day, day) >= 0 and time.days_between(day, full_on) > 0 {
        start.liters + rates.inflow(start.day, day) < size
      }
    }
}
