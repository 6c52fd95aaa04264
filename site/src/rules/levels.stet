// How much is in a tank, as far as its visits and its filling rates can tell.
import time { Date }
import ./seasons { Rates }
import ./tanks { Tank, TankSize, Visit }

const last_day_number = Date { year: 9999, month: 12, day: 31 }.day_number()

// Partial emptyings that are further apart than this are separate jobs.
const most_days_between_trips = 3

// What was in the tank as the truck drove away.
pub data Level { day: Date, liters: Size }

// What the tank holds on a later day, if no truck comes in between.
pub fn Level.on(self, day: Date, size: TankSize, rates: Rates) -> Size {
  claim min(@liters, size) <= result <= size

  min(@liters + rates.inflow(@day, day), size)
}

// The level after each visit in the tank's history.
pub fn after_visits(tank: Tank, rates: Rates, today: Date) -> List<Level> {
  spec history = tank.history()
  claim result.size == history.size

  // Only a visit that left the tank empty is a fresh start.
  claim every i, level in result {
    level.day == history[i].day and (level.liters == 0) == history[i].is_left_empty
  }

  // Any other visit found the tank full, unless its liters are blank or it carries on a job. A day
  // in the future always starts full. The liters come off what was found, and leave at least a
  // tenth.
  claim every i, visit in history {
    found = if i > 0
        and (visit.day <= today or visit.day == history[i - 1].day)
        and (visit.liters is none or is_same_job(history[..i], visit.day)) {
      result[i - 1].on(visit.day, tank.size, rates)
    } else {
      tank.size
    }

    visit.is_left_empty or result[i].liters == max(found - (visit.liters else 0), tank.size / 10)
  }

  // So it makes no more room than the liters that it took.
  claim every i in 1..result.size {
    history[i].is_left_empty
      or result[i].liters
        >= result[i - 1].on(history[i].day, tank.size, rates) - (history[i].liters else 0)
  }

  // However low the rates are, the tank has no more room after a partial emptying than the truck
  // made, unless another truck came in the three days before.
  claim every i, visit in history {
    if not visit.is_left_empty and visit.liters is some(removed) {
      result[i].liters >= tank.size - removed
        or i > 0 and time.days_between(history[i - 1].day, visit.day) <= 3
    }
  }

  // That goes for a first visit too, and the level never falls below a tenth of the tank.
  claim if history.first() is some(first) and not first.is_left_empty {
    result[0].liters >= tank.size - (first.liters else 0)
  }

  claim every i, level in result {
    history[i].is_left_empty or tank.size / 10 <= level.liters <= tank.size
  }

  // Nothing flows in between one day's trips, so the tank has room for all that they took.
  claim every i, level in result {
    level.liters <= max(tank.size - taken_on(level.day, history[..i + 1]), tank.size / 10)
  }

  visits = tank.history()
  var levels = List<Level>()
  for at, visit in visits {
    invariant levels.size == at and every i, level in levels { level.day == history[i].day }

    proof a_days_trips_are_one_job(history, at)

    // The expected level is only an estimate, so the safe guess is that the tank was full. That
    // goes for any day in the future too, or recording today's visit could change what that one
    // left, and so lower the level that's shown by more than it removed.
    var before: Size = tank.size
    if levels.last() is some(last)
        and (visit.day <= today or visit.day == last.day)
        and (visit.liters is none or carries_on(visits[..at], visit.day)) {
      before = last.on(visit.day, tank.size, rates)
      prove last.day != visit.day or before <= last.liters
    }

    // Even when the sum says that next to nothing is left, the driver has seen otherwise.
    left = max(before - (visit.liters else 0), tank.size / 10)
    levels.push(Level { day: visit.day, liters: if visit.is_left_empty { 0 } else { left } })
  }

  levels
}

// Whether a partial emptying on this day carries on the job of the visits before it. A day's trips
// count as one, so a blank trip only ends a job if no trip that day has its liters.
fn carries_on(earlier: [Visit], day: Date) -> Bool {
  proved require every j, later in earlier {
    every it in earlier[..j] { it.day <= later.day }
  }

  claim result == is_same_job(earlier, day)

  last = earlier.last_where(it => it.is_left_empty or it.liters is not none) else return false
  not last.is_left_empty
    and time.days_between(last.day, day) <= most_days_between_trips
    and not earlier.any(it => last.day < it.day < day)
}

// A partial emptying with known liters came at most three days earlier. Since then the tank hasn't
// been left empty, and it had no visit on the days between.
spec fn is_same_job(earlier: [Visit], day: Date) -> Bool {
  any i, trip in earlier {
    trip.liters is not none
      and time.days_between(trip.day, day) <= 3
      and every other in earlier[i..] {
        not other.is_left_empty and not (trip.day < other.day < day)
      }
  }
}

spec fn taken_on(day: Date, visits: [Visit]) -> Int {
  visits.sum(it => if it.day == day { it.liters else 0 } else { 0 })
}

// Once a trip's liters are known, each later partial emptying that day carries on its job.
proof fn a_days_trips_are_one_job(history: [Visit], at: Int) {
  require 0 <= at < history.size
  require every j, later in history {
    every earlier in history[..j] {
      earlier.day < later.day
        or earlier.day == later.day and (later.is_left_empty or not earlier.is_left_empty)
    }
  }

  claim history[at].is_left_empty
    or taken_on(history[at].day, history[..at]) == 0
    or history[at - 1].day == history[at].day and is_same_job(history[..at], history[at].day)
}

// The level after the latest visit, if there has been one.
pub fn latest(tank: Tank, rates: Rates, today: Date) -> Level? {
  claim result == after_visits(tank, rates, today).last()
  claim (result is none) == tank.visits.is_empty()
  claim if result is some(last) {
    any visit in tank.visits { visit.day == last.day }
      and every visit in tank.visits { visit.day <= last.day }
  }

  // It's zero just when the tank was left empty on that day.
  claim if result is some(last) { (last.liters == 0) == tank.was_left_empty(last.day) }

  // However many partial emptyings there have been, they make no more room than they took.
  claim every from: Date {
    if result is some(last) and is_never_emptied_after(from, tank.visits) {
      last.liters >= least_left(from, last.day, tank.visits, tank.size, rates)
    }
  }

  levels = after_visits(tank, rates, today)
  prove every from: Date {
    if levels.last() is some(last) and is_never_emptied_after(from, tank.visits) {
      last.liters >= least_left(from, last.day, tank.visits, tank.size, rates)
    }
  } by {
    nothing_is_forgotten(from, tank.history(), levels, tank.size, rates, levels.size - 1)

    // The order of the visits makes no difference to what they took.
    prove taken_after(from, tank.history()) == taken_after(from, tank.visits)
  }

  levels.last()
}

pub spec fn is_never_emptied_after(from: Date, visits: [Visit]) -> Bool {
  every visit in visits { not (visit.is_left_empty and visit.day > from) }
}

// What flowed in between two days, up to the brim, less all that was pumped out after the first.
pub spec fn least_left(from: Date, to: Date, visits: [Visit], size: TankSize, rates: Rates) -> Int {
  min(rates.inflow(from, to), size) - taken_after(from, visits)
}

spec fn taken_after(from: Date, visits: [Visit]) -> Int {
  visits.sum(it => if it.day > from { it.liters else 0 } else { 0 })
}

// Goes through the visits up to `at`, given what `after_visits` claims of each one.
proof fn nothing_is_forgotten(
  from: Date,
  history: [Visit],
  levels: [Level],
  size: TankSize,
  rates: Rates,
  at: Int,
) {
  require 0 <= at < levels.size and levels.size == history.size
  require is_never_emptied_after(from, history)
  require every i, level in levels { level.day == history[i].day }
  require every i in 1..history.size { history[i - 1].day <= history[i].day }
  require history[0].is_left_empty or levels[0].liters >= size - (history[0].liters else 0)
  require every i in 1..levels.size {
    history[i].is_left_empty
      or levels[i].liters
        >= levels[i - 1].on(history[i].day, size, rates) - (history[i].liters else 0)
  }

  claim levels[at].liters >= least_left(from, levels[at].day, history[..at + 1], size, rates)

  if at > 0 {
    (before, day) = (history[at - 1].day, history[at].day)
    nothing_is_forgotten(from, history, levels, size, rates, at - 1)
    if day > from {
      if before > from {
        seasons.stretches_add_up(rates, from, before, day)
      } else {
        seasons.stretches_add_up(rates, before, from, day)
      }
    }
  }
}

// The first day on which the tank is full, or the calendar's last if it isn't full by then.
pub fn Level.full_on(self, size: TankSize, rates: Rates) -> Date {
  claim is_first_full_day(result, self, size, rates)

  // A tank gains at least a liter a day, so it's full after `size` days.
  var low: time.DayNumber = @day.day_number()
  var high: time.DayNumber = min(low + size, last_day_number)
  while low < high {
    invariant high == last_day_number
      or @liters + rates.inflow(@day, Date.from_day_number(high)) >= size
    invariant low == @day.day_number()
      or @liters + rates.inflow(@day, Date.from_day_number(low - 1)) < size

    middle = low + (high - low) / 2
    if @on(Date.from_day_number(middle), size, rates) == size {
      high = middle
    } else {
      low = middle + 1
    }
  }

  prove every day: Date {
    if @day.day_number() <= day.day_number() < low { @liters + rates.inflow(@day, day) < size }
  } by {
    seasons.stretches_add_up(rates, @day, day, Date.from_day_number(low - 1))
  }

  Date.from_day_number(low)
}

// What was left, with what has flowed in since, fills the tank on `full_on` and on no earlier day.
pub spec fn is_first_full_day(full_on: Date, start: Level, size: TankSize, rates: Rates) -> Bool {
  time.days_between(start.day, full_on) >= 0
    and (start.liters + rates.inflow(start.day, full_on) >= size
      or full_on.day_number() == last_day_number)
    and every day: Date {
      if time.days_between(start.day, day) >= 0 and time.days_between(day, full_on) > 0 {
        start.liters + rates.inflow(start.day, day) < size
      }
    }
}
