// Finds the fills that a tank's visits have measured.
import time { Date }
import ./seasons { Days }
import ./tanks { Tank, Visit }

// Households change, so a fill is forgotten after two years, unless it's one of the last three.
const days_remembered = 730
const fills_always_remembered = 3

// The stretch from one day that a tank was left empty to the next. All that flowed in over it was
// pumped out over it, so `liters` is a measurement and not a guess.
pub data Fill { from: Date, to: Date, liters: Int }

pub fn Fill.days(self) -> Days { Days.between(@from, @to) }

// The tank's latest fills, oldest first.
pub fn of(tank: Tank) -> List<Fill> {
  // A partial emptying neither begins a fill nor ends one, but its liters count toward it.
  claim every fill in result { is_empty_to_empty(tank, fill) }
  claim are_in_order(result)

  // No fill is missed, unless it's two years older than the latest and three came after it.
  claim every from: Date {
    every to: Date {
      if was_measured(tank, from, to) {
        any fill in result { fill.from == from and fill.to == to } or is_forgotten(to, result)
      }
    }
  }

  // And one that old isn't kept.
  claim every i, fill in result { not is_forgotten(fill.to, result[i + 1..]) }

  recent(all_of(tank))
}

fn all_of(tank: Tank) -> List<Fill> {
  claim every fill in result { is_empty_to_empty(tank, fill) }
  claim are_in_order(result)
  claim every from: Date {
    every to: Date {
      if was_measured(tank, from, to) {
        any fill in result { fill.from == from and fill.to == to }
      }
    }
  }

  empties = tank.history().filter(visit => visit.is_left_empty)
  prove every j, later in empties {
    every earlier in empties[..j] { earlier.day <= later.day }
  }

  prove every visit in empties { tank.was_left_empty(visit.day) }
  var found = List<Fill>()
  for i in 1..empties.size {
    invariant every fill in found {
      is_empty_to_empty(tank, fill) and fill.to <= empties[i - 1].day
    }

    invariant every from: Date {
      every to: Date {
        if was_measured(tank, from, to) and to <= empties[i - 1].day {
          any fill in found { fill.from == from and fill.to == to }
        }
      }
    }

    prove every visit in tank.visits {
      not (visit.is_left_empty and empties[i - 1].day < visit.day < empties[i].day)
    }

    if measure(tank, empties[i - 1].day, empties[i].day) is some(fill) { found.push(fill) }
  }

  found
}

fn recent(fills: [Fill]) -> List<Fill> {
  proved require are_in_order(fills)
  claim result.size <= fills.size and result == fills[fills.size - result.size..]
  claim every fill in fills[..fills.size - result.size] { is_forgotten(fill.to, result) }
  claim every i, fill in result { not is_forgotten(fill.to, result[i + 1..]) }

  latest = fills.last() else return []
  count = fills.count(fill => time.days_between(fill.to, latest.to) < days_remembered)
  prove every i, fill in fills {
    time.days_between(fill.to, latest.to) < days_remembered or count < fills.size - i
  } by {
    prove every earlier in fills[..i + 1] { time.days_between(earlier.to, fill.to) >= 0 } by {
      time.epoch_day_is_monotonic(fill.to, earlier.to)
    }

    prove fills == fills[..i + 1] + fills[i + 1..]
    prove time.days_between(fill.to, latest.to) < days_remembered
      or fills[..i + 1].count(it => time.days_between(it.to, latest.to) < days_remembered) == 0
  }

  fills[max(0, fills.size - max(count, fills_always_remembered))..]
}

spec fn is_empty_to_empty(tank: Tank, fill: Fill) -> Bool {
  was_measured(tank, fill.from, fill.to)
    and fill.liters
      == tank.visits.sum(it => if fill.from < it.day <= fill.to { it.liters else 0 } else { 0 })
}

// The tank was left empty on both days and on none between, and every volume in that time is known.
spec fn was_measured(tank: Tank, from: Date, to: Date) -> Bool {
  from < to
    and tank.was_left_empty(from)
    and tank.was_left_empty(to)
    and every visit in tank.visits {
      if from < visit.day <= to {
        visit.liters is not none and (visit.day == to or not visit.is_left_empty)
      }
    }
}

// No two overlap, so no liter is counted twice.
spec fn are_in_order(fills: [Fill]) -> Bool {
  every j, later in fills {
    later.from < later.to and every earlier in fills[..j] { earlier.to <= later.from }
  }
}

// Whether a fill that ended on this day is too old to count, beside the ones that came after it.
spec fn is_forgotten(ended: Date, later: [Fill]) -> Bool {
  later.size >= 3
    and ended <= later[0].from
    and time.days_between(ended, later[later.size - 1].to) >= 730
}

fn visits_between(tank: Tank, after: Date, through: Date) -> List<Visit> {
  tank.visits.filter(visit => after < visit.day <= through)
}

// There's no measurement if any of the volumes is unknown.
fn measure(tank: Tank, from: Date, to: Date) -> Fill? {
  claim if result is some(fill) {
    fill.from == from
      and fill.to == to
      and from < to
      and fill.liters
        == tank.visits.sum(it => if from < it.day <= to { it.liters else 0 } else { 0 })
      and every visit in tank.visits {
        if from < visit.day <= to { visit.liters is not none }
      }
  }

  claim if was_measured(tank, from, to) { result is not none }

  visits = visits_between(tank, from, to)
  if visits.is_empty() or visits.any(visit => visit.liters is none) { return none }
  Fill { from, to, liters: visits.sum(visit => visit.liters else 0) }
}
