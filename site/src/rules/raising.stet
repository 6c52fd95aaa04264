// Raises a tank's rates to have supplied what was pumped out where no fill was measured.
import time { Date }
import ./fills { Fill }
import ./seasons { Days, Rates }
import ./tanks { Tank, Visit }

// Raises the rates if more has been pumped out than they could have brought in. Without this, a
// tank that's only ever partly emptied could overflow time after time, and teach the book nothing.
// The same goes for the known liters of a fill that blank ones leave unmeasured. What these showed
// stands until one of the `counted` fills ends after them.
pub fn keep_up(rates: Rates, tank: Tank, counted: [Fill]) -> Rates {
  claim result.wet >= rates.wet and result.dry >= rates.dry
  claim result == rates or has_partial_or_blank(tank)

  history = tank.history()
  measured_to = counted.last()?.to
  unmeasured = history[history.find_last_where(visit => visit.day == measured_to) else 0..]
  blank_ends = ends_of_blank_fills(tank, unmeasured.filter(visit => visit.is_left_empty))

  // Each stretch between two visits is tried, since a long one may include time that the tank stood
  // full. Unless it was left empty, it may have been full as the stretch began.
  var raised = rates
  for i, first in unmeasured {
    var least = if first.is_left_empty { 0 } else { (first.liters else 0) - tank.size }
    end = unmeasured[i + 1..].first_where(visit => visit.is_left_empty)?.day
    for last in unmeasured[i + 1..] {
      if end is some(day) and last.day > day { break }
      if last.is_left_empty and not blank_ends.has(last.day) { break }
      least += last.liters else 0
      needed = raised_to_bring(least, Days.between(first.day, last.day), rates)
      raised = Rates { wet: max(raised.wet, needed.wet), dry: max(raised.dry, needed.dry) }
    }
  }

  raised
}

// The last day of each fill between these emptyings that has blank liters.
fn ends_of_blank_fills(tank: Tank, empties: [Visit]) -> List<Date> {
  proved require every visit in empties { visit.is_left_empty and tank.visits.has(visit) }
  claim result.is_empty() or has_partial_or_blank(tank)

  var ends = List<Date>()
  for i in 1..empties.size {
    (from, to) = (empties[i - 1].day, empties[i].day)
    if fills.visits_between(tank, from, to).any(visit => visit.liters is none) { ends.push(to) }
  }

  ends
}

// It has a partial emptying, or a visit with blank liters since it was first left empty.
pub spec fn has_partial_or_blank(tank: Tank) -> Bool {
  any visit in tank.visits {
    not visit.is_left_empty
      or visit.liters is none
        and any start in tank.visits { start.is_left_empty and start.day < visit.day }
  }
}

// Raises both rates in proportion, if they'd bring less than these liters in these days.
pub fn raised_to_bring(liters: Int, days: Days, rates: Rates) -> Rates {
  claim result.wet >= rates.wet and result.dry >= rates.dry
  claim can_bring(result, liters, days.wet, days.dry)

  expected = days.wet * rates.wet + days.dry * rates.dry
  if expected == 0 or liters <= expected { return rates }
  wet = (rates.wet * liters).ceil_div(expected)
  dry = (rates.dry * liters).ceil_div(expected)

  // Each rate grows by at least liters / expected, and so the inflow does too.
  prove wet * expected >= rates.wet * liters and dry * expected >= rates.dry * liters
  prove (days.wet * wet + days.dry * dry) * expected >= expected * liters
  prove days.wet * wet + days.dry * dry >= liters
  Rates { wet: min(wet, seasons.max_rate), dry: min(dry, seasons.max_rate) }
}

// The rates bring in at least these liters, unless there are no days or a rate is at its limit.
pub spec fn can_bring(rates: Rates, liters: Int, wet_days: Int, dry_days: Int) -> Bool {
  opaque
  wet_days * rates.wet + dry_days * rates.dry >= liters
    or wet_days + dry_days == 0
    or max(rates.wet, rates.dry) == 100_000
}
