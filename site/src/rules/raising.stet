// Raises a tank's rates to have supplied what was pumped out where no fill was measured.
import time { Date }
import ./fills { Fill }
import ./seasons { Days, Rates }
import ./tanks { Tank, TankSize, Visit }

// Raises the rates if more has been pumped out than they could have brought in. Without this, a
// tank that's only ever partly emptied could overflow time after time, and teach the book nothing.
// The same goes for the known liters of a fill that blank ones leave unmeasured. What these showed
// stands until one of the `counted` fills ends after them.
pub fn keep_up(rates: Rates, tank: Tank, counted: [Fill]) -> Rates {
  claim result.wet >= rates.wet and result.dry >= rates.dry
  claim result == rates or has_partial_or_blank(tank)

  history = tank.history()
  measured_to = counted.last()?.to
  unmeasured = history[history.find_last_where(visit => visit.day == measured_to) else 0..]
  var raised = rates
  for run in runs_in(unmeasured, tank) {
    raised = faster_of(raised, raised_to_supply(run, tank.size, rates))
  }

  raised
}

// Cuts the visits into runs, with a new one at each full emptying. A run stops short of the next,
// unless they make a fill with blank liters. Nothing else has measured that fill, so its run takes
// in all of its last day too.
fn runs_in(visits: [Visit], tank: Tank) -> List<[Visit]> {
  proved require every visit in visits { tank.visits.has(visit) }
  claim has_partial_or_blank(tank) or every run in result { run.size <= 1 }

  var runs = List<[Visit]>(), start = 0
  for i in 1..visits.size {
    if not visits[i].is_left_empty { continue }
    (from, to) = (visits[start].day, visits[i].day)
    if visits[start].is_left_empty and has_blank_liters(tank, from, to) {
      runs.push(visits[start..visits.partition_point(visit => visit.day <= to)])
    } else {
      runs.push(visits[start..i])
    }

    start = i
  }

  runs.push(visits[start..])
  runs
}

fn has_blank_liters(tank: Tank, after: Date, through: Date) -> Bool {
  tank.visits.any(visit => after < visit.day <= through and visit.liters is none)
}

// Each stretch between two of the visits is tried, since a long one may include time that the tank
// stood full. Unless it was left empty, it may have been full as the stretch began.
fn raised_to_supply(run: [Visit], size: TankSize, rates: Rates) -> Rates {
  claim if run.size <= 1 { result == rates }

  var raised = rates
  for i, first in run {
    var least = if first.is_left_empty { 0 } else { (first.liters else 0) - size }
    for last in run[i + 1..] {
      least += last.liters else 0
      raised = faster_of(raised, raised_to_bring(least, Days.between(first.day, last.day), rates))
    }
  }

  raised
}

fn faster_of(ours: Rates, theirs: Rates) -> Rates {
  Rates { wet: max(ours.wet, theirs.wet), dry: max(ours.dry, theirs.dry) }
}

// It has a partial emptying, or a visit with blank liters since it was first left empty.
pub spec fn has_partial_or_blank(tank: Tank) -> Bool {
  any visit in tank.visits {
    not visit.is_left_empty
      or visit.liters is none
        and any start in tank.visits { start.is_left_empty and start.day < visit.day }
  }
}

// Raises both rates in proportion, if they'd bring less than these liters in these days.
pub fn raised_to_bring(liters: Int, days: Days, rates: Rates) -> Rates {
  claim result.wet >= rates.wet and result.dry >= rates.dry
  claim can_bring(result, liters, days.wet, days.dry)

  expected = days.wet * rates.wet + days.dry * rates.dry
  if expected == 0 or liters <= expected { return rates }
  wet = (rates.wet * liters).ceil_div(expected)
  dry = (rates.dry * liters).ceil_div(expected)

  // Each rate grows by at least liters / expected, and so the inflow does too.
  prove wet * expected >= rates.wet * liters and dry * expected >= rates.dry * liters
  prove (days.wet * wet + days.dry * dry) * expected >= expected * liters
  prove days.wet * wet + days.dry * dry >= liters
  Rates { wet: min(wet, seasons.max_rate), dry: min(dry, seasons.max_rate) }
}

// The rates bring in at least these liters, unless there are no days or a rate is at its limit.
pub spec fn can_bring(rates: Rates, liters: Int, wet_days: Int, dry_days: Int) -> Bool {
  opaque
  wet_days * rates.wet + dry_days * rates.dry >= liters
    or wet_days + dry_days == 0
    or max(rates.wet, rates.dry) == 100_000
}
