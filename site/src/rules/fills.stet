// What a tank's own visits say about how fast it fills.
import time { Date }
import ./seasons { Days, Rate, Rates }
import ./tanks { Tank, Visit }

// Households change, so a fill is forgotten after two years, unless it's one of the last three.
const days_remembered = 730
const fills_always_remembered = 3

// The wet factor is how many times faster a tank fills in the rains. This is a rule of thumb.
pub const usual_wet_tenths = 15
const usual_wet_factor = F64(usual_wet_tenths) / 10.0

// The stretch from one day that a tank was left empty to the next. All that flowed in over it was
// pumped out over it, so `liters` is a measurement and not a guess.
pub data Fill { from: Date, to: Date, liters: Int }

pub fn Fill.days(self) -> Days { Days.between(@from, @to) }

// The tank's latest fills, oldest first.
pub fn of(tank: Tank) -> List<Fill> {
  // A partial emptying neither begins a fill nor ends one, but its liters count toward it.
  claim every fill in result { is_empty_to_empty(tank, fill) }
  claim are_in_order(result)

  // No fill is missed, unless it's two years older than the latest and three came after it.
  claim every from: Date {
    every to: Date {
      if was_measured(tank, from, to) {
        any fill in result { fill.from == from and fill.to == to } or is_forgotten(to, result)
      }
    }
  }

  // And one that old isn't kept.
  claim every i, fill in result { not is_forgotten(fill.to, result[i + 1..]) }

  recent(all_of(tank))
}

fn all_of(tank: Tank) -> List<Fill> {
  claim every fill in result { is_empty_to_empty(tank, fill) }
  claim are_in_order(result)
  claim every from: Date {
    every to: Date {
      if was_measured(tank, from, to) {
        any fill in result { fill.from == from and fill.to == to }
      }
    }
  }

  empties = tank.history().filter(visit => visit.is_left_empty)
  prove every j, later in empties {
    every earlier in empties[..j] { earlier.day <= later.day }
  }

  prove every visit in empties { tank.was_left_empty(visit.day) }
  var found = List<Fill>()
  for i in 1..empties.size {
    invariant every fill in found {
      is_empty_to_empty(tank, fill) and fill.to <= empties[i - 1].day
    }

    invariant every from: Date {
      every to: Date {
        if was_measured(tank, from, to) and to <= empties[i - 1].day {
          any fill in found { fill.from == from and fill.to == to }
        }
      }
    }

    prove every visit in tank.visits {
      not (visit.is_left_empty and empties[i - 1].day < visit.day < empties[i].day)
    }

    if measure(tank, empties[i - 1].day, empties[i].day) is some(fill) { found.push(fill) }
  }

  found
}

fn recent(fills: [Fill]) -> List<Fill> {
  proved require are_in_order(fills)
  claim result.size <= fills.size and result == fills[fills.size - result.size..]
  claim every fill in fills[..fills.size - result.size] { is_forgotten(fill.to, result) }
  claim every i, fill in result { not is_forgotten(fill.to, result[i + 1..]) }

  latest = fills.last() else return []
  count = fills.count(fill => time.days_between(fill.to, latest.to) < days_remembered)
  prove every i, fill in fills {
    time.days_between(fill.to, latest.to) < days_remembered or count < fills.size - i
  } by {
    prove every earlier in fills[..i + 1] { time.days_between(earlier.to, fill.to) >= 0 } by {
      time.epoch_day_is_monotonic(fill.to, earlier.to)
    }

    prove fills == fills[..i + 1] + fills[i + 1..]
    prove time.days_between(fill.to, latest.to) < days_remembered
      or fills[..i + 1].count(it => time.days_between(it.to, latest.to) < days_remembered) == 0
  }

  fills[max(0, fills.size - max(count, fills_always_remembered))..]
}

spec fn is_empty_to_empty(tank: Tank, fill: Fill) -> Bool {
  was_measured(tank, fill.from, fill.to)
    and fill.liters
      == tank.visits.sum(it => if fill.from < it.day <= fill.to { it.liters else 0 } else { 0 })
}

// The tank was left empty on both days and on none between, and every volume in that time is known.
spec fn was_measured(tank: Tank, from: Date, to: Date) -> Bool {
  from < to
    and tank.was_left_empty(from)
    and tank.was_left_empty(to)
    and every visit in tank.visits {
      if from < visit.day <= to {
        visit.liters is not none and (visit.day == to or not visit.is_left_empty)
      }
    }
}

// No two overlap, so no liter is counted twice.
spec fn are_in_order(fills: [Fill]) -> Bool {
  every j, later in fills {
    later.from < later.to and every earlier in fills[..j] { earlier.to <= later.from }
  }
}

// Whether a fill that ended on this day is too old to count, beside the ones that came after it.
spec fn is_forgotten(ended: Date, later: [Fill]) -> Bool {
  later.size >= 3
    and ended <= later[0].from
    and time.days_between(ended, later[later.size - 1].to) >= 730
}

fn visits_between(tank: Tank, after: Date, through: Date) -> List<Visit> {
  tank.visits.filter(visit => after < visit.day <= through)
}

// There's no measurement if any of the volumes is unknown.
fn measure(tank: Tank, from: Date, to: Date) -> Fill? {
  claim if result is some(fill) {
    fill.from == from
      and fill.to == to
      and from < to
      and fill.liters
        == tank.visits.sum(it => if from < it.day <= to { it.liters else 0 } else { 0 })
      and every visit in tank.visits {
        if from < visit.day <= to { visit.liters is not none }
      }
  }

  claim if was_measured(tank, from, to) { result is not none }

  visits = visits_between(tank, from, to)
  if visits.is_empty() or visits.any(visit => visit.liters is none) { return none }
  Fill { from, to, liters: visits.sum(visit => visit.liters else 0) }
}

// A tank's remembered fills, split into those that its rates rest on and those that they don't.
// `rates` are fitted to the counted ones, if there are any.
pub data Sifted { counted: List<Fill>, left_out: List<Fill>, rates: Rates? }

// An emptying that nobody recorded makes two fills look like one slow one, so a fill that gave far
// less than the others is left out.
pub fn sift(remembered: [Fill]) -> Sifted {
  // Those that fall short of the fills' own rates are left out, unless that's more than half.
  claim if not remembered.is_empty() {
    rates = fit(remembered)
    short = remembered.filter(fill => fill.falls_short_of(rates))
    if short.size * 2 > remembered.size {
      result.counted == remembered and result.left_out.is_empty()
    } else {
      result.counted == remembered.filter(fill => not fill.falls_short_of(rates))
        and result.left_out == short
    }
  }

  // Each fill is in one list or the other, and a tank never loses more than half of its history.
  claim result.counted.size + result.left_out.size == remembered.size
  claim result.counted.size >= result.left_out.size
  claim every fill in result.counted { remembered.has(fill) and not result.left_out.has(fill) }
  claim result.rates == (if result.counted.is_empty() { none } else { some(fit(result.counted)) })

  if remembered.is_empty() { return Sifted { counted: [], left_out: [], rates: none } }
  rates = fit(remembered)
  short = remembered.filter(fill => fill.falls_short_of(rates))
  if short.is_empty() or 2 * short.size > remembered.size {
    return Sifted { counted: remembered, left_out: [], rates }
  }

  prove remembered.count(fill => fill.falls_short_of(rates))
      + remembered.count(fill => not fill.falls_short_of(rates))
    == remembered.size
  counted = remembered.filter(fill => not fill.falls_short_of(rates))
  Sifted { counted, left_out: short, rates: fit(counted) }
}

// Whether it gave less than three quarters of what the rates would have brought in its days.
fn Fill.falls_short_of(self, rates: Rates) -> Bool {
  claim result == (100 * @liters < 75 * rates.inflow(@from, @to))

  4 * @liters < 3 * rates.inflow(@from, @to)
}

// Raises the rates if more has been pumped out than they could have brought in. Without this, a
// tank that's only ever partly emptied could overflow time after time, and teach the book nothing.
// The same goes for the known liters of a fill that blank ones leave unmeasured. What these showed
// stands until one of the `counted` fills ends after them.
pub fn keep_up(rates: Rates, tank: Tank, counted: [Fill]) -> Rates {
  claim result.wet >= rates.wet and result.dry >= rates.dry
  claim result == rates or has_partial_or_blank(tank)

  history = tank.history()
  measured_to = counted.last()?.to
  unmeasured = history[history.find_last_where(visit => visit.day == measured_to) else 0..]
  blank_ends = ends_of_blank_fills(tank, unmeasured.filter(visit => visit.is_left_empty))

  // Each stretch between two visits is tried, since a long one may include time that the tank stood
  // full. Unless it was left empty, it may have been full as the stretch began.
  var raised = rates
  for i, first in unmeasured {
    var least = if first.is_left_empty { 0 } else { (first.liters else 0) - tank.size }
    end = unmeasured[i + 1..].first_where(visit => visit.is_left_empty)?.day
    for last in unmeasured[i + 1..] {
      if end is some(day) and last.day > day { break }
      if last.is_left_empty and not blank_ends.has(last.day) { break }
      least += last.liters else 0
      needed = raised_to_bring(least, Days.between(first.day, last.day), rates)
      raised = Rates { wet: max(raised.wet, needed.wet), dry: max(raised.dry, needed.dry) }
    }
  }

  raised
}

// The last day of each fill between these emptyings that has blank liters.
fn ends_of_blank_fills(tank: Tank, empties: [Visit]) -> List<Date> {
  proved require every visit in empties { visit.is_left_empty and tank.visits.has(visit) }
  claim result.is_empty() or has_partial_or_blank(tank)

  var ends = List<Date>()
  for i in 1..empties.size {
    (from, to) = (empties[i - 1].day, empties[i].day)
    if visits_between(tank, from, to).any(visit => visit.liters is none) { ends.push(to) }
  }

  ends
}

// It has a partial emptying, or a visit with blank liters since it was first left empty.
pub spec fn has_partial_or_blank(tank: Tank) -> Bool {
  any visit in tank.visits {
    not visit.is_left_empty
      or visit.liters is none
        and any start in tank.visits { start.is_left_empty and start.day < visit.day }
  }
}

// Raises both rates in proportion, if they'd bring less than these liters in these days.
fn raised_to_bring(liters: Int, days: Days, rates: Rates) -> Rates {
  claim result.wet >= rates.wet and result.dry >= rates.dry
  claim can_bring(result, liters, days.wet, days.dry)

  expected = days.wet * rates.wet + days.dry * rates.dry
  if expected == 0 or liters <= expected { return rates }
  wet = (rates.wet * liters).ceil_div(expected)
  dry = (rates.dry * liters).ceil_div(expected)

  // Each rate grows by at least liters / expected, and so the inflow does too.
  prove wet * expected >= rates.wet * liters and dry * expected >= rates.dry * liters
  prove (days.wet * wet + days.dry * dry) * expected >= expected * liters
  prove days.wet * wet + days.dry * dry >= liters
  Rates { wet: min(wet, seasons.max_rate), dry: min(dry, seasons.max_rate) }
}

// The rates bring in at least these liters, unless there are no days or a rate is at its limit.
spec fn can_bring(rates: Rates, liters: Int, wet_days: Int, dry_days: Int) -> Bool {
  opaque
  wet_days * rates.wet + dry_days * rates.dry >= liters
    or wet_days + dry_days == 0
    or max(rates.wet, rates.dry) == 100_000
}

// Over the days of these fills, the rates bring in all the liters that were pumped out.
pub spec fn account_for(rates: Rates, fills: [Fill]) -> Bool {
  can_bring(
    rates,
    fills.sum(fill => fill.liters),
    fills.sum(fill => Int(fill.days().wet)),
    fills.sum(fill => Int(fill.days().dry)),
  )
}

pub proof fn faster_rates_account_too(slow: Rates, fast: Rates, fills: [Fill]) {
  claim if fills.is_empty()
      or account_for(slow, fills) and fast.wet >= slow.wet and fast.dry >= slow.dry {
    account_for(fast, fills)
  }
}

// Whether the fills' shares of wet days are ten percentage points apart, or more. If they aren't,
// any wet factor explains them about as well as any other.
pub fn tell_seasons_apart(fills: [Fill]) -> Bool {
  spans = fills.map(fill => fill.days())
  spans.any(wetter => spans.any(drier => is_a_tenth_wetter(wetter, drier)))
}

// The shares are compared in whole numbers, so that exactly ten points isn't lost to rounding.
fn is_a_tenth_wetter(days: Days, other: Days) -> Bool {
  10 * (days.wet * other.total() - other.wet * days.total()) >= days.total() * other.total()
}

// The rates that best explain these fills. Most fills run through both seasons, so this tries
// wet factors from 0.5 to 10, with the dry rate that makes the liters add up, and keeps the best.
pub fn fit(fills: [Fill], likely_factor: F64 = usual_wet_factor) -> Rates {
  require not fills.is_empty()
  claim account_for(result, fills)

  measured = fills.map(fill => (fill.days(), F64(fill.liters)))

  // Few tanks flood, so the higher half is only tried if the lower one wasn't enough.
  var factor = best_factor(measured, 5, 50, likely_factor)
  if factor >= 5.0 { factor = best_factor(measured, 50, 100, likely_factor) }
  dry = dry_rate(measured, factor)
  raised_to_account_for(fills, Rates { wet: nearest_rate(dry * factor), dry: nearest_rate(dry) })
}

// The bounds are in tenths.
fn best_factor(measured: [(Days, F64)], low: Int, high: Int, likely_factor: F64) -> F64 {
  factors = List.filled_by(high - low + 1, step => F64(low + step) / 10.0)
  factors.min_by(it => misfit(measured, it, likely_factor)) else panic("there are factors to try")
}

// Half a liter a day is weeks for a slow tank, so rounding mustn't lose any of what was measured.
fn raised_to_account_for(fills: [Fill], rounded: Rates) -> Rates {
  claim account_for(result, fills)

  wet = fills.sum(fill => Int(fill.days().wet))
  dry = fills.sum(fill => Int(fill.days().dry))
  raised_to_bring(fills.sum(fill => fill.liters), Days { wet, dry }, rounded)
}

fn nearest_rate(liters_a_day: F64) -> Rate {
  liters_a_day.round().to_int_clamped(1, seasons.max_rate)
}

// How many dry days would bring as much as these days do.
fn as_dry_days(days: Days, wet_factor: F64) -> F64 { F64(days.dry) + F64(days.wet) * wet_factor }

fn dry_rate(measured: [(Days, F64)], wet_factor: F64) -> F64 {
  measured.sum(((_, liters)) => liters) / measured.sum(((days, _)) => as_dry_days(days, wet_factor))
}

// How badly a wet factor explains the fills. A longer fill counts for more. A small pull toward the
// likely factor settles the matter when the fills can't, as when each is a whole year long.
fn misfit(measured: [(Days, F64)], wet_factor: F64, likely_factor: F64) -> F64 {
  dry = dry_rate(measured, wet_factor)
  errors = measured.sum(((days, liters)) => {
    error = (dry * as_dry_days(days, wet_factor) / liters).ln()
    error * error * F64(days.total()) / 180.0
  })

  oddness = (wet_factor / likely_factor).ln()
  errors + 0.01 * oddness * oddness
}
