// Finds the wet and dry rates that best explain a tank's fills.
import ./fills { Fill }
import ./raising
import ./seasons { Days, Rate, Rates }

// The wet factor is how many times faster a tank fills in the rains. This is a rule of thumb.
pub const usual_wet_tenths = 15
const usual_wet_factor = from_tenths(usual_wet_tenths)

// A fit goes from half as fast in the rains to ten times as fast. Over five times, the tank floods.
const least_wet_tenths = 5
const flooding_wet_tenths = 50
const most_wet_tenths = 100

fn from_tenths(tenths: Int) -> F64 { F64(tenths) / 10.0 }

// Over the days of these fills, the rates bring in all the liters that were pumped out.
pub spec fn account_for(rates: Rates, fills: [Fill]) -> Bool {
  raising.can_bring(
    rates,
    fills.sum(fill => fill.liters),
    fills.sum(fill => Int(fill.days().wet)),
    fills.sum(fill => Int(fill.days().dry)),
  )
}

pub proof fn faster_rates_account_too(slow: Rates, fast: Rates, fills: [Fill]) {
  claim if fills.is_empty()
      or account_for(slow, fills) and fast.wet >= slow.wet and fast.dry >= slow.dry {
    account_for(fast, fills)
  }
}

// Whether the fills' shares of wet days are ten percentage points apart, or more. If they aren't,
// any wet factor explains them about as well as any other.
pub fn tell_seasons_apart(fills: [Fill]) -> Bool {
  spans = fills.map(fill => fill.days())
  spans.any(wetter => spans.any(drier => is_a_tenth_wetter(wetter, drier)))
}

// The shares are compared in whole numbers, so that exactly ten points isn't lost to rounding.
fn is_a_tenth_wetter(days: Days, other: Days) -> Bool {
  10 * (days.wet * other.total() - other.wet * days.total()) >= days.total() * other.total()
}

// The rates that best explain these fills. Most fills run through both seasons, so this tries each
// wet factor, with the dry rate that makes the liters add up, and keeps the best.
pub fn fit(fills: [Fill], likely_factor: F64 = usual_wet_factor) -> Rates {
  require not fills.is_empty()
  claim account_for(result, fills)

  measured = fills.map(fill => (fill.days(), F64(fill.liters)))

  // Few tanks flood, so those factors are only tried if the lower ones weren't enough.
  var factor = best_factor(measured, least_wet_tenths, flooding_wet_tenths, likely_factor)
  if factor >= from_tenths(flooding_wet_tenths) {
    factor = best_factor(measured, flooding_wet_tenths, most_wet_tenths, likely_factor)
  }

  dry = dry_rate(measured, factor)
  raised_to_account_for(fills, Rates { wet: nearest_rate(dry * factor), dry: nearest_rate(dry) })
}

// The bounds are in tenths.
fn best_factor(measured: [(Days, F64)], low: Int, high: Int, likely_factor: F64) -> F64 {
  factors = List.filled_by(high - low + 1, step => from_tenths(low + step))
  factors.min_by(it => misfit(measured, it, likely_factor)) else panic("there are factors to try")
}

// Half a liter a day is weeks for a slow tank, so rounding mustn't lose any of what was measured.
fn raised_to_account_for(fills: [Fill], rounded: Rates) -> Rates {
  claim account_for(result, fills)

  wet = fills.sum(fill => Int(fill.days().wet))
  dry = fills.sum(fill => Int(fill.days().dry))
  raising.raised_to_bring(fills.sum(fill => fill.liters), Days { wet, dry }, rounded)
}

fn nearest_rate(liters_a_day: F64) -> Rate {
  liters_a_day.round().to_int_clamped(1, seasons.max_rate)
}

// How many dry days would bring as much as these days do.
fn as_dry_days(days: Days, wet_factor: F64) -> F64 { F64(days.dry) + F64(days.wet) * wet_factor }

fn dry_rate(measured: [(Days, F64)], wet_factor: F64) -> F64 {
  measured.sum(((_, liters)) => liters) / measured.sum(((days, _)) => as_dry_days(days, wet_factor))
}

// How badly a wet factor explains the fills. A longer fill counts for more. A small pull toward the
// likely factor settles the matter when the fills can't, as when each is a whole year long.
fn misfit(measured: [(Days, F64)], wet_factor: F64, likely_factor: F64) -> F64 {
  dry = dry_rate(measured, wet_factor)
  errors = measured.sum(((days, liters)) => {
    error = (dry * as_dry_days(days, wet_factor) / liters).ln()
    error * error * F64(days.total()) / 180.0
  })

  oddness = (wet_factor / likely_factor).ln()
  errors + 0.01 * oddness * oddness
}
