// Dakar's two seasons, and how much flows into a tank over a stretch of them.
import time { Date }

// The rains, or hivernage, last from July 1 to October 31.
const first_wet_month = 7
const last_wet_month = 10
const wet_days_a_year = 123

// This would fill the largest tank in a day, so there's no use for a faster rate.
pub const max_rate = 100_000

pub type Season = wet | dry

pub fn Season.on(day: Date) -> Season {
  claim (result == :wet) == (day.month is 7..=10)

  if first_wet_month <= day.month <= last_wet_month { :wet } else { :dry }
}

// The first day of a year's rains, and the first day after them.
pub fn rains_of(year: time.Year) -> (Date, Date) {
  (Date { year, month: first_wet_month, day: 1 }, Date { year, month: last_wet_month + 1, day: 1 })
}

pub data Days { wet: Size, dry: Size }

// Counts `from` but not `to`, so that stretches which meet add up. A stretch that runs backward has
// no days.
pub fn Days.between(from: Date, to: Date) -> Days {
  claim never panics
  claim result.wet + result.dry == max(0, time.days_between(from, to))

  total = time.days_between(from, to)
  if total <= 0 { return Days { wet: 0, dry: 0 } }
  wet = wet_days_before(to) - wet_days_before(from)
  Days { wet, dry: total - wet }
}

pub fn Days.total(self) -> Int { @wet + @dry }

// The number of wet days since the calendar began.
fn wet_days_before(day: Date) -> Int {
  (start, _) = rains_of(day.year)
  day.year * wet_days_a_year + time.days_between(start, day).clamp(0, wet_days_a_year)
}

// Liters a day. It's never zero, so every tank fills in the end and none is forgotten.
pub type Rate = Int where 1 <= it <= max_rate

pub data Rates { wet: Rate, dry: Rate }

pub fn Rates.inflow(self, from: Date, to: Date) -> Size {
  claim never panics
  claim (result == 0) == (time.days_between(from, to) <= 0)
  claim result >= time.days_between(from, to)

  days = Days.between(from, to)
  days.wet * @wet + days.dry * @dry
}

// This and the next say that the inflow is what a count of the days, one by one, would give.
pub proof fn a_day_brings_its_seasons_rate(rates: Rates, day: Date, next: Date) {
  require time.days_between(day, next) == 1
  claim Days.between(day, next).wet == (if Season.on(day) == :wet { 1 } else { 0 })
  claim rates.inflow(day, next) == (if Season.on(day) == :wet { rates.wet } else { rates.dry })
}

pub proof fn stretches_add_up(rates: Rates, from: Date, middle: Date, to: Date) {
  require time.days_between(from, middle) >= 0 and time.days_between(middle, to) >= 0
  claim Days.between(from, to).wet == Days.between(from, middle).wet + Days.between(middle, to).wet
  claim rates.inflow(from, to) == rates.inflow(from, middle) + rates.inflow(middle, to)
}
