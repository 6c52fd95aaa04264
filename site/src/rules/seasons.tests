import ./samples { date, days_after }

test "the rains last from July to October" {
  expect Season.on(date("2026-06-30")) == :dry
  expect Season.on(date("2026-07-01")) == :wet
  expect Season.on(date("2026-10-31")) == :wet
  expect Season.on(date("2026-11-01")) == :dry
  expect Days.between(date("2024-01-01"), date("2025-01-01")) == Days { wet: 123, dry: 243 }
}

test "a stretch that runs backward has no days" {
  expect Days.between(date("2026-09-01"), date("2026-08-01")) == Days { wet: 0, dry: 0 }
}

test "each day flows in at its own season's rate" {
  // That's ten days of June and five of July.
  expect Rates { wet: 50, dry: 20 }.inflow(date("2026-06-21"), date("2026-07-06")) == 450
}

type Length = Int where 0 <= it <= 1500

test "the count agrees with going through the days one by one" (offset: u16, length: Length) {
  from = days_after(date("1990-01-01"), offset)
  to = days_after(from, length)
  wet = from.through(to).count(day => day != to and day.month is 7..=10)
  expect Days.between(from, to) == Days { wet, dry: length - wet }
}
