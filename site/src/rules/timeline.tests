import ./samples { date, emptied, partly_emptied, tank_with }

test "the line bends at the rains and at the brim, and drops part way at a partial emptying" {
  tank = tank_with([
    emptied("2025-01-01", 4000),
    emptied("2026-06-01", 4000),
    partly_emptied("2026-11-11", 1000),
  ])

  rates = Rates { wet: 40, dry: 20 }
  line = points(tank, rates, date("2026-11-21"), date("2026-01-01"), date("2026-11-21"))
  expect line.map(point => "{point.day} {point.liters}") == [
    "2026-06-01 0",
    "2026-07-01 600",
    "2026-09-24 4000",
    "2026-11-01 4000",
    "2026-11-11 4000",
    "2026-11-11 3000",
    "2026-11-21 3200",
  ]
}

test "the rains are cut to fit" {
  expect rains_between(date("2025-10-01"), date("2026-08-01"))
    == [(date("2025-10-01"), date("2025-11-01")), (date("2026-07-01"), date("2026-08-01"))]
  expect rains_between(date("2025-11-01"), date("2026-07-01")).is_empty()
}
