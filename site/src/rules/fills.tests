import ./samples { date, days_after, emptied, emptied_by_another, fill, partly_emptied, tank_with }

test "a fill runs from empty to empty, and counts the partial emptyings in between" {
  tank = tank_with([
    partly_emptied("2025-10-01", 900),
    emptied("2025-11-01", 4000),
    partly_emptied("2026-02-01", 1000),
    emptied("2026-06-01", 3200),
    partly_emptied("2026-08-01", 700),
  ])

  expect of(tank) == [fill("2025-11-01", "2026-06-01", 4200)]
}

test "trips on one day all count toward the fill that they end" {
  tank = tank_with([
    emptied("2025-11-01", 4000),
    emptied("2026-06-01", 1000),
    partly_emptied("2026-06-01", 2500),
    emptied("2026-06-01", 300),
  ])

  expect of(tank) == [fill("2025-11-01", "2026-06-01", 3800)]
}

test "an unknown volume spoils the fill that it ends, but not the next" {
  unknown = emptied_by_another("2026-01-01")
  tank = tank_with([emptied("2025-06-01", 4000), unknown, emptied("2026-06-01", 3000)])
  expect of(tank) == [fill("2026-01-01", "2026-06-01", 3000)]
}

test "two years of fills are remembered, or the last three if that's more" {
  yearly = tank_with(List.filled_by(9, n => emptied("{2010 + n}-01-01", 1000 + n)))
  expect of(yearly).map(it => it.liters) == [1006, 1007, 1008]

  start = date("2020-01-01")
  often = tank_with(List.filled_by(20, n => emptied("{days_after(start, n * 100)}", 1000 + n)))
  expect of(often).map(it => it.liters) == [1012, 1013, 1014, 1015, 1016, 1017, 1018, 1019]
}
