import ./samples { date, days_after, emptied, partly_emptied, tank_with }

fn fill(from: Str, to: Str, liters: Int) -> Fill { Fill { from: date(from), to: date(to), liters } }

test "a fill runs from empty to empty, and counts the partial emptyings in between" {
  tank = tank_with([
    partly_emptied("2025-10-01", 900),
    emptied("2025-11-01", 4000),
    partly_emptied("2026-02-01", 1000),
    emptied("2026-06-01", 3200),
    partly_emptied("2026-08-01", 700),
  ])

  expect of(tank) == [fill("2025-11-01", "2026-06-01", 4200)]
}

test "trips on one day all count toward the fill that they end" {
  tank = tank_with([
    emptied("2025-11-01", 4000),
    emptied("2026-06-01", 1000),
    partly_emptied("2026-06-01", 2500),
    emptied("2026-06-01", 300),
  ])

  expect of(tank) == [fill("2025-11-01", "2026-06-01", 3800)]
}

test "an unknown volume spoils the fill that it ends, but not the next" {
  unknown = Visit { ..emptied("2026-01-01", 1), truck: none, liters: none }
  tank = tank_with([emptied("2025-06-01", 4000), unknown, emptied("2026-06-01", 3000)])
  expect of(tank) == [fill("2026-01-01", "2026-06-01", 3000)]
}

test "two years of fills are remembered, or the last three if that's more" {
  yearly = tank_with(List.filled_by(9, n => emptied("{2010 + n}-01-01", 1000 + n)))
  expect of(yearly).map(it => it.liters) == [1006, 1007, 1008]

  start = date("2020-01-01")
  often = tank_with(List.filled_by(20, n => emptied("{days_after(start, n * 100)}", 1000 + n)))
  expect of(often).map(it => it.liters) == [1012, 1013, 1014, 1015, 1016, 1017, 1018, 1019]
}

// The liters of the fills that are left out, among fills of 20 dry days each.
fn left_out_of(volumes: [Int]) -> List<Int> {
  start = date("2026-01-01")
  sift(List.filled_by(volumes.size, n => Fill {
    from: days_after(start, n * 20),
    to: days_after(start, n * 20 + 20),
    liters: volumes[n],
  })).left_out.map(it => it.liters)
}

test "a fill is left out below three quarters of what was to be expected, to the liter" {
  // The rate is 100 a day, so each should give 2,000.
  expect left_out_of([2250, 1500, 2250]).is_empty()
  expect left_out_of([2250, 1499, 2251]) == [1499]
}

test "half of the fills can be left out, but no more" {
  expect left_out_of([1000, 3000, 1100, 2900]) == [1000, 1100]
  expect left_out_of([1000, 3500, 1100, 3400, 1000]).is_empty()
  expect left_out_of([]).is_empty() and left_out_of([1]).is_empty()
}

test "fills are left out once, though the rest would then find another short" {
  expect left_out_of([100, 1600, 3100, 3200]) == [100]
}

test "a fill in each season gives each season's rate" {
  // That's 242 dry days at 20 liters, and 123 wet days at 40.
  both = [fill("2025-11-01", "2026-07-01", 4840), fill("2026-07-01", "2026-11-01", 4920)]
  expect fit(both) == Rates { wet: 40, dry: 20 }
}

test "fills that can't tell the seasons apart get the likely factor" {
  // 242 days at 20 liters and 123 at 30 make 8,530.
  years = [fill("2025-01-01", "2026-01-01", 8530), fill("2026-01-01", "2027-01-01", 8530)]
  expect fit(years) == Rates { wet: 30, dry: 20 }

  dry_only = [fill("2026-01-01", "2026-04-11", 2000)]
  expect fit(dry_only) == Rates { wet: 30, dry: 20 }
  expect fit(dry_only, likely_factor: 2.5) == Rates { wet: 50, dry: 20 }
}

test "it takes ten percentage points of wet days to tell the seasons apart" {
  // Each is 100 days long, of which 20, 25, 29 and 30 are wet.
  [twenty, middle, short, thirty] = [20, 25, 29, 30].map(wet => {
    to = days_after(date("2026-07-01"), wet)
    Fill { from: days_after(to, -100), to, liters: 4000 }
  }) else panic("there are four")

  expect tell_seasons_apart([twenty, middle, thirty]) and tell_seasons_apart([thirty, twenty])
  expect not tell_seasons_apart([twenty, middle, short])
  expect not tell_seasons_apart([thirty]) and not tell_seasons_apart([])
}

test "a trickle and a flood both give a usable rate" {
  expect fit([fill("2000-01-01", "2026-01-01", 1)]) == Rates { wet: 1, dry: 1 }
  expect fit([fill("2026-01-01", "2026-01-02", 900_000)]) == Rates { wet: 100_000, dry: 100_000 }
}

type DryRate = Int where 20 <= it <= 200
type Tenths = Int where 10 <= it <= 30

test "fills that straddle the seasons give back the true rates, within a tenth" (
  offset: u16,
  dry: DryRate,
  tenths: Tenths,
) {
  truth = Rates { wet: dry * tenths / 10, dry }
  start = days_after(date("2000-01-01"), offset)
  found = fit(List.filled_by(6, n => {
    (from, to) = (days_after(start, n * 150), days_after(start, n * 150 + 150))
    Fill { from, to, liters: truth.inflow(from, to) }
  }))

  expect (found.wet - truth.wet).abs() * 10 <= truth.wet
  expect (found.dry - truth.dry).abs() * 10 <= truth.dry
}
