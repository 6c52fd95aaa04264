import ./samples { date, days_after, fill }

test "a fill in each season gives each season's rate" {
  // That's 242 dry days at 20 liters, and 123 wet days at 40.
  both = [fill("2025-11-01", "2026-07-01", 4840), fill("2026-07-01", "2026-11-01", 4920)]
  expect fit(both) == Rates { wet: 40, dry: 20 }
}

test "fills that can't tell the seasons apart get the likely factor" {
  // 242 days at 20 liters and 123 at 30 make 8,530.
  years = [fill("2025-01-01", "2026-01-01", 8530), fill("2026-01-01", "2027-01-01", 8530)]
  expect fit(years) == Rates { wet: 30, dry: 20 }

  dry_only = [fill("2026-01-01", "2026-04-11", 2000)]
  expect fit(dry_only) == Rates { wet: 30, dry: 20 }
  expect fit(dry_only, likely_factor: 2.5) == Rates { wet: 50, dry: 20 }
}

test "it takes ten percentage points of wet days to tell the seasons apart" {
  // Each is 100 days long, of which 20, 25, 29 and 30 are wet.
  [twenty, middle, short, thirty] = [20, 25, 29, 30].map(wet => {
    to = days_after(date("2026-07-01"), wet)
    Fill { from: days_after(to, -100), to, liters: 4000 }
  }) else panic("there are four")

  expect tell_seasons_apart([twenty, middle, thirty]) and tell_seasons_apart([thirty, twenty])
  expect not tell_seasons_apart([twenty, middle, short])
  expect not tell_seasons_apart([thirty]) and not tell_seasons_apart([])
}

test "a trickle and a flood both give a usable rate" {
  expect fit([fill("2000-01-01", "2026-01-01", 1)]) == Rates { wet: 1, dry: 1 }
  expect fit([fill("2026-01-01", "2026-01-02", 900_000)]) == Rates { wet: 100_000, dry: 100_000 }
}

type DryRate = Int where 20 <= it <= 200
type Tenths = Int where 10 <= it <= 30

test "fills that straddle the seasons give back the true rates, within a tenth" (
  offset: u16,
  dry: DryRate,
  tenths: Tenths,
) {
  truth = Rates { wet: dry * tenths / 10, dry }
  start = days_after(date("2000-01-01"), offset)
  found = fit(List.filled_by(6, n => {
    (from, to) = (days_after(start, n * 150), days_after(start, n * 150 + 150))
    Fill { from, to, liters: truth.inflow(from, to) }
  }))

  expect (found.wet - truth.wet).abs() * 10 <= truth.wet
  expect (found.dry - truth.dry).abs() * 10 <= truth.dry
}
