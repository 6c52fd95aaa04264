import ./samples { date, days_after }

// The liters of the fills that are left out, among fills of 20 dry days each.
fn left_out_of(volumes: [Int]) -> List<Int> {
  start = date("2026-01-01")
  sift(List.filled_by(volumes.size, n => Fill {
    from: days_after(start, n * 20),
    to: days_after(start, n * 20 + 20),
    liters: volumes[n],
  })).left_out.map(it => it.liters)
}

test "a fill is left out below three quarters of what was to be expected, to the liter" {
  // The rate is 100 a day, so each should give 2,000.
  expect left_out_of([2250, 1500, 2250]).is_empty()
  expect left_out_of([2250, 1499, 2251]) == [1499]
}

test "half of the fills can be left out, but no more" {
  expect left_out_of([1000, 3000, 1100, 2900]) == [1000, 1100]
  expect left_out_of([1000, 3500, 1100, 3400, 1000]).is_empty()
  expect left_out_of([]).is_empty() and left_out_of([1]).is_empty()
}

test "fills are left out once, though the rest would then find another short" {
  expect left_out_of([100, 1600, 3100, 3200]) == [100]
}
