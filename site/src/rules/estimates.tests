import time
import ./samples {
  date, emptied, emptied_by_another, partly_emptied, partly_emptied_by_another, seasoned_visits,
  tank_with,
}
import ./tanks { Visit }

fn neighbor(id: Int, area: Str, people: Int, wet: Int, dry: Int) -> Study {
  Study(Tank { ..tank_with(seasoned_visits(wet, dry)), id, people }, area)
}

// Enough alike neighbors for their rates to be borrowed, however slow they are.
fn three_neighbors(people: Int, wet: Int, dry: Int) -> List<Study> {
  [2, 3, 4].map(id => neighbor(id, "yoff", people, wet, dry))
}

fn estimate_in_yoff(visits: List<Visit>, others: List<Study>) -> Estimate {
  study = Study(tank_with(visits), "yoff")
  study.estimate([study] + others)
}

// The tank fills at a steady 20 liters a day, so that no fill is left out.
fn basis_after(days: [Str]) -> Basis {
  var visits: List<Visit> = [emptied(days[0], 2000)]
  for i in 1..days.size {
    visits.push(emptied(days[i], 20 * time.days_between(date(days[i - 1]), date(days[i]))))
  }

  estimate_in_yoff(visits, []).basis
}

test "a tank with enough history ignores its neighbors" {
  found = estimate_in_yoff(seasoned_visits(40, 20), [neighbor(2, "yoff", 10, 200, 100)])
  expect found.basis == :own and found.lenders.is_empty()
  expect found.rates == Rates { wet: 40, dry: 20 }
}

test "two fills aren't enough, even if they cover both seasons" {
  expect estimate_in_yoff(seasoned_visits(40, 20)[..3], []).basis == :partly_own
}

test "three fills aren't enough if they were all in the rains" {
  visits = List.filled_by(4, n => emptied("2026-{(7 + n).zero_pad(2)}-01", 2000))
  expect estimate_in_yoff(visits, []).basis == :partly_own
}

test "it takes 30 days of each season, to the day" {
  (dry, wet) =
    (["2026-01-01", "2026-03-01", "2026-05-01"], ["2026-07-01", "2026-08-01", "2026-09-01"])
  expect basis_after(dry + ["2026-07-30"]) == :partly_own
  expect basis_after(dry + ["2026-07-31"]) == :own
  expect basis_after(wet + ["2026-11-30"]) == :partly_own
  expect basis_after(wet + ["2026-12-01"]) == :own
}

test "a fill that's left out isn't lent, and no forgotten one takes its place" {
  // There are five fills, and then a gap so long that all but two of them are forgotten.
  days = ["2022-11-01", "2023-02-09", "2023-06-01", "2023-11-01", "2024-02-09", "2024-05-19"]
  visits = (days[..] + ["2027-02-01"]).map(day => emptied(day, 4000))
  found = estimate_in_yoff(visits, [])
  expect found.basis == :partly_own
  expect found.fills.map(it => "{it.to}") == ["2024-02-09", "2024-05-19"]
  expect found.left_out.map(it => "{it.to}") == ["2027-02-01"]

  lender = Study(Tank { ..tank_with(visits), id: 2 }, "yoff")
  expect estimate_in_yoff([], [lender]).rates == Rates { wet: 60, dry: 40 }
}

test "with nothing measured anywhere, the rule of thumb is used and named" {
  found = estimate_in_yoff([], [Study(Tank { ..tank_with([]), id: 2 }, "yoff")])
  expect found.basis == :rule_of_thumb
  expect found.rates == Rates { wet: 45, dry: 30 }
}

test "a new tank borrows the middle rate for each person, from its own neighborhood first" {
  found = estimate_in_yoff(
    [],
    [
      neighbor(2, "pikine", 10, 300, 150),
      neighbor(3, "yoff", 20, 100, 50),
      neighbor(4, "yoff", 5, 10, 5),
      neighbor(5, "yoff", 12, 240, 120),
    ],
  )

  expect found.basis == :similar and found.lenders == [5, 4, 3]
  expect found.rates == Rates { wet: 50, dry: 25 }
}

test "a borrowed rate is rounded up" {
  expect estimate_in_yoff([], three_neighbors(16, 7, 4)).rates == Rates { wet: 5, dry: 3 }
}

test "one or two lenders are each season's rate only if that's at least the rule of thumb's" {
  (wet, dry, rates, floored, basis) = each(
    (44, 29, Rates { wet: 45, dry: 30 }, Floored.both, Basis.rule_of_thumb),
    (45, 30, Rates { wet: 45, dry: 30 }, Floored.neither, Basis.similar),
    (50, 25, Rates { wet: 50, dry: 30 }, Floored.dry, Basis.similar),
    (40, 40, Rates { wet: 45, dry: 40 }, Floored.wet, Basis.similar),
  )

  found = estimate_in_yoff([], three_neighbors(10, wet, dry)[..each(1, 2)])
  expect found.rates == rates and found.floored == floored and found.basis == basis
}

test "a thin history draws on the rule of thumb as if one or two slow lenders weren't there" {
  visits = [emptied("2026-01-01", 4000), emptied("2026-04-11", 2000)]
  found = estimate_in_yoff(visits, three_neighbors(10, 20, 10)[..each(1, 2)])
  expect found.basis == :partly_own and found.floored == :both
  expect found.rates == estimate_in_yoff(visits, []).rates
}

test "another kind of tank, or a very different household, isn't similar" {
  sealed = Study(Tank { ..tank_with(seasoned_visits(40, 20)), id: 2, kind: :sealed }, "yoff")
  unlike = [sealed, neighbor(3, "yoff", 21, 40, 20), neighbor(4, "yoff", 4, 40, 20)]
  expect estimate_in_yoff([], unlike).basis == :rule_of_thumb
}

test "a partial emptying that's no surprise isn't a history" {
  visits = [emptied("2026-01-01", 4000), partly_emptied("2026-04-11", 2000)]
  expect estimate_in_yoff(visits, three_neighbors(10, 40, 20)).basis == :similar
}

test "a partial emptying that took more than the rates allow raises them" {
  visits = [emptied("2026-01-01", 4000), partly_emptied("2026-04-11", 3000)]
  found = estimate_in_yoff(visits, three_neighbors(10, 40, 20))
  expect found.basis == :partly_own and found.is_raised()
  expect found.rates == Rates { wet: 60, dry: 30 }

  // A settled tank is corrected too: 2,000 liters came in 50 days.
  settled = estimate_in_yoff(seasoned_visits(40, 20) + [partly_emptied("2027-02-20", 2000)], [])
  expect settled.basis == :own and settled.rates == Rates { wet: 80, dry: 40 }
}

test "a tank that's never left empty still teaches the book" {
  // 10,000 liters came out over 120 days, of which 4,000 may have been there at the start.
  days = ["2026-01-01", "2026-01-31", "2026-03-02", "2026-04-01", "2026-05-01"]
  found = estimate_in_yoff(days.map(day => partly_emptied(day, 2000)), [])
  expect found.basis == :partly_own and found.rates == Rates { wet: 75, dry: 50 }
}

test "a later partial emptying doesn't undo what an earlier one showed" {
  // 2,000 liters came in ten days, and the tank was spilling long before the truck came back.
  visits = [emptied("2027-01-01", 4000), partly_emptied("2027-01-11", 2000)]
  expect estimate_in_yoff(visits, []).rates == Rates { wet: 300, dry: 200 }
  expect estimate_in_yoff(visits + [partly_emptied("2027-03-02", 2000)], []).rates
    == Rates { wet: 300, dry: 200 }
}

test "a fill that's left out doesn't undo it either" {
  visits = seasoned_visits(40, 20) + [partly_emptied("2027-01-11", 2000)]
  found = estimate_in_yoff(visits + [emptied("2029-01-01", 4000)], [])
  expect found.left_out.size == 1 and found.rates.dry >= 200
}

test "nor does a last trip that leaves the tank empty, if that measures no fill" {
  visits: List<Visit> = [partly_emptied("2027-01-01", 3000), partly_emptied("2027-01-21", 3000)]
  expect estimate_in_yoff(visits, []).rates.dry == 100
  expect estimate_in_yoff(visits + [emptied("2027-01-21", 900)], []).rates.dry == 100
}

test "what a fill with blank liters showed isn't lent, and stands until a fill counts" {
  blank = partly_emptied_by_another("2027-01-11")
  visits = seasoned_visits(40, 20) + [blank, emptied("2027-01-31", 3000)]
  found = estimate_in_yoff(visits, [])
  expect found.basis == :own and found.fills.size == 3
  expect found.rates == Rates { wet: 200, dry: 100 }

  lenders = [2, 3, 4].map(id => Study(Tank { ..tank_with(visits), id }, "yoff"))
  expect estimate_in_yoff([], lenders).rates == Rates { wet: 40, dry: 20 }

  by_a_rival = emptied_by_another("2027-02-20")
  expect estimate_in_yoff(visits + [by_a_rival], []).rates == found.rates
  expect estimate_in_yoff(visits + [emptied("2027-02-20", 400)], []).rates
    == Rates { wet: 40, dry: 20 }
}

test "an emptying long ago doesn't hide what this year's partial emptyings show" {
  // 9,000 liters came out over 40 days, of which 4,000 may have been there at the start.
  partials = ["2027-01-01", "2027-01-21", "2027-02-10"].map(day => partly_emptied(day, 3000))
  found = estimate_in_yoff([emptied("2024-01-01", 4000)] + partials, [])
  expect found.basis == :partly_own and found.rates.dry == 125
}

test "one fill is met halfway by faster neighbors, and isn't slowed by slower ones" {
  // It measured 20 liters a day, all in the dry season, and each neighbor doubles in the rains.
  visits = [emptied("2026-01-01", 4000), emptied("2026-04-11", 2000)]
  faster = estimate_in_yoff(visits, [neighbor(2, "yoff", 10, 80, 40)])
  expect faster.basis == :partly_own and faster.lenders == [2]
  expect faster.rates == Rates { wet: 60, dry: 30 }
  expect estimate_in_yoff(visits, three_neighbors(10, 20, 10)).rates == Rates { wet: 40, dry: 20 }
}

test "a second fill leaves the neighbors a quarter of the say" {
  visits = [emptied("2026-01-01", 4000), emptied("2026-02-20", 1000), emptied("2026-04-11", 1000)]
  expect estimate_in_yoff(visits, [neighbor(2, "yoff", 10, 80, 40)]).rates
    == Rates { wet: 50, dry: 25 }
}

test "a tank that's never been measured in the rains borrows only how much faster they are" {
  visits = List.filled_by(4, n => emptied("2026-01-{10 + n * 5}", 2000))
  found = estimate_in_yoff(visits, three_neighbors(10, 40, 20))
  expect found.basis == :partly_own
  expect found.rates == Rates { wet: 800, dry: 400 }
}

test "any book gives every tank an estimate that borrows only from other, measured tanks" (
  book: List<Tank>,
) {
  studies = book.map(tank => Study(tank, ""))
  for study in studies {
    for id in study.estimate(studies).lenders {
      expect id != study.tank.id
      expect book.any(tank => tank.id == id and not fills.of(tank).is_empty())
    }
  }
}
