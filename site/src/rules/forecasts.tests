import ../books { customer }
import ./example
import ./samples {
  date, days_after, emptied, emptied_by_another, partly_emptied, partly_emptied_by_another,
  seasoned_visits, tank_with,
}
import ./seasons { Rates }
import ./tanks { Visit }

fn forecast(visits: List<Visit>, today: Str) -> Forecast {
  contact = Contact { name: "Awa Diop", phone: "", neighborhood: "Yoff" }
  of(Book { customers: [Customer { id: 9, contact, tanks: [tank_with(visits)] }] }, date(today))[0]
}

test "a tank fills from its last emptying at its own rates" {
  // 50 days at 20 liters. It gets 3,620 by July, and the last 380 take ten wet days.
  found = forecast(seasoned_visits(40, 20), "2027-02-20")
  expect found.outlook?.liters == 1000 and found.percent_full() == 25
  expect found.outlook?.full_on == date("2027-07-11")
}

test "a slow tank that's been full every New Year's Day isn't forecast to last longer" {
  visits = List.filled_by(4, n => emptied("{2024 + n}-01-01", 1450))
  saved = Book { customers: [customer(11, "", "Yoff", 1450, 10, visits, kind: :pit)] }
  outlook = of(saved, date("2027-03-01"))[0].outlook else panic("it has visits")
  expect outlook.full_on <= date("2028-01-01")
}

test "a partial emptying leaves only as long as it takes to replace what it took" {
  found = forecast(seasoned_visits(40, 20) + [partly_emptied("2027-02-20", 400)], "2027-02-20")
  expect found.outlook?.liters == 3600
  expect found.outlook?.full_on == date("2027-03-12")
}

test "a partial emptying that raises the rates doesn't turn a full tank into an empty one" {
  // The first left 2,500 liters. At 50 a day, the tank is full 30 days later.
  visits = [emptied("2027-01-01", 4000), partly_emptied("2027-01-31", 1500)]
  expect forecast(visits, "2027-03-02").outlook?.liters == 4000
  after = forecast(visits + [partly_emptied("2027-03-02", 1600)], "2027-03-02")
  expect after.outlook?.liters == 2400
}

fn level_and_date(found: Forecast) -> Text {
  outlook = found.outlook else panic("it has visits")
  "{outlook.liters} {outlook.full_on}"
}

test "a partial emptying found the tank full, whatever was expected" {
  // 900 liters are expected today.
  start = emptied("2027-01-30", 4000)
  blank = partly_emptied_by_another("2027-03-01")
  for (visit, expected) in [
    (partly_emptied("2027-03-01", 890), "3110 2027-03-31"),
    (partly_emptied("2027-03-01", 900), "3100 2027-03-31"),
    (blank, "900 2027-06-13"),
  ] {
    expect level_and_date(forecast([start, visit], "2027-03-01")) == expected
  }
}

test "partial emptyings are one job if they're at most three days apart" {
  for (began, left) in [("2027-02-25", 8000), ("2027-02-26", 2225), ("2027-03-01", 2000)] {
    var home = customer(11, "", "Yoff", 14_000, 10, [
      emptied("2026-07-01", 14_000),
      partly_emptied(began, 6000),
      partly_emptied("2027-03-01", 6000),
    ])

    home.tanks[0].people = 25
    found = of(Book { customers: [home] }, date("2027-03-01"))[0]
    expect found.estimate.rates.dry == 75 and found.outlook?.liters == left
  }
}

test "an emptying that nobody recorded doesn't spoil the rates" {
  days = ["2023-11-01", "2024-02-09", "2024-05-19", "2027-02-01"]
  found = forecast(days.map(day => emptied(day, 4000)), "2027-03-01")
  expect level_and_date(found) == "1120 2027-05-12"
  expect found.estimate.basis == :partly_own and found.estimate.fills.size == 2
  expect found.estimate.rates == Rates { wet: 60, dry: 40 }
}

test "no fill is left out if more than half of them would be" {
  days = ["2025-11-01", "2026-02-09", "2026-05-20", "2026-05-30"]
  found = forecast(days.map(day => emptied(day, 4000)), "2027-03-01").estimate
  expect found.fills.size == 3 and found.rates == Rates { wet: 87, dry: 58 }
}

test "raised rates last until the tank next completes a measured fill" {
  blank = emptied_by_another("2027-02-20")
  visits: List<Visit> = [emptied("2027-01-01", 4000), partly_emptied("2027-01-11", 2000), blank]
  found = forecast(visits, "2027-03-01")
  expect found.estimate.basis == :partly_own
  expect found.estimate.rates == Rates { wet: 300, dry: 200 }
  expect level_and_date(found) == "1800 2027-03-12"

  measured = forecast(visits + [emptied("2027-03-01", 900)], "2027-03-01")
  expect measured.estimate.rates == Rates { wet: 150, dry: 100 }
}

test "a new tank borrows from its own neighborhood, however that's spelled" {
  homes = [("Yoff", 11), ("Yoff", 21), ("Yoff", 31), ("Médina", 41), ("medina", 51)]
  measured = homes.map(((area, id)) => customer(id, "", area, 4000, 10, seasoned_visits(40, 20)))
  saved = Book { customers: [customer(61, "", "MEDINA", 4000, 10, [])] + measured }
  expect of(saved, date("2027-03-01"))[0].estimate.lenders == [41, 51, 11]
}

test "a tank with no visits has no outlook" {
  expect forecast([], "2027-01-08").percent_full() is none
}

test "a visit from after today, as on a phone with the wrong date, breaks nothing" {
  expect forecast([emptied("2030-01-01", 100)], "2027-01-08").percent_full() == 0
}

test "today's partial emptying doesn't join an earlier job to one that's dated in the future" {
  visits: List<Visit> = [partly_emptied("2027-02-27", 1000), partly_emptied("2027-03-03", 500)]
  expect forecast(visits, "2027-03-01").outlook?.liters == 3500
  expect forecast(visits + [partly_emptied("2027-03-01", 100)], "2027-03-01").outlook?.liters
    == 3500
}

test "today's partial emptying doesn't lower a future visit's level by changing the rates" {
  blank = partly_emptied_by_another("2027-04-20")
  visits: List<Visit> = [emptied("2027-01-20", 4000), emptied("2027-03-01", 4000), blank]
  todays = partly_emptied_by_another("2027-03-01")
  expect forecast(visits, "2027-03-01").outlook?.liters == 4000
  expect forecast(visits + [todays], "2027-03-01").outlook?.liters == 4000
}

test "on any day, the example has tanks that are nearly full, and each kind of history" (
  offset: u16,
) {
  today = days_after(date("2020-01-01"), offset)
  found = of(example.book_on(today), today)
  expect found.count(it => (it.percent_full() else 0) >= 90) >= 5
  for basis in [estimates.Basis.own, :partly_own, :similar] {
    expect found.any(it => it.estimate.basis == basis)
  }
}

// A visit to a 4,000-liter tank, some weeks after the one before.
type Weeks = Int where 1 <= it <= 12
type Hundreds = Int where 1 <= it <= 39
data Job { weeks: Weeks, hundreds: Hundreds, is_left_empty: Bool = false }

const first_day = date("2020-01-01")

fn visits_for(jobs: [Job]) -> List<Visit> {
  var visits = List<Visit>(), day = first_day
  for job in jobs {
    day = days_after(day, job.weeks * 7)
    visits.push(Visit { ..emptied("{day}", job.hundreds * 100), is_left_empty: job.is_left_empty })
  }

  visits
}

// The forecast on the day of the last of these visits.
fn forecast_after(visits: List<Visit>) -> Forecast {
  forecast(visits, "{visits[visits.size - 1].day}")
}

test "it makes no difference how many trips a job took" (jobs: List<Job>, last: Job, share: u8) {
  whole = visits_for(jobs + [last])
  split = whole.flat_map(visit => {
    liters = visit.liters else panic("each job has its liters")
    first = 1 + (liters - 2) * share / 255
    [
      Visit { ..visit, liters: first, is_left_empty: false },
      Visit { ..visit, liters: liters - first },
    ]
  })

  (by_trips, at_once) = (forecast_after(split), forecast_after(whole))
  last_emptied = whole.last_where(it => it.is_left_empty)?.day
  if last_emptied == at_once.estimate.fills.last()?.to {
    expect by_trips.outlook == at_once.outlook
  } else {
    // That emptying ended no counted fill, so rates that its first trip raised stay raised.
    early = by_trips.outlook else panic("it has visits")
    plain = at_once.outlook else panic("it has visits")
    expect early.last == plain.last and early.full_on <= plain.full_on
  }
}

test "at its rates, a tank held what each partial emptying took since its last counted fill" (
  jobs: List<Job>,
  last: Job,
) {
  visits = visits_for(jobs + [last])
  estimate = forecast_after(visits).estimate
  rates = estimate.rates
  var held = 4000, day = first_day
  for visit in visits.filter(it => it.day >= (estimate.fills.last()?.to else first_day)) {
    while day < visit.day {
      held = min(held + if day.month is 7..=10 { rates.wet } else { rates.dry }, 4000)
      day = days_after(day, 1)
    }

    held = if visit.is_left_empty { 0 } else { held - (visit.liters else 0) }
    expect held >= 0
  }
}

test "recording a partial emptying takes no more off the level that was shown than it removed" (
  jobs: List<Job>,
  first: Job,
) {
  visits = visits_for([first] + jobs)
  for i, visit in visits {
    if i == 0 or visit.is_left_empty { continue }
    (before, after) = (forecast(visits[..i], "{visit.day}"), forecast_after(visits[..i + 1]))
    expect (after.outlook?.liters else 0) >= (before.outlook?.liters else 0) - (visit.liters else 0)
    expect after.estimate.rates.dry >= before.estimate.rates.dry
    expect after.estimate.rates.wet >= before.estimate.rates.wet
  }
}

// A visit by anyone's truck, which may be another trip on the same day or part of the same job.
table Gap  | days: Int {
  same_day | 0
  next_day | 1
  in_job   | 3
  past_job | 4
  weeks    | 40
  year     | 400
}

data Trip { gap: Gap, hundreds: Hundreds?, is_left_empty: Bool }

fn visits_on(trips: [Trip]) -> List<Visit> {
  var visits = List<Visit>(), day = first_day
  for trip in trips {
    day = days_after(day, trip.gap.days)
    liters: tanks.Volume? = if trip.hundreds is some(hundreds) { hundreds * 100 } else { none }
    visits.push(Visit { id: 0, day, truck: none, liters, is_left_empty: trip.is_left_empty })
  }

  visits
}

test "within a job or beside blank liters, a partial emptying still makes only the room it took" (
  first: Trip,
  trips: List<Trip>,
) {
  visits = visits_on([first] + trips)
  for i, visit in visits {
    if i == 0 or visit.is_left_empty { continue }
    (before, after) = (forecast(visits[..i], "{visit.day}"), forecast_after(visits[..i + 1]))
    expect (after.outlook?.liters else 0) >= (before.outlook?.liters else 0) - (visit.liters else 0)
  }
}

test "at its rates, a tank held all the known liters of each fill that a blank left unmeasured" (
  trips: List<Trip>,
) {
  visits = visits_on([Trip { gap: :same_day, hundreds: none, is_left_empty: true }] + trips)
  estimate = forecast_after(visits).estimate
  since = estimate.fills.last()?.to else first_day
  empty_days = visits.filter(it => it.is_left_empty and it.day >= since).map(it => it.day)
  for i in 1..empty_days.size {
    (from, to) = (empty_days[i - 1], empty_days[i])
    during = visits.filter(it => from < it.day <= to)
    if during.any(it => it.liters is none) {
      expect estimate.rates.inflow(from, to) >= during.sum(it => it.liters else 0)
    }
  }
}

type DryRate = Int where 50 <= it <= 100
type Place = Int where 1 <= it <= 19
type Missed = Int where 1 <= it <= 8

test "wherever a steady tank's emptyings went unrecorded, it's called within a tenth of a fill" (
  offset: u16,
  dry: DryRate,
  place: Place,
  missed: Missed,
) {
  truth = Rates { wet: dry * 3 / 2, dry }
  var visits = List<Visit>(), day = days_after(first_day, offset)
  for n in 0..=19 + missed {
    if not (place <= n < place + missed) { visits.push(emptied("{day}", 4000)) }
    day = Level { day, liters: 0 }.full_on(4000, truth)
  }

  outlook = forecast_after(visits).outlook else panic("it has visits")
  expect truth.inflow(outlook.last.day, outlook.full_on) <= 4400
}

type SlowRate = Int where 20 <= it <= 100
type WetTenths = Int where 10 <= it <= 100
type Years = Int where 1 <= it <= 3

test "up to ten times faster in the rains, a complete history gives the true rates, within a tenth" (
  offset: u16,
  dry: SlowRate,
  tenths: WetTenths,
  years: Years,
) {
  truth = Rates { wet: dry * tenths / 10, dry }
  start = days_after(first_day, offset)
  var visits: List<Visit> = [emptied("{start}", 4000)], day = start
  while day < days_after(start, 365 * years) or visits.size <= 3 {
    next = Level { day, liters: 0 }.full_on(3000, truth)
    visits.push(emptied("{next}", truth.inflow(day, next)))
    day = next
  }

  found = forecast_after(visits).estimate
  expect found.basis == :own and found.left_out.is_empty()
  expect (found.rates.wet - truth.wet).abs() * 10 <= truth.wet
  expect (found.rates.dry - truth.dry).abs() * 10 <= truth.dry
}

test "only a new fill that counts can lower a tank's rates" (first: Trip, trips: List<Trip>) {
  visits = visits_on([first] + trips)
  for i in 1..visits.size {
    before = forecast_after(visits[..i]).estimate
    after = forecast_after(visits[..i + 1]).estimate
    if after.fills != before.fills { continue }
    expect after.rates.dry >= before.rates.dry and after.rates.wet >= before.rates.wet
  }
}

test "beside a visit in the future, today's partial emptying still makes only the room it took" (
  trips: List<Trip>,
  todays: Trip,
  future: Trip,
) {
  visits = visits_on(trips + [Trip { ..todays, is_left_empty: false }, future])
  (past, recorded, wrong) = (visits[..trips.size], visits[trips.size], visits[trips.size + 1])
  before = forecast(past + [wrong], "{recorded.day}")
  after = forecast(past + [wrong, recorded], "{recorded.day}")
  expect (after.outlook?.liters else 0)
    >= (before.outlook?.liters else 0) - (recorded.liters else 0)
}
