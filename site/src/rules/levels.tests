import ./samples { date, days_after, emptied, partly_emptied, partly_emptied_by_another, tank_with }

const rates = Rates { wet: 40, dry: 20 }

fn liters_left(visits: List<Visit>) -> List<Int> {
  after_visits(tank_with(visits), rates, date("2027-03-01")).map(level => Int(level.liters))
}

test "a partial emptying leaves the tank's size less what was removed" {
  expect liters_left([
    emptied("2026-01-01", 4000),
    partly_emptied("2026-04-11", 500),
    partly_emptied("2026-05-11", 1000),
  ]) == [0, 3500, 3000]
}

test "a tank that's never been seen empty is taken to have been full" {
  expect liters_left([partly_emptied("2026-01-01", 1500)]) == [2500]
}

test "a partial emptying that took more than was expected isn't a fresh start" {
  expect liters_left([emptied("2026-01-01", 4000), partly_emptied("2026-04-11", 2500)]) == [0, 1500]
  expect liters_left([emptied("2026-01-01", 4000), partly_emptied("2026-04-11", 1990)]) == [0, 2010]
  expect liters_left([partly_emptied("2026-01-01", 4000)]) == [400]
}

test "two trips on one day both make room" {
  trip = partly_emptied("2026-04-11", 1500)
  expect liters_left([emptied("2026-01-01", 4000), trip, trip]) == [0, 2500, 1000]
}

test "a partial emptying of unknown volume makes no room" {
  unknown = partly_emptied_by_another("2026-04-11")
  expect liters_left([emptied("2026-01-01", 4000), unknown]) == [0, 2000]
}

test "a job goes on from day to day, until a day's liters are blank or the tank is left empty" {
  (first, last) = (partly_emptied("2026-04-11", 1000), partly_emptied("2026-04-14", 500))
  between = partly_emptied("2026-04-12", 700)
  blank = partly_emptied_by_another("2026-04-12")
  expect liters_left([first, between, last]) == [3000, 2320, 1860]
  expect liters_left([first, blank, last]) == [3000, 3020, 3500]
  expect liters_left([first, emptied("2026-04-12", 3000), last]) == [3000, 0, 3500]
  expect liters_left([first, blank, between, last]).last() == 1860
  expect liters_left([first, between, blank, last]).last() == 1860
}

test "the order in which visits were written down doesn't matter" {
  expect liters_left([
    emptied("2026-04-11", 500),
    partly_emptied("2026-04-11", 1500),
    emptied("2026-01-01", 4000),
  ]) == [0, 2500, 0]
}

test "a tank fills sooner once the rains begin" {
  // June brings 600 liters, and the other 3,400 take 85 wet days.
  expect Level { day: date("2026-06-01"), liters: 0 }.full_on(4000, rates) == date("2026-09-24")
  expect Level { day: date("2026-11-01"), liters: 0 }.full_on(4000, rates) == date("2027-05-20")
}

test "a tank at the end of the calendar is full on its last day" {
  expect Level { day: date("9999-12-01"), liters: 0 }.full_on(4000, rates) == date("9999-12-31")
}

type SmallRate = Int where 5 <= it <= 500

test "the day that a tank is full agrees with filling it a day at a time" (
  offset: u16,
  liters: u16,
  wet: SmallRate,
  dry: SmallRate,
) {
  start = Level { day: days_after(date("2000-01-01"), offset), liters: liters % 4001 }
  var day = start.day, held = Int(start.liters)
  while held < 4000 {
    held += if day.month is 7..=10 { wet } else { dry }
    day = days_after(day, 1)
  }

  expect start.full_on(4000, Rates { wet, dry }) == day
}

// The gaps fall on both sides of three days, and a gap of none makes another trip on the same day.
type Gap = Int where 0 <= it <= 5
type Hundreds = Int where 1 <= it <= 40
data Trip { gap: Gap, hundreds: Hundreds?, is_left_empty: Bool }

test "the level agrees with following the tank a day at a time" (trips: List<Trip>) {
  // This is a few days before the rains.
  start = date("2026-06-25")
  var visits = List<Visit>(), day = start
  for trip in trips {
    day = days_after(day, trip.gap)
    liters: tanks.Volume? = if trip.hundreds is some(hundreds) { hundreds * 100 } else { none }
    visits.push(Visit { id: 0, day, truck: none, liters, is_left_empty: trip.is_left_empty })
  }

  found = after_visits(tank_with(visits), rates, today: day)
  var held = 4000, job_days_left = 0
  for offset in 0..=time.days_between(start, day) {
    today = days_after(start, offset)
    todays = visits.filter(it => it.day == today)
    removed = todays.sum(it => Int(it.liters else 0))
    if todays.any(it => it.is_left_empty) {
      held = 0
      job_days_left = 0
    } else if not todays.is_empty() {
      if removed > 0 and job_days_left <= 0 { held = 4000 }
      held = max(held - removed, 400)
      job_days_left = if removed > 0 { 4 } else { 0 }
    }

    if found.last_where(it => it.day == today) is some(level) { expect level.liters == held }
    held = min(held + if today.month is 7..=10 { 40 } else { 20 }, 4000)
    job_days_left -= 1
  }
}
