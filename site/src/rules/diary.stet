// The booked days with their plans, and the choice of a day for another booking.
import time { Date }
import ./book { Book, Contact }
import ./bookings { Booking }
import ./day_plan { Fit, Job, Plan }
import ./forecasts { Forecast }
import ./loads { Load, Stop }
import ./neighborhoods { area_of }
import ./refusals { Refusal }
import ./saved_plan { Cause, SavedPlan, Work }
import ./tanks { Tank }
import ./trucks { Truck }

// `booked` is in the order of booking, and includes the jobs that are visited.
pub data Day { key date: Date, booked: List<Forecast>, plan: Plan }

// `days` has today, and then each later day that has bookings.
pub data Diary { missed: List<Forecast>, days: List<Day> }

// All that a tank's jobs are made from. A change to the book needs today's work too, and mustn't
// wait for a forecast of every tank.
data Home { tank: read Tank, contact: read Contact }

// A booking that has a place in a day's plan. `home` is a position among the homes.
data Entry { home: Size, booking: Booking }

pub fn of(all: [Forecast], fleet: [Truck], saved: SavedPlan?, today: Date) -> Diary {
  // No open booking is out of sight, and nor is a job that was visited today.
  claim every found in all {
    if found.tank.open_booking(today) is some(booking) {
      if booking.day < today {
        result.missed.has(found)
      } else {
        is_listed(found, booking.day, result.days)
      }
    }
  }

  claim every found in all {
    found.tank.visited_booking(today) is none or is_listed(found, today, result.days)
  }

  claim every day in result.days { day.is_planned(fleet, saved, today) }

  entries = entries_of(all.map(it => home_of(it)), today)
  dates = dates_of(entries, today)
  var days = List<Day>()
  for i, date in dates {
    invariant every entry in entries {
      not dates[..i].has(entry.booking.day) or is_listed(all[entry.home], entry.booking.day, days)
    }

    booked = in_turn_on(date, entries).map(it => copy all[it.home])
    days.push(day_of(date, booked, fleet, saved, today))
  }

  Diary { missed: all.filter(it => it.tank.is_missed(today)), days }
}

spec fn is_listed(found: Forecast, date: Date, days: [Day]) -> Bool {
  any day in days { day.date == date and day.booked.has(found) }
}

spec fn Day.is_planned(self, fleet: [Truck], saved: SavedPlan?, today: Date) -> Bool {
  opaque
  jobs = @booked.map(job_for)
  visited = @booked.filter(it => @date == today and it.tank.visited_booking(today) is not none)
  work = Work { day: @date, jobs, visited: visited.map(it => it.tank.id), fleet }
  @plan.is_for(jobs, fleet, work.visited)
    and work.mixes_only_as_allowed(@plan, saved, :other)
    and (@date == today or day_plan.are_local(@plan.trips, jobs))
}

// A tank has two if its job was visited today, and it's booked again for a later day.
fn entries_of(homes: [Home], today: Date) -> List<Entry> {
  claim every home, it in homes {
    if it.tank.visited_booking(today) is some(booking) { result.has(Entry { home, booking }) }
  }

  claim every home, it in homes {
    if it.tank.open_booking(today) is some(booking) and booking.day >= today {
      result.has(Entry { home, booking })
    }
  }

  var entries = List<Entry>()
  for home, it in homes {
    if it.tank.visited_booking(today) is some(booking) { entries.push(Entry { home, booking }) }
    if it.tank.open_booking(today) is some(booking) and booking.day >= today {
      entries.push(Entry { home, booking })
    }
  }

  entries
}

fn dates_of(entries: [Entry], today: Date) -> List<Date> {
  claim every entry in entries { result.has(entry.booking.day) }

  var dates: List<Date> = [today]
  for entry in entries {
    if not dates.has(entry.booking.day) { dates.push(entry.booking.day) }
  }

  dates.sorted()
}

// One day's entries, in the order of booking.
fn in_turn_on(date: Date, entries: [Entry]) -> List<Entry> {
  entries.filter(it => it.booking.day == date).sorted_by(it => it.booking.id)
}

fn day_of(
  date: Date,
  take booked: List<Forecast>,
  fleet: [Truck],
  saved: SavedPlan?,
  today: Date,
) -> Day {
  claim result.date == date and result.booked == booked and result.is_planned(fleet, saved, today)

  work = work_on(date, booked.map(it => home_of(it)), fleet, today)
  proof homes_show_who_is_visited(booked, date, today)
  plan = work.plan(if date == today { saved } else { none })
  Day { date, booked, plan }
}

proof fn homes_show_who_is_visited(booked: [Forecast], date: Date, today: Date) {
  claim booked
      .map(it => home_of(it))
      .filter(it => date == today and it.tank.visited_booking(today) is not none)
      .map(it => it.tank.id)
    == booked
      .filter(it => date == today and it.tank.visited_booking(today) is not none)
      .map(it => it.tank.id)

  if booked.size > 0 {
    last = booked.size - 1
    homes_show_who_is_visited(booked[..last], date, today)
    prove booked == booked[..last] + [booked[last]]
  }
}

fn work_on(date: Date, booked: [Home], fleet: [Truck], today: Date) -> Work {
  visited = booked.filter(it => date == today and it.tank.visited_booking(today) is not none)
  Work { day: date, jobs: booked.map(job_at), visited: visited.map(it => it.tank.id), fleet }
}

// Makes a change to the book, and has today's plan go on from what it was just before.
pub fn change<R: Owned>(
  edit saved: Book,
  today: Date,
  make_change: pure fn(edit Book) -> R fails Refusal,
) -> R {
  (before, visits_before) = (todays_work(saved, today), visit_count(saved))
  answer = make_change(edit saved)
  after = todays_work(saved, today)
  if after != before {
    earlier = saved_plan.of(before, before.plan(saved.plan))
    cause: Cause = if visit_count(saved) > visits_before { :new_visit } else { :other }
    saved.plan = saved_plan.of(after, after.plan(earlier, cause: cause))
  }

  answer
}

fn todays_work(saved: Book, today: Date) -> Work {
  homes = saved.customers.flat_map(it => it.tanks.map(tank => Home { tank, contact: it.contact }))
  booked = in_turn_on(today, entries_of(homes, today)).map(it => homes[it.home])
  work_on(today, booked, saved.trucks, today)
}

// A change doesn't say what it did, so a new visit is told by there being one more. Those of every
// day are counted, since an emptying that's dated earlier can end a booking for today.
fn visit_count(saved: Book) -> Int {
  saved.customers.sum(customer => customer.tanks.sum(tank => Int(tank.visits.size)))
}

pub fn job_for(found: Forecast) -> Job {
  // However full the tank is thought to be, the job is its whole size.
  claim result.tank == found.tank.id
    and result.size == found.tank.size
    and result.hose == found.tank.hose

  claim result.area == area_of(found.contact.neighborhood)

  job_at(home_of(found))
}

fn home_of(found: Forecast) -> Home { Home { tank: found.tank, contact: found.contact } }

fn job_at(home: Home) -> Job {
  Home { tank, contact } = home
  Job { tank: tank.id, area: area_of(contact.neighborhood), size: tank.size, hose: tank.hose }
}

pub fn Day.household(self, tank_id: Int) -> read Forecast {
  @booked.first_where(it => it.tank.id == tank_id) else panic("a plan has only its day's tanks")
}

// In the order of booking, even if a job had to wait before it joined the load.
pub fn Day.stops_of(self, load: Load) -> List<Stop> {
  claim is_permutation(result, load.stops)

  load.stops.sorted_by(
    stop => @booked.find_where(it => it.tank.id == stop.tank)
      else panic("a plan has only its day's tanks")
  )
}

// Whether a visit has settled the booking and started its loads. It may not be done yet.
pub fn Day.is_visited(self, tank_id: Int) -> Bool { @plan.visited.has(tank_id) }

// How far the trucks have got with a job, which is what its stops show.
pub type Progress = waiting | under_way(made: Int, stops: Int) | done

pub fn Day.progress(self, tank_id: Int) -> Progress {
  if not @is_visited(tank_id) { return :waiting }
  made = @household(tank_id).tank.visits.filter(it => it.day == @date)
  stops = @plan.trips.count(trip => trip.stops_at(tank_id))
  if made.size >= stops or made.any(it => it.is_left_empty) { return :done }
  :under_way(made.size, stops)
}

// The households that have no room, and are still waiting for a truck.
pub fn Day.stranded(self) -> List<Forecast> {
  @plan.no_room.filter(job => not @is_visited(job.tank)).map(job => copy @household(job.tank))
}

// Whether the tank would be planned if its booking were saved with this date.
pub fn Diary.has_room(self, found: Forecast, date: Date, fleet: [Truck]) -> Bool {
  id = found.tank.id
  day = @days.first_where(it => it.date == date) else return @fit(found, date, fleet) != :no_room
  if day.booked.any(it => it.tank.id == id) {
    return not day.plan.no_room.any(job => job.tank == id)
  }

  day.plan.fit(job_for(found), fleet) != :no_room
}

// How the tank would fit after all the others, on a day that has no started loads.
fn Diary.fit(self, found: Forecast, date: Date, fleet: [Truck]) -> Fit {
  var others = List<Job>()
  if @days.first_where(it => it.date == date) is some(day) {
    others = day.booked.map(job_for).filter(job => job.tank != found.tank.id)
  }

  day_plan.of(others, fleet).fit(job_for(found), fleet)
}

pub fn Diary.suggest(self, found: Forecast, fleet: [Truck], today: Date) -> Date? {
  claim if result is some(date) {
    1 <= time.days_between(today, date) <= 60 and @fit(found, date, fleet) != :no_room
  }

  var first_with_room: Date? = none
  for days_ahead in 1..=bookings.most_days_ahead {
    date = today.plus_days(days_ahead) else break
    fit = @fit(found, date, fleet)
    is_in_time = found.outlook is some(outlook) and date <= outlook.full_on
    if fit == :shares_a_trip and is_in_time { return date }
    if fit != :no_room and first_with_room is none { first_with_room = date }
  }

  first_with_room
}
