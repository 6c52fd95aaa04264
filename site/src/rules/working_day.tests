// Goes through a day's work at random, and compares today's plan after each change with the one
// before it. It only looks at what the Diary shows.
import ../books { customer, customer_in, owner_of, truck_in }
import ./backup
import ./book { Book, Contact, new_id }
import ./day_plan { Job }
import ./diary { Day }
import ./forecasts
import ./plans { diary_for }
import ./refusals { Refusal }
import ./samples { days_after, emptied, march }
import ./tanks { Call, Tank, Visit }
import ./trucks { Trips, Truck }

const today = march(1)
const yesterday = days_after(today, -1)

type TankPick = Int where 0 <= it <= 5
type TruckPick = Int where 0 <= it <= 2
type Thousands = Int where 1 <= it <= 8
type Few = Int where 1 <= it <= 3

type Step =
  | book_today(TankPick)
  | book_tomorrow(TankPick)
  | cancel(TankPick)
  | not_yet(TankPick)
  | visit_today(TankPick, is_left_empty: Bool)
  | emptied_yesterday(TankPick)
  | redate_visit(TankPick)
  | remove_visit(TankPick)
  | switch_truck(TruckPick)
  | add_truck
  | rename_truck(TruckPick)
  | change_area(TankPick)
  | switch_former(TankPick)
  | correct(Correction)

// These may plan the day afresh.
type Correction =
  | tank_figures(TankPick, size: Thousands, hose: Few)
  | truck_figures(TruckPick, capacity: Thousands, hose: Few, trips: Few)
  | remove_tank(TankPick)
  | remove_truck(TruckPick)

// Each stop is a tank's id with its liters.
data Run { truck: Int, stops: List<(Int, Int)> }
data Sheet { jobs: List<Job>, visited: List<Int>, runs: List<Run>, no_room: List<Int> }

fn runs_of(plan: day_plan.Plan, day: Day) -> List<Run> {
  plan.trips.map(trip => Run {
    truck: trip.load.truck.id,
    stops: day.stops_of(trip.load).map(it => (it.tank, Int(it.liters))),
  })
}

fn sheet_of(saved: Book) -> Sheet {
  days = diary_for(saved).days
  day = days[0]
  Sheet {
    jobs: day.booked.map(diary.job_for),
    visited: day.booked.map(it => it.tank.id).filter(id => day.is_visited(id)),
    runs: runs_of(day.plan, day),
    no_room: day.plan.no_room.map(it => it.tank),
  }
}

fn Run.is_started(self, visited: [Int]) -> Bool { @stops.any(it => visited.has(it.0)) }
fn Sheet.is_booked(self, id: Int) -> Bool { @jobs.any(it => it.tank == id) }
fn Sheet.has_room(self, id: Int) -> Bool { @is_booked(id) and not @no_room.has(id) }

fn liters_of(id: Int, runs: [Run]) -> Int {
  runs.sum(run => run.stops.sum(it => if it.0 == id { it.1 } else { 0 }))
}

fn tank_id(pick: Int) -> Int { pick * 10 + 11 }

fn tank_of(saved: Book, pick: Int) -> read Tank {
  customer_in(saved, tank_id(pick)).tanks.first() else fail Refusal.gone
}

fn make(step: Step, edit saved: Book) {
  match step {
    :book_today(pick) => saved.save_booking(tank_id(pick), today, today)
    :book_tomorrow(pick) => saved.save_booking(tank_id(pick), march(2), today)
    :cancel(pick) => saved.cancel_booking(tank_id(pick), today)
    :not_yet(pick) => saved.set_call(tank_id(pick), Call { day: today, answer: :not_yet })
    :visit_today(pick, is_left_empty) =>
      saved.save_visit(tank_id(pick), Visit { ..emptied("{today}", 500), is_left_empty }, today)
    :emptied_yesterday(pick) => saved.save_visit(tank_id(pick), emptied("{yesterday}", 500), today)
    :redate_visit(pick) => {
      visit = copy tank_of(saved, pick).visits.last() else return
      day = if visit.day == today { yesterday } else { today }
      saved.save_visit(tank_id(pick), Visit { ..visit, day }, today)
    }
    :remove_visit(pick) => {
      id = tank_of(saved, pick).visits.last()?.id else return
      saved.remove_visit(tank_id(pick), id)
    }
    :switch_truck(pick) => {
      truck = copy saved.trucks.get(pick) else return
      saved.save_truck(Truck { ..truck, is_working: not truck.is_working })
    }
    :add_truck =>
      saved.save_truck(Truck { id: new_id, name: "Hired", capacity: 2000, hose: 20, trips: 1 })
    :rename_truck(pick) => {
      truck = copy saved.trucks.get(pick) else return
      saved.save_truck(Truck { ..truck, name: "{truck.name} II" })
    }
    :change_area(pick) => {
      contact = copy customer_in(saved, tank_id(pick)).contact
      neighborhood = if contact.neighborhood == "Yoff" { "Ngor" } else { "Yoff" }
      saved.set_contact(owner_of(tank_id(pick)), Contact { ..contact, neighborhood })
    }
    :switch_former(pick) =>
      saved.set_former(owner_of(tank_id(pick)), not customer_in(saved, tank_id(pick)).is_former)
    :correct(:tank_figures(pick, size, hose)) => {
      tank = Tank { ..tank_of(saved, pick), size: size * 1000, hose: hose * 10 }
      _ = saved.save_tank(owner_of(tank.id), tank)
    }
    :correct(:truck_figures(pick, capacity, hose, trips)) => {
      truck = copy saved.trucks.get(pick) else return
      saved.save_truck(Truck { ..truck, capacity: capacity * 1000, hose: hose * 10, trips })
    }
    :correct(:remove_tank(pick)) => saved.remove_tank(tank_id(pick))
    :correct(:remove_truck(pick)) => {
      id = saved.trucks.get(pick)?.id else return
      saved.remove_truck(id)
    }
  }
}

fn expect_sound(sheet: Sheet, saved: Book) {
  for truck in saved.trucks {
    expect sheet.runs.count(it => it.truck == truck.id) <= truck.trips
  }

  for run in sheet.runs {
    truck = truck_in(saved, run.truck)
    expect 0 < run.stops.sum(it => it.1) <= truck.capacity
    for (id, _) in run.stops {
      expect truck.is_working or sheet.visited.has(id)
      expect sheet.jobs.any(it => it.tank == id and it.hose <= truck.hose)
      expect run.stops.count(it => it.0 == id) == 1
    }
  }

  for job in sheet.jobs {
    expected = if sheet.no_room.has(job.tank) { 0 } else { Int(job.size) }
    expect liters_of(job.tank, sheet.runs) == expected
    if sheet.no_room.has(job.tank) and not sheet.visited.has(job.tank) {
      expect not could_take(job, sheet, saved)
    }
  }
}

fn haul_left(job: Job, runs: [Run], saved: Book) -> Int {
  able = saved.trucks.filter(it => it.is_working and job.hose <= it.hose)
  able.sum(truck => truck.capacity * (truck.trips - runs.count(it => it.truck == truck.id)))
}

// Whether the trips that are left could haul it, with the space in one waiting load in its area.
fn could_take(job: Job, sheet: Sheet, saved: Book) -> Bool {
  nearby = sheet.jobs.filter(it => it.area == job.area and not sheet.visited.has(it.tank))
  spaces = sheet.runs
    .filter(run => run.stops.all(((id, _)) => nearby.any(it => it.tank == id)))
    .filter(run => job.hose <= truck_in(saved, run.truck).hose)
    .map(run => truck_in(saved, run.truck).capacity - run.stops.sum(it => it.1))
  job.size <= haul_left(job, sheet.runs, saved) + (spaces.max() else 0)
}

fn expect_visited_jobs_kept(before: Sheet, after: Sheet, saved: Book) {
  started = before.runs.filter(it => it.is_started(after.visited))

  // A job is planned whole, so it's let go if the trips left can't haul the rest of it. Two such
  // jobs may need the same trip. One that's let go may then get a trip that's freed.
  staying = started.filter(it => truck_in(saved, it.truck).is_working)
  split = after.jobs.filter(it => 0 < liters_of(it.tank, staying) < it.size)
  let_go = split
    .filter(
      job => split.size > 1
        or job.size - liters_of(job.tank, staying) > haul_left(job, started, saved)
    )
    .map(it => it.tank)
    .filter(id => liters_of(id, after.runs.filter(it => it.is_started(after.visited))) == 0)

  // A load's stops are in the order of booking, which changes if an older booking reopens.
  expected = started.map(run => Run {
    ..run,
    stops: run.stops
      .filter(
        ((id, _)) => after.visited.has(id)
          or after.is_booked(id) and truck_in(saved, run.truck).is_working and not let_go.has(id)
      )
      .sorted_by(((id, _)) => after.jobs.find_where(it => it.tank == id) else panic("it's booked")),
  })

  was_booked_and_visited = after.visited.filter(id => before.is_booked(id))
  expect after.runs.filter(it => it.is_started(was_booked_and_visited)) == expected
  expect before.no_room.all(id => not after.visited.has(id) or after.no_room.has(id))
}

fn Sheet.is_mixed(self, run: Run) -> Bool {
  Set.of(@jobs.filter(job => run.stops.any(it => it.0 == job.tank)).map(it => it.area)).size > 1
}

// A load gets mixed only when a neighborhood is changed after it's started. It then gains no
// stop, and only a visit can leave it waiting.
fn expect_loads_stay_local(step: Step, before: Sheet, after: Sheet) {
  for run in after.runs.filter(it => after.is_mixed(it)) {
    origins =
      before.runs.filter(ours => run.stops.all(((id, _)) => ours.stops.any(it => it.0 == id)))

    expect origins.any(it => step is :change_area(_) or before.is_mixed(it))
    if not run.is_started(after.visited) {
      was_waiting = origins.any(it => before.is_mixed(it) and not it.is_started(before.visited))
      expect step is :emptied_yesterday(_) or was_waiting
    }
  }
}

// The waiting jobs are planned as a day of their own would be, for trucks with the trips left.
fn expect_planned_afresh(sheet: Sheet, saved: Book) {
  started = sheet.runs.filter(it => it.is_started(sheet.visited))
  if sheet.jobs.any(it => 0 < liters_of(it.tank, started) < it.size) { return }
  waiting =
    sheet.jobs.filter(it => not sheet.visited.has(it.tank) and liters_of(it.tank, started) == 0)
  fleet = saved.trucks.filter_map(truck => Truck {
    ..truck,
    trips: try Trips.of(truck.trips - started.count(it => it.truck == truck.id)),
  })

  expect sheet.runs == started + runs_of(day_plan.of(waiting, fleet), diary_for(saved).days[0])
}

fn take_step(step: Step, edit saved: Book) {
  before = sheet_of(saved)
  var is_promised_room = false
  if step is :book_today(pick) {
    found = forecasts.of(saved, today).first_where(it => it.tank.id == tank_id(pick)) else return
    is_promised_room = diary_for(saved).has_room(found, today, saved.trucks)
  }

  diary.change(edit saved, today, it => make(step, edit it)) catch _ { return }
  after = sheet_of(saved)
  expect_sound(after, saved)
  expect_loads_stay_local(step, before, after)
  if step is :switch_former(_) { expect after == before }
  if step is not :correct(_) { expect_visited_jobs_kept(before, after, saved) }
  if step is :book_today(pick) { expect after.has_room(tank_id(pick)) == is_promised_room }
  if step is :book_today(_) | :visit_today(_, _) | :emptied_yesterday(_) {
    expect after.no_room.all(id => not before.has_room(id))
  }

  needs_a_new_plan = match step {
    :switch_truck(pick) => pick < saved.trucks.size
    :add_truck => true
    :cancel(_) => after.jobs.size < before.jobs.size
    :remove_visit(_) => after.visited.size < before.visited.size
    else => false
  }

  if needs_a_new_plan { expect_planned_afresh(after, saved) }

  if step is :visit_today(_, _) | :rename_truck(_) and after.jobs == before.jobs {
    expect after.runs == before.runs and after.no_room == before.no_room
  }
}

// All but the last tank were booked yesterday, for today.
fn morning(tanks: [(Thousands, Few, Bool)], rigs: [(Thousands, Few, Few)]) -> Book {
  var saved = Book { last_id: 100 }
  for i, (capacity, hose, trips) in rigs {
    saved.trucks.push(Truck {
      id: i + 1,
      name: "Truck",
      capacity: capacity * 1000,
      hose: hose * 10 + 10,
      trips,
    })
  }

  for i, (size, hose, is_in_yoff) in tanks {
    area = if is_in_yoff { "Yoff" } else { "Ngor" }
    saved.customers.push(customer(tank_id(i), "Awa", area, size * 1000, hose * 10, []))
    if i < tanks.size - 1 { saved.save_booking(tank_id(i), today, yesterday) }
  }

  saved
}

test "whatever happens in a day, a visited job keeps its truck and its trip" (
  tanks: [(Thousands, Few, Bool); 6],
  rigs: [(Thousands, Few, Few); 3],
  first_visited: TankPick,
  steps: List<Step>,
) {
  var saved = morning(tanks, rigs)
  for step in [Step.visit_today(first_visited, true)] + steps { take_step(step, edit saved) }
  expect backup.read_file(backup.write(saved, today))?.book == saved
}

// Small trucks have the long hoses here, so that a load which outgrows one often frees it for a
// job.
test "on a busy day no job waits while it could be hauled, and a day that's suggested has room" (
  tanks: [(Thousands, Few, Bool); 6],
  trips: [Few; 2],
  is_today: Bool,
  steps: List<Step>,
) {
  var saved = morning(tanks, [(8, 1, trips[0]), (4, 2, trips[1])])
  for pick in 0..6 { saved.cancel_booking(tank_id(pick), today) }
  for pick in 0..6 {
    take_step(if is_today { :book_today(pick) } else { :book_tomorrow(pick) }, edit saved)
  }

  for step in steps { take_step(step, edit saved) }
  for found in forecasts.of(saved, today) {
    if found.is_former and found.tank.open_booking(today) is none { continue }
    date = diary_for(saved).suggest(found, saved.trucks, today) else continue
    var moved = copy saved
    diary.change(edit moved, today, it => it.save_booking(found.tank.id, date, today))
    expect diary_for(moved).days
      .all(day => not day.stranded().any(it => it.tank.id == found.tank.id))
  }
}

test "a stop whose older booking reopens for today takes that booking's place in its started load" {
  var saved = morning(List.filled(6, (1, 1, false)), List.filled(3, (1, 1, 1)))
  steps: List<Step> = [
    :visit_today(0, true),
    :emptied_yesterday(1),
    :redate_visit(1),
    :book_tomorrow(1),
    :remove_visit(1),
    :book_today(1),
    :add_truck,
    :add_truck,
    :visit_today(4, false),
  ]

  for step in steps { take_step(step, edit saved) }
  expect sheet_of(saved).runs.any(it => it.stops == [(tank_id(4), 1000), (tank_id(1), 1000)])
  take_step(:cancel(1), edit saved)
  expect sheet_of(saved).runs.any(it => it.stops == [(tank_id(1), 1000), (tank_id(4), 1000)])
}
