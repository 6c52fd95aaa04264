import json
import ../books {
  awa, big, binta, cheikh, customer_in, demba, diary_book, emma, fatou, owner_of, small, tank_in,
  truck_in,
}
import ./backup
import ./book { Book, Contact }
import ./diary
import ./plans { diary_for, planned }
import ./samples { days_after, emptied, march }
import ./tanks { Tank }
import ./trucks { Truck }

const today = march(1)

fn visit_job(edit saved: Book, tank: Int, on: Date = today) {
  diary.change(edit saved, today, it => it.save_visit(tank, emptied("{on}", 1800), today))
}

fn book_today(edit saved: Book, tank: Int) {
  diary.change(edit saved, today, it => it.save_booking(tank, today, today))
}

fn cancel(edit saved: Book, tank: Int) {
  diary.change(edit saved, today, it => it.cancel_booking(tank, today))
}

fn save_truck(edit saved: Book, take truck: Truck) {
  diary.change(edit saved, today, it => it.save_truck(truck))
}

// Big alone is working, and makes three trips. The jobs were booked yesterday.
fn with_three_trips(booked: [Int]) -> Book {
  var saved = diary_book()
  truck_in(edit saved, big).trips = 3
  truck_in(edit saved, small).is_working = false
  for tank in booked { saved.save_booking(tank, today, days_after(today, -1)) }
  saved
}

test "a cancellation doesn't push a waiting stop out of a started load" {
  var saved = with_three_trips([emma, awa, fatou, binta])
  tank_in(edit saved, binta).size = 10_000
  visit_job(edit saved, awa)
  shared = "Big: Awa 3000, Binta 2000"
  expect planned(saved) == ["Big: Emma 4000", shared, "Big: Binta 8000", "No room: Fatou"]
  cancel(edit saved, emma)
  expect planned(saved) == [shared, "Big: Binta 8000", "No room: Fatou"]
}

test "nor does another truck's breakdown, unless the rest of that job then has no room at all" {
  var saved = diary_book([awa, cheikh, binta], day: 1)
  tank_in(edit saved, awa).size = 2000
  tank_in(edit saved, binta).size = 10_000
  saved.trucks.push(Truck { id: 3, name: "Spare", capacity: 4000, hose: 20, trips: 1 })
  var alone = Book { ..saved, trucks: saved.trucks[..2] }
  visit_job(edit saved, awa)
  shared = "Small: Awa 2000, Binta 2000"
  expect planned(saved) == [shared, "Small: Cheikh 3000", "Big: Binta 8000"]
  save_truck(edit saved, Truck { ..truck_in(saved, big), is_working: false })
  expect planned(saved) == [shared, "Small: Binta 4000", "Spare: Binta 4000", "No room: Cheikh"]

  visit_job(edit alone, awa)
  save_truck(edit alone, Truck { ..truck_in(alone, big), is_working: false })
  expect planned(alone) == ["Small: Awa 2000", "Small: Cheikh 3000", "No room: Binta"]
}

test "a visit that ends a booking takes no other job's room, though a cancellation can" {
  var saved = with_three_trips([emma, awa, fatou, demba])
  var canceled = copy saved
  visit_job(edit saved, emma, on: days_after(today, -1))
  expect planned(saved) == ["Big: Awa 3000", "Big: Demba 6000", "No room: Fatou"]
  cancel(edit canceled, emma)
  expect planned(canceled)
    == ["Big: Awa 3000", "Big: Fatou 8000", "Big: Fatou 6000", "No room: Demba"]
}

test "a visit that brings back an older booking takes no other job's room" {
  var saved = with_three_trips([fatou])
  visit_job(edit saved, fatou)
  visit = saved.last_id
  diary.change(edit saved, today, it => it.save_booking(fatou, march(2), today))
  diary.change(edit saved, today, it => it.remove_visit(fatou, visit))
  for tank in [awa, demba] { book_today(edit saved, tank) }
  visit_job(edit saved, fatou)
  expect planned(saved) == ["Big: Awa 3000", "Big: Demba 6000", "No room: Fatou"]
}

// Big has started a load of Awa, Binta and Emma in Yoff, and Emma is then found to be in Ngor.
// Fatou was booked second, and would take all of Big's trips.
fn with_a_stray(trips: Int) -> Book {
  var saved = with_three_trips([awa, fatou, binta, emma])
  truck_in(edit saved, big).trips = trips
  for tank in [awa, binta, demba, emma] {
    tank_in(edit saved, tank).size = 2000
    customer_in(edit saved, tank).contact.neighborhood = "Yoff"
  }

  tank_in(edit saved, fatou).size = 8000 * trips
  visit_job(edit saved, awa)
  contact = Contact { ..customer_in(saved, emma).contact, neighborhood: "Ngor" }
  diary.change(edit saved, today, it => it.set_contact(owner_of(emma), contact))
  saved
}

test "a mixed load stays whole while it's started, and is unmixed once it isn't" {
  var saved = with_a_stray(3)
  expect planned(saved) == ["Big: Awa 2000, Binta 2000, Emma 2000", "No room: Fatou"]
  if each(true, false) {
    visit_job(edit saved, awa, on: days_after(today, -1))
    expect planned(saved) == ["Big: Binta 2000", "Big: Emma 2000", "No room: Fatou"]
  } else {
    visit = saved.last_id
    diary.change(edit saved, today, it => it.remove_visit(awa, visit))
    expect planned(saved) == ["Big: Awa 2000, Binta 2000", "Big: Emma 2000", "No room: Fatou"]
  }
}

test "a visit doesn't unmix it if that takes a job's room, and then no other job joins it" {
  var saved = with_a_stray(1)
  visit_job(edit saved, awa, on: days_after(today, -1))
  book_today(edit saved, demba)
  expect planned(saved) == ["Big: Binta 2000, Emma 2000", "No room: Fatou", "No room: Demba"]
  cancel(edit saved, fatou)
  expect planned(saved) == ["Big: Binta 2000, Demba 2000", "No room: Emma"]
}

// Small has visited Awa, and has Binta next. Planned afresh, they'd share a load on Big.
fn under_way() -> Book {
  var saved = diary_book([awa], day: 1)
  visit_job(edit saved, awa)
  book_today(edit saved, binta)
  saved
}

const afresh: List<Text> = ["Big: Awa 3000, Binta 3000"]

test "a correction keeps the started loads if they still fit, and else plans the day afresh" {
  var saved = under_way()
  save_truck(edit saved, Truck { ..truck_in(saved, small), name: "Little", trips: 1 })
  expect planned(saved) == ["Little: Awa 3000", "Big: Binta 3000"]
  save_truck(edit saved, Truck { ..truck_in(saved, small), capacity: 2900 })
  expect planned(saved) == afresh

  for (size, loads) in [
    (3500, "Small: Awa 3500; Small: Binta 3000"),
    (4500, "Big: Awa 4500, Binta 3000"),
  ] {
    saved = under_way()
    tank = Tank { ..tank_in(saved, awa), size }
    _ = diary.change(edit saved, today, it => it.save_tank(owner_of(awa), tank))
    expect planned(saved).join("; ") == loads
  }

  saved = under_way()
  diary.change(edit saved, today, it => it.remove_truck(small))
  expect planned(saved) == afresh
}

test "a waiting stop doesn't go back to its started load when the truck is working again" {
  var saved = diary_book([awa, binta], day: 1)
  visit_job(edit saved, awa)
  for is_working in [false, true] {
    save_truck(edit saved, Truck { ..truck_in(saved, big), is_working })
  }

  expect planned(saved) == ["Big: Awa 3000", "Small: Binta 3000"]
}

test "an older book has the plan that it had, and its visited jobs stay put from then on" {
  text = json.encode(Book { ..under_way(), plan: none }).replace(`,"plan":null`, "")
  expect not text.contains("plan")
  var saved = backup.read_book(text) else panic("an older book opens")
  expect planned(saved) == afresh
  cancel(edit saved, binta)
  expect planned(saved) == ["Big: Awa 3000"]
}

test "the book keeps the visited jobs under the name that it always has" {
  text = json.encode(under_way())
  expect text.contains("\"done\":[{awa}]") and backup.read_book(text) == under_way()
}

test "a plan that was saved with a job waiting beside an idle truck gives it that truck" {
  var saved = diary_book()
  truck_in(edit saved, small).trips = 1
  for tank in [awa, cheikh, binta] { book_today(edit saved, tank) }
  saved.plan = saved.plan.map(it => SavedPlan { ..it, loads: it.loads[..1] })
  both: List<Text> = ["Big: Awa 3000, Binta 3000", "Small: Cheikh 3000"]
  expect planned(saved) == both
  book_today(edit saved, emma)
  expect planned(saved) == both + ["No room: Emma"]
}

test "a job that's visited under No room isn't offered a freed trip" {
  var saved = diary_book()
  truck_in(edit saved, small).trips = 1
  for tank in [awa, cheikh] { book_today(edit saved, tank) }
  visit_job(edit saved, cheikh)
  book_today(edit saved, binta)
  expect planned(saved) == ["Big: Awa 3000, Binta 3000", "No room: Cheikh"]
}

test "today's plan has no part in tomorrow's" {
  var saved = under_way()
  for tank in [awa, binta] {
    diary.change(edit saved, today, it => it.save_booking(tank, march(2), today))
  }

  expect planned(saved, on: march(2), today: march(2)) == afresh
}

test "a change that leaves today's work alone doesn't touch the saved plan" {
  var saved = diary_book([awa], day: 1)
  book_today(edit saved, awa)
  expect saved == diary_book([awa], day: 1)
}

type Pick = Int where 1 <= it <= 3

test "whatever loads a file holds, every job is planned whole or has no room" (
  drawn: [(Pick, [(Pick, Volume?)])],
) {
  var saved = under_way()
  loads = drawn.map(((truck, stops)) => SavedLoad {
    truck,
    stops: stops.map(((pick, part)) => SavedStop { tank: [awa, binta, cheikh][pick - 1], part }),
  })

  saved.plan = saved.plan.map(it => SavedPlan { ..it, loads })
  plan = diary_for(saved).days[0].plan
  for tank in [awa, binta] {
    stops = plan.trips.flat_map(it => it.load.stops).filter(it => it.tank == tank)
    expect stops.sum(it => Int(it.liters)) + plan.no_room.count(it => it.tank == tank) * 3000
      == 3000
  }
}
