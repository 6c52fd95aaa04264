import json
import ../books { awa, binta, cheikh, demba, diary_book, emma, fatou }
import ./backup
import ./book { Book, Contact }
import ./diary
import ./forecasts
import ./samples { days_after, emptied, march }
import ./trucks { Truck }

const today = march(1)

fn planned(saved: Book, on: Date = today) -> List<Text> {
  days = diary.of(forecasts.of(saved, on), saved.trucks, saved.plan, on).days
  day = days[0]
  loads = day.plan.trips.map(trip => {
    stops = trip.load.stops.map(it => "{day.household(it.tank).title()} {it.liters}")
    "{trip.load.truck.name}: {stops.join(", ")}"
  })

  loads + day.plan.no_room.map(job => "No room: {day.household(job.tank).title()}")
}

fn do_job(edit saved: Book, tank: Int, on: Date = today) {
  diary.change(edit saved, today, it => it.save_visit(tank, emptied("{on}", 1800), today))
}

fn book_today(edit saved: Book, tank: Int) {
  diary.change(edit saved, today, it => it.save_booking(tank, today, today))
}

fn cancel(edit saved: Book, tank: Int) {
  diary.change(edit saved, today, it => it.cancel_booking(tank, today))
}

fn save_truck(edit saved: Book, take truck: Truck) {
  diary.change(edit saved, today, it => it.save_truck(truck))
}

// Big alone is working, and makes three trips. The jobs were booked yesterday.
fn with_three_trips(booked: [Int]) -> Book {
  var saved = diary_book()
  saved.trucks[0].trips = 3
  saved.trucks[1].is_working = false
  for tank in booked { saved.save_booking(tank, today, days_after(today, -1)) }
  saved
}

test "a cancellation doesn't push a waiting stop out of a started load" {
  var saved = with_three_trips([emma, awa, fatou, binta])
  saved.customers[1].tanks[0].size = 10_000
  do_job(edit saved, awa)
  shared = "Big: Awa 3000, Binta 2000"
  expect planned(saved) == ["Big: Emma 4000", shared, "Big: Binta 8000", "No room: Fatou"]
  cancel(edit saved, emma)
  expect planned(saved) == [shared, "Big: Binta 8000", "No room: Fatou"]
}

test "nor does another truck's breakdown, unless the rest of that job then has no room at all" {
  var saved = diary_book([awa, cheikh, binta], day: 1)
  saved.customers[0].tanks[0].size = 2000
  saved.customers[1].tanks[0].size = 10_000
  saved.trucks.push(Truck { id: 3, name: "Spare", capacity: 4000, hose: 20, trips: 1 })
  var alone = Book { ..saved, trucks: saved.trucks[..2] }
  do_job(edit saved, awa)
  shared = "Small: Awa 2000, Binta 2000"
  expect planned(saved) == [shared, "Small: Cheikh 3000", "Big: Binta 8000"]
  save_truck(edit saved, Truck { ..saved.trucks[0], is_working: false })
  expect planned(saved) == [shared, "Small: Binta 4000", "Spare: Binta 4000", "No room: Cheikh"]

  do_job(edit alone, awa)
  save_truck(edit alone, Truck { ..alone.trucks[0], is_working: false })
  expect planned(alone) == ["Small: Awa 2000", "Small: Cheikh 3000", "No room: Binta"]
}

test "a visit that ends a booking takes no other job's room, though a cancellation can" {
  var saved = with_three_trips([emma, awa, fatou, demba])
  var canceled = copy saved
  do_job(edit saved, emma, on: days_after(today, -1))
  expect planned(saved) == ["Big: Awa 3000", "Big: Demba 6000", "No room: Fatou"]
  cancel(edit canceled, emma)
  expect planned(canceled)
    == ["Big: Awa 3000", "Big: Fatou 8000", "Big: Fatou 6000", "No room: Demba"]
}

test "a visit that brings back an older booking takes no other job's room" {
  var saved = with_three_trips([fatou])
  do_job(edit saved, fatou)
  visit = saved.last_id
  diary.change(edit saved, today, it => it.save_booking(fatou, march(2), today))
  diary.change(edit saved, today, it => it.remove_visit(fatou, visit))
  for tank in [awa, demba] { book_today(edit saved, tank) }
  do_job(edit saved, fatou)
  expect planned(saved) == ["Big: Awa 3000", "Big: Demba 6000", "No room: Fatou"]
}
