import ../books { awa, binta, diary_book, emma, owner_of, tank_in }
import ./book { Book }
import ./forecasts
import ./samples { date, emptied, march, partly_emptied }
import ./tanks { Call, Tank }

fn open_day(saved: Book, today: Int) -> Date? {
  tank_in(saved, emma).open_booking(march(today))?.day
}

test "a booking can be for today or up to 60 days ahead, and booking again moves it" {
  var saved = diary_book()
  for day in ["2027-02-28", "2027-05-01"] {
    expect saved.save_booking(emma, date(day), march(1)) fails Refusal.unbookable_day
  }

  expect saved.save_booking(99, march(2), march(1)) fails Refusal.gone
  expect saved == diary_book()
  for day in ["2027-03-01", "2027-04-30"] {
    saved.save_booking(emma, date(day), march(1))
    expect tank_in(saved, emma).bookings.map(it => it.day) == [date(day)]
  }
}

test "which visits settle a booking that was made on March 1 for March 20" {
  booking = Booking { id: 1, day: march(20), made_on: march(1) }
  for (visit, outcome) in [
    (emptied("2027-02-28", 100), Outcome.unsettled),
    (emptied("2027-03-01", 100), Outcome.ended),
    (partly_emptied("2027-03-19", 100), Outcome.unsettled),
    (emptied("2027-03-19", 100), Outcome.ended),
    (partly_emptied("2027-03-20", 100), Outcome.visited),
    (emptied("2027-03-20", 100), Outcome.visited),
    (partly_emptied("2027-03-21", 100), Outcome.ended),
    (emptied("2028-03-01", 100), Outcome.unsettled),
  ] {
    expect booking.outcome([visit], march(21)) == outcome
  }

  twice = [emptied("2027-03-10", 100), emptied("2027-03-20", 100)]
  expect booking.outcome(twice, march(20)) == :ended
}

test "not yet cancels a booking, but no answer and a change to the tank don't" {
  var saved = diary_book([emma])
  saved.set_call(emma, Call { day: march(1), answer: :no_answer })
  saved.set_call(emma, none)
  _ = saved.save_tank(owner_of(emma), Tank { ..tank_in(diary_book(), emma), size: 5000 })
  expect open_day(saved, 1) == march(4)
  saved.set_call(emma, Call { day: march(1), answer: :not_yet })
  expect open_day(saved, 1) is none

  saved.save_booking(emma, march(5), march(1))
  saved.cancel_booking(emma, march(1))
  expect open_day(saved, 1) is none and tank_in(saved, emma).answer(march(1)) is none
}

test "a tank that was left empty today can be booked again, for a later day" {
  var saved = diary_book([emma], day: 1)
  saved.save_visit(emma, emptied("2027-03-01", 4000), march(1))
  expect saved.save_booking(emma, march(1), march(1)) fails Refusal.already_visited
  saved.save_booking(emma, march(20), march(1))
  expect open_day(saved, 1) == march(20)
    and tank_in(saved, emma).visited_booking(march(1))?.id == 101
  saved.save_visit(emma, emptied("2027-03-02", 100), march(2))
  expect open_day(saved, 2) is none
}

test "if a visit is removed once the tank is booked again, the older booking waits its turn" {
  var saved = diary_book([emma], day: 1)
  saved.save_visit(emma, partly_emptied("2027-03-01", 1000), march(1))
  saved.save_booking(emma, march(2), march(1))
  saved.remove_visit(emma, 102)
  saved.save_booking(emma, march(3), march(1))
  expect open_day(saved, 1) == march(3)
  saved.cancel_booking(emma, march(1))
  expect open_day(saved, 1) == march(1)
}

test "a booking that's moved was still made when it was" {
  var saved = diary_book([emma], day: 2)
  saved.save_booking(emma, march(6), march(3))
  saved.save_visit(emma, emptied("2027-03-02", 4000), march(3))
  expect open_day(saved, 3) is none
}

test "settled bookings don't pile up" {
  var saved = diary_book()
  for day in 1..=5 {
    saved.save_booking(emma, march(day), march(day))
    saved.save_visit(emma, emptied("{march(day)}", 100), march(day))
  }

  expect tank_in(saved, emma).bookings.size == 1
}

test "bookings change no estimate" {
  [plain, booked] = [diary_book(), diary_book([awa, binta, emma])].map(
    saved => forecasts.of(saved, march(10)).map(it => (it.estimate, it.outlook))
  ) else panic("there are two books")
  expect plain == booked
}
