import ../books { small_book }
import ./book { Fault }
import ./example
import ./samples { date, days_after, emptied, partly_emptied }
import ./tanks { Call, Visit }

const today = date("2027-03-01")

test "a book reads back as it was written" {
  var called = small_book()
  called.set_call(11, Call { day: today, answer: :booked })
  for saved in [Book {}, called, example.book_on(today)] {
    expect read_file(write(saved, today), today) == Backup { made_on: today, book: saved }
  }
}

test "a file that isn't a sound backup is refused" {
  good = write(small_book(), today)
  for text in [
    "",
    "\{}",
    good[..good.size - 5],
    good.replace(`"size":3500`, `"size":0`),
    good.replace(`"id":21`, `"id":11`),
    good.replace(`"last_id":100`, `"last_id":20`),
  ] {
    expect read_file(text, today) fails Unusable.damaged
  }
}

test "a backup whose count of ids has run out is damaged" {
  spent = Book { ..small_book(), last_id: Int.max_value() }
  expect read_file(write(spent, today), today) fails Unusable.damaged
}

// Binta's tank was left empty on January 1, and partly emptied on February 11.
fn with_visit_to_binta(visit: Visit) -> Book {
  var saved = small_book()
  saved.customers[1].tanks[0].visits.push(Visit { ..visit, id: 99 })
  saved
}

test "a backup is refused for a visit that couldn't have been typed" {
  for (visit, fault) in [
    (emptied("2028-03-01", 100), Fault.future_day),
    (partly_emptied("2027-03-02", 100), Fault.future_day),
    (emptied("1999-12-31", 100), Fault.long_ago),
    (emptied("2027-01-01", 100), Fault.already_emptied),
    (Visit { ..emptied("2027-02-10", 1), liters: none }, Fault.no_volume),
  ] {
    expect read_file(write(with_visit_to_binta(visit), today), today) fails Unusable.mistaken(
      Mistake { customer_id: 20, name: "Binta", day: visit.day, fault }
    )
  }
}

test "a backup is read if its visits only come close to being refused" {
  for visit in [
    emptied("2027-03-01", 100),
    emptied("2000-01-01", 100),
    emptied("2027-02-11", 100),
    partly_emptied("2027-01-01", 100),
    Visit { ..emptied("2027-02-10", 1), truck: none, liters: none },
  ] {
    saved = with_visit_to_binta(visit)
    expect read_file(write(saved, today), today).book == saved
  }
}

test "a visit is judged by today's date, and not by the day that the backup says it was made" {
  saved = with_visit_to_binta(emptied("2028-03-01", 100))
  expect read_file(write(saved, date("2028-03-02")), today) fails Unusable.mistaken(_)
}

test "a tank that was made smaller than its old visits doesn't spoil the backup" {
  var saved = small_book()
  _ = saved.save_tank(20, tanks.Tank { ..saved.customers[1].tanks[0], size: 2000 })
  expect read_file(write(saved, today), today).book == saved
}

test "the browser's own copy is unreadable if two things share an id, but not for a wrong date" {
  expect read_book(json.encode(small_book()).replace(`"id":21`, `"id":11`)) is none
  early = with_visit_to_binta(emptied("2028-03-01", 100))
  expect read_book(json.encode(early)) == early
}

test "on any day, the example passes the checks that a backup gets" (offset: u16) {
  day = days_after(date("2020-01-01"), offset)
  expect read_file(write(example.book_on(day), day), day) succeeds
}
