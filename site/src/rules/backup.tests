import ../books { awa, binta, customer, diary_book, owner_of, small_book, tank_in }
import ./example
import ./refusals { Fault }
import ./samples { date, days_after, emptied, emptied_by_another, partly_emptied }
import ./tanks { Call, Visit }
import ./visit_checks { Mistake }

const today = date("2027-03-01")

test "a book reads back as it was written" {
  var called = small_book()
  called.set_call(awa, Call { day: today, answer: :needs_a_day })
  for saved in [Book {}, called, diary_book([binta, awa]), example.book_on(today)] {
    expect read_file(write(saved, today)) == Backup { made_on: today, book: saved }
  }
}

test "an older book's Booked is written back as it was" {
  var saved = small_book()
  saved.set_call(awa, Call { day: today, answer: :needs_a_day })
  expect write(saved, today).contains(`"last_call":{"day":"2027-03-01","answer":"booked"}`)
}

test "a file that isn't a sound backup is refused" {
  good = write(small_book(), today)
  for text in [
    "",
    "\{}",
    good[..good.size / 2],
    good[..good.size - 5],
    good.replace(`"size":3500`, `"size":0`),
    good.replace(`"id":21`, `"id":11`),
    good.replace(`"last_id":100`, `"last_id":20`),
  ] {
    expect read_file(text) is none
  }
}

test "a backup whose count of ids has run out is damaged" {
  spent = Book { ..small_book(), last_id: Int.max_value() }
  expect read_file(write(spent, today)) is none
}

// Binta's tank was left empty on January 1, and partly emptied on February 11.
fn with_visit_to_binta(visit: Visit) -> Book {
  var saved = small_book()
  tank_in(edit saved, binta).visits.push(Visit { ..visit, id: 99 })
  saved
}

// Expects the book to be restored whole, and gives the first wrong visit that it then has.
fn mistake_once_restored(saved: Book, made_on: Date = today) -> Mistake? {
  found = read_file(write(saved, made_on)) else panic("every backup can be restored")
  expect found.book == saved
  visit_checks.first_mistake(found.book, today)
}

test "a backup is restored with a visit that couldn't have been typed, and that's found" {
  for (visit, fault) in [
    (emptied("2028-03-01", 100), Fault.future_day),
    (partly_emptied("2027-03-02", 100), Fault.future_day),
    (emptied("1999-12-31", 100), Fault.long_ago),
    (emptied("2027-01-01", 100), Fault.already_emptied),
    (Visit { ..emptied_by_another("2027-02-10"), truck: 1 }, Fault.no_volume),
    (partly_emptied("2027-02-10", 49), Fault.too_little),
  ] {
    expect mistake_once_restored(with_visit_to_binta(visit))
      == Mistake { customer_id: owner_of(binta), name: "Binta", day: visit.day, fault }
  }
}

test "a backup has no mistake if its visits only come close to being refused" {
  for visit in [
    emptied("2027-03-01", 100),
    emptied("2000-01-01", 100),
    emptied("2027-02-11", 100),
    partly_emptied("2027-01-01", 100),
    partly_emptied("2027-02-10", 50),
    emptied_by_another("2027-02-10"),
  ] {
    expect mistake_once_restored(with_visit_to_binta(visit)) is none
  }
}

test "a visit is judged by today's date, and not by the day that the backup says it was made" {
  saved = with_visit_to_binta(emptied("2028-03-01", 100))
  expect mistake_once_restored(saved, made_on: date("2028-03-02"))?.fault == :future_day
}

test "a tank that was made smaller than its old visits doesn't spoil the backup" {
  var saved = small_book()
  _ = saved.save_tank(owner_of(binta), tanks.Tank { ..tank_in(saved, binta), size: 2000 })
  expect mistake_once_restored(saved) is none
}

test "the browser's own copy is unreadable if two things share an id, but not for a wrong date" {
  expect read_book(json.encode(small_book()).replace(`"id":21`, `"id":11`)) is none
  early = with_visit_to_binta(emptied("2028-03-01", 100))
  expect read_book(json.encode(early)) == early
}

test "on any day, the example passes the checks that a backup gets" (offset: u16) {
  day = days_after(date("2020-01-01"), offset)
  saved = example.book_on(day)
  expect read_file(write(saved, day))?.book == saved
    and visit_checks.first_mistake(saved, day) is none
}

test "a backup is restored whatever its visits and its names say" (
  visits: List<Visit>,
  name: Text,
  made_on: Date,
) {
  saved = Book {
    customers: [customer(awa, name, name, 4000, 10, visits)],
    last_id: 12 + visits.size,
  }

  expect read_file(write(saved, made_on)) == Backup { made_on, book: saved }
}

test "a backup is damaged if its trips or its bookings' ids can't be right" {
  good = write(diary_book([awa, binta]), today)
  for text in [
    good.replace(`"trips":2`, `"trips":0`),
    good.replace(`"trips":2`, `"trips":13`),
    good.replace(`"id":102`, `"id":101`),
    good.replace(`"id":102`, `"id":103`),
  ] {
    expect read_file(text) is none
  }
}

test "a backup keeps who is former, and an older book or backup has nobody former" {
  var saved = small_book()
  saved.set_former(owner_of(binta), true)
  expect read_file(write(saved, today))?.book == saved
  older = json.encode(small_book()).replace(`,"is_former":false`, "")
  expect not older.contains("former") and read_book(older) == small_book()
  expect read_file(`{"made_on":"2027-02-27","book":` + older + `}`)?.book == small_book()
}
