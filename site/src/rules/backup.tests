import ../books { small_book }
import ./example
import ./samples { date }
import ./tanks { Call }

const today = date("2027-03-01")

test "a book reads back as it was written" {
  var called = small_book()
  called.set_call(11, Call { day: today, answer: :booked })
  for saved in [Book {}, called, example.book_on(today)] {
    expect read_file(write(saved, today)) == Backup { made_on: today, book: saved }
  }
}

test "a file that isn't a sound backup is refused" {
  good = write(small_book(), today)
  for text in [
    "",
    "\{}",
    good[..good.size - 5],
    good.replace(`"size":3500`, `"size":0`),
    good.replace(`"id":21`, `"id":11`),
    good.replace(`"last_id":100`, `"last_id":20`),
  ] {
    expect read_file(text) is none
  }
}
