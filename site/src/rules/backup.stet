// Writing the book to a file, and reading one back without trusting it.
import json { Json }
import time { Date }
import ./book { Book }

// Both fields are required, so that some other JSON file can't pass for an empty book.
pub data Backup { made_on: Date, book: Book }
Backup is Json { is_saved = true }

pub fn write(saved: Book, today: Date) -> Text {
  json.encode(Backup { made_on: today, book: saved })
}

// No book that was kept by hand comes near this.
const most_ids = Int.max_value() / 2

// Gives none if the file is damaged. A wrong visit isn't damage, since this may be the only copy.
pub fn read_file(text: Str) -> Backup? {
  // There are ids left for more than anyone could ever enter.
  claim if result is some(found) { found.book.last_id + 1_000_000_000_000 <= Int.max_value() }

  found = try json.try_decode<Backup>(text)
  if has_sound_ids(found.book) and found.book.last_id <= most_ids { found } else { none }
}

// Whatever its visits say, a book is restored just as it was backed up.
pub proof fn every_backup_restores(saved: Book, today: Date) {
  require has_sound_ids(saved) and saved.last_id <= most_ids
  claim read_file(write(saved, today)) == some(Backup { made_on: today, book: saved })
}

// Reads the book as the browser keeps it. A mistaken visit doesn't make that unreadable, or a clock
// that was set back would shut the owner out.
pub fn read_book(text: Str) -> Book? {
  found = try json.try_decode<Book>(text)
  if has_sound_ids(found) { found } else { none }
}

// If two things shared an id, now or after the next is added, a change could land on the wrong one.
fn has_sound_ids(saved: Book) -> Bool {
  tanks = saved.customers.flat_map(it => it.tanks)
  ids = saved.customers.map(it => it.id)
    + saved.trucks.map(it => it.id)
    + tanks.map(it => it.id)
    + tanks.flat_map(tank => tank.visits.map(it => it.id))
    + tanks.flat_map(tank => tank.bookings.map(it => it.id))
  saved.last_id >= book.new_id
    and ids.all(id => book.new_id < id <= saved.last_id)
    and Set.of(ids).size == ids.size
}
