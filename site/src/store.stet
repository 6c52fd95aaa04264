// The book as this browser keeps it, and what follows from it today.
import locale
import storage
import time { Date }
import ./rules/example
import ./rules/forecasts

pub var today = local_today()

// A first visit opens on the example, which isn't saved until something in it is changed.
live slot = storage.slot("book", example.book_on(@today), area: :unsent)

pub live book = @slot.value
pub live all_forecasts = forecasts.of(@book, @today)

fn local_today() -> Date { locale.local_date(Clock.now()) else time.date(Clock.now()) }

// The page may be left open in the truck's cab for days.
task follow_the_date {
  loop {
    await sleep(1m)
    if local_today() != @today { @today = local_today() }
  }
}
