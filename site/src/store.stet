// The book as this browser keeps it, and what follows from it today.
import locale
import storage
import time { Date }
import extra/undo
import widgets/toasts
import ./rules/backup
import ./rules/book { Book }
import ./rules/diary
import ./rules/example
import ./rules/forecasts
import ./rules/refusals { Refusal }
import ./rules/visit_checks

const slot_name = "book"

pub var today = local_today()

// A first visit opens on the example, which isn't saved until something in it is changed.
live slot = storage.slot(
  slot_name,
  example.book_on(@today),
  from_text: backup.read_book,
  area: :unsent,
  shows_notice: false,
  on.outside_change: @history.clear(),
)

// The book as it was before a change, and the words for that change.
data Version { book: Book, replaced_by: Text }

var history = undo.History<Version>.new(max_steps: 20)

// The book that the history leads back from. A frozen tab doesn't hear of another's saves, so the
// history is only used while this is still what's saved.
var last_made: Book? = none

// A slot keeps text that it couldn't read under this key, once something is saved in its place.
live unread = storage.slot("book.unread", Text(), from_text: as_written, area: :unsent)

fn as_written(text: Str) -> Text? { text }

pub live has_damaged_copy = @slot.is_unreadable or not @unread.value.is_empty()
pub live has_save_failed = @slot.has_failed
pub live can_undo = @history.can_undo()
pub live book = @slot.value
pub live mistake = visit_checks.first_mistake(@book, @today)
pub live all_forecasts = forecasts.of(@book, @today)
pub live diary = diary.of(@all_forecasts, @book.trucks, @book.plan, @today)

// Every change to the book goes through here, so that today's plan follows it.
pub fn change<R: Owned>(what: Str, make_change: pure fn(edit Book) -> R fails Refusal) -> R {
  day = @today
  save(what, it => diary.change(edit it, day, make_change))
}

// The other book brings its own plan.
pub fn replace_book(what: Str, other: Book) { save(what, it => it = copy other) }

// Saves a change and announces it, and lets it be undone.
fn save<R: Owned>(what: Str, make_change: pure fn(edit Book) -> R fails Refusal) -> R {
  (before, answer) = @slot.change(it => (copy it, make_change(edit it)))
  if @last_made != before { @history.clear() }
  @last_made = @book
  if @book != before {
    @history.record(Version { book: before, replaced_by: what })
    if not @has_save_failed { toasts.show(what, kind: :success) }
  }

  answer
}

// The text of the book that couldn't be read.
pub fn damaged_copy() -> Text {
  if @slot.is_unreadable { Storage.get(:unsent, slot_name) else "" } else { @unread.value }
}

pub fn undo_last_change() {
  var version = Version { book: @book, replaced_by: "" }
  if not @history.undo(edit version) { return }
  expected = @last_made
  is_undone = @slot.change(it => {
    if expected != it { return false }
    it = copy version.book
    true
  })

  if is_undone {
    @last_made = @book
    toasts.show("Undone. {version.replaced_by}")
  } else {
    @history.clear()
    toasts.show("Another tab has changed the book, so nothing was undone.")
  }
}

fn local_today() -> Date { locale.local_date(Clock.now()) else time.date(Clock.now()) }

// The page may be left open in the truck's cab for days.
task follow_the_date {
  loop {
    await sleep(1m)
    check_the_date()
  }
}

// That timer stands still while a phone sleeps.
task catch_up_on_waking {
  loop {
    await Window.wait_for(["visibilitychange", "focus"])
    check_the_date()
  }
}

fn check_the_date() {
  if local_today() != @today { @today = local_today() }
}
