// What all the forms share.
import calls { CallError }
import unicode
import widgets/dialog
import ../rules/bookings
import ../rules/refusals { Refusal }
import ../rules/tanks { Tank }
import ../rules/visit_checks
import ../store
import ../words

pub type Name = Text where not unicode.trim(it).is_empty(), "Enter a name."

// A click outside doesn't close it, so a stray tap can't lose what has been typed.
pub view FormDialog(title: Str, on.close, children: view()) {
  <dialog.AlertDialog class="form-dialog" aria-label={title} on.close={on.close()}>
    <h2>{title}</h2>
    children()
  </dialog.AlertDialog>
}

// A field's message is put after its label, so the box keeps the two together in a grid.
pub view Field(label: Str, children: view()) {
  <div class="field"><label>{label} children()</label></div>
}

// Takes out any spaces between thousands once the entry is finished, so that the form can read it
// as it does any other number.
pub view LitersInput(liters: Int?, ...input) {
  var typed: Text? = none
  live text = @typed else (liters.map(it => "{it}") else "")

  <input
    inputmode="numeric"
    value={@text}
    on.input={@typed = value}
    on.change={if without_thousands_spaces(value) is some(digits) { @typed = digits }}
    ...
  />
}

// Gives "3000" for "3 000", and none for anything that isn't written in that way.
fn without_thousands_spaces(typed: Str) -> Text? {
  spaced =
    unicode.trim(typed).replace("\u{a0}", " ").replace("\u{202f}", " ").replace("\u{2009}", " ")
  groups = spaced.split(' ').list()
  is_grouped = groups.size > 1
    and groups[0].size <= 3
    and groups[1..].all(it => it.size == 3)
    and groups.all(it => it.parse_digits(10) is not none)
  if is_grouped { groups.join("") } else { none }
}

// The children are any other buttons, which go at the start.
pub view Buttons(on.cancel, children: view()) {
  <footer>
    children()
    <button type="button" on.click={on.cancel()}>"Cancel"</button>
    <button class="primary">"Save"</button>
  </footer>
}

// Undo doesn't outlast the page, so losing a history or a booking is asked about first.
pub fn confirm_removal(what: Str, removed: [Tank]) -> Bool {
  visit_count = removed.sum(tank => tank.visits.size)
  booking_count = removed.count(tank => tank.open_booking(store.today) is not none)
  var lost = List<Text>()
  if visit_count > 0 { lost.push(visit_count.with_noun("visit", "visits")) }
  if booking_count > 0 { lost.push(booking_count.with_noun("booking", "bookings")) }
  if lost.is_empty() { return true }
  detail = "That takes {lost.join(" and ")} out of the book too."
  await dialog.confirm("Remove {what}?", detail: detail, accept: "Remove", is_destructive: true)
}

// Puts a refusal into words, at the field that it's about.
pub fn explain(refusal: Refusal) -> CallError {
  match refusal {
    :gone => calls.invalid("This has been removed from the book, perhaps in another tab.")
    :faulty(:long_ago) => calls.invalid("A visit can't be from before 2000.", field: "day")
    :faulty(:future_day) => calls.invalid("A visit can't be in the future.", field: "day")
    :faulty(:no_volume) =>
      calls.invalid("Enter how many liters your truck removed.", field: "liters")
    :faulty(:too_little) => calls.invalid(
      "Enter at least {visit_checks.least_liters} liters. One cubic meter is 1,000 liters.",
      field: "liters",
    )
    :more_than_tank(size) => calls.invalid(
      "This tank only holds {words.liters(size)}. If it's really larger, change its size first.",
      field: "liters",
    )
    :faulty(:already_emptied) =>
      calls.invalid("The book already has it left empty on that day.", field: "day")
    :unbookable_day => calls.invalid(
      "Choose a day from today to {bookings.most_days_ahead} days ahead.",
      field: "day",
    )
    :already_visited =>
      calls.invalid("Today's job at this tank is done. Choose a later day.", field: "day")
    :former_customer => calls.invalid("This is a former customer. Bring them back to book a day.")
  }
}
