// What all the forms share.
import unicode
import widgets/dialog
import ../rules/tanks { Tank }
import ../store

pub type Name = Text where not unicode.trim(it).is_empty(), "Enter a name."

// A click outside doesn't close it, so a stray tap can't lose what has been typed.
pub view FormDialog(title: Str, on.close, children: view()) {
  <dialog.AlertDialog class="form-dialog" aria-label={title} on.close={on.close()}>
    <h2>{title}</h2>
    children()
  </dialog.AlertDialog>
}

// A field's message is put after its label, so the box keeps the two together in a grid.
pub view Field(label: Str, children: view()) {
  <div class="field"><label>{label} children()</label></div>
}

// The children are any other buttons, which go at the start.
pub view Buttons(on.cancel, children: view()) {
  <footer>
    children()
    <button type="button" on.click={on.cancel()}>"Cancel"</button>
    <button class="primary">"Save"</button>
  </footer>
}

// Undo doesn't outlast the page, so losing a history or a booking is asked about first.
pub fn confirm_removal(what: Str, removed: [Tank]) -> Bool {
  visit_count = removed.sum(tank => tank.visits.size)
  booking_count = removed.count(tank => tank.open_booking(store.today) is not none)
  var lost = List<Text>()
  if visit_count > 0 { lost.push(visit_count.with_noun("visit", "visits")) }
  if booking_count > 0 { lost.push(booking_count.with_noun("booking", "bookings")) }
  if lost.is_empty() { return true }
  detail = "That takes {lost.join(" and ")} out of the book too."
  await dialog.confirm("Remove {what}?", detail: detail, accept: "Remove", is_destructive: true)
}
