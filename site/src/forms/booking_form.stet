// Booking a tank for a day, or moving or canceling its booking.
import icons { Icon }
import time { Date }
import ../parts/forecast { WhenFull }
import ../rules/bookings
import ../rules/diary
import ../rules/forecasts { Forecast }
import ../store
import ../words
import ./explanations { explain }
import ./form_dialog { Buttons, Field, FormDialog }

pub view BookButton(found: Forecast, ...button) {
  var is_open = false
  live is_booked = found.tank.open_booking(store.today) is not none
  live label = if @is_booked { "Move or cancel" } else { "Book" }

  if @is_booked or not found.is_former {
    <button aria-label="{@label} {found.title()}" on.click={@is_open = true} ...>
      <Icon name={icons.calendar_check}/>{@label}
    </button>
  }
  if @is_open {
    <BookingForm opened={found} on.close={@is_open = false}/>
  }
}

pub fn cancel_booking(found: Forecast) {
  (id, today) = (found.tank.id, store.today)
  store.change("Canceled the booking for {found.title()}", it => it.cancel_booking(id, today))
}

pub view BookingForm(opened: Forecast, on.close) {
  // Another tab may have changed the tank since the form was opened, or removed it.
  live found = store.all_forecasts.first_where(it => it.tank.id == opened.tank.id) else opened
  live booking = @found.tank.open_booking(store.today)
  live suggested = store.diary.suggest(@found, store.book.trucks, store.today)
  var chosen: Date? = if @found.tank.is_booked_ahead(store.today) {
    @booking?.day
  } else {
    @suggested
  }

  fn save(day: Date) {
    (id, today) = (opened.tank.id, store.today)
    store.change(
      "{@found.title()}: Booked for {words.day(day, today)}",
      it => it.save_booking(id, day, today),
    ) catch refusal {
      fail explain(refusal)
    }

    on.close()
  }

  fn cancel() {
    cancel_booking(@found) catch refusal { fail explain(refusal) }
    on.close()
  }

  <FormDialog title="Booking for {@found.title()}" on.close={on.close()}>
    // allow(unchecked-edit): The day is all that's saved, and it's the one that the form shows.
    <form on.submit={save(form)}>
      <WhenFull forecast={@found}/>
      <Field label="Day">
        <input
          name="day"
          type="date"
          min={store.today}
          max={store.today.plus_days(bookings.most_days_ahead)}
          value={edit @chosen}
          autofocus
        />
      </Field>
      <p class="suggestion muted">
        if @suggested is some(day) {
          "Suggested: "
          <button type="button" class="link" on.click={@chosen = day}>
            {words.day(day, store.today)}
          </button>
        } else {
          "None of the next {bookings.most_days_ahead} days has room for it."
        }
      </p>
      if @chosen is some(day) {
        for warning in warnings(@found, day) { <p class="alert warning" role="alert">{warning}</p> }
      }
      <Buttons on.cancel={on.close()}>
        if @booking is not none {
          <button type="button" class="ghost danger remove" on.click={cancel()}>
            "Cancel booking"
          </button>
        }
      </Buttons>
    </form>
  </FormDialog>
}

// None of these stops the booking. A day that's refused is explained when it's saved.
fn warnings(found: Forecast, day: Date) -> List<Text> {
  bookings.check_booking(day, found.tank, store.today) catch _ { return [] }
  var all = List<Text>()
  if not store.diary.has_room(found, day, store.book.trucks) {
    reason = diary.job_for(found).why_no_room(store.book.trucks)
    all.push("There's no room that day. {words.no_room(reason)}")
  }

  if found.outlook is some(outlook) and day > outlook.full_on {
    all.push("That's after the tank's full date, {words.date(outlook.full_on, store.today)}.")
  }

  visits = found.tank.visits.filter(it => it.day == day)
  if not visits.is_empty() {
    unless = if visits.any(it => it.is_left_empty) { "" } else { ", unless it takes more trips" }
    all.push("A visit is already recorded for that day, so the job will be marked done{unless}.")
  }

  all
}
