// Where a tank's booking stands, wherever the tank is listed.
import ../rules/standings
import ../rules/tanks { Tank }
import ../store
import ../words

pub view BookingBadge(tank: Tank) {
  match standings.of(tank, store.today) {
    :booked(day, _) => <span class="booking">
      <span class="badge success">"Booked for {words.day(day, store.today)}"</span>
      <OlderBookings tank={tank}/>
    </span>
    :missed(day, _) => <span class="booking">
      <span class="badge danger">"Missed"</span>" {words.day(day, store.today)}"
      <OlderBookings tank={tank}/>
    </span>
    :needs_a_day => <span class="booking"><span class="badge warning">"Needs a day"</span></span>
    :not_called | :no_answer | :not_yet => {}
  }
}

// Names any booking whose visit was removed or changed after the tank was booked again.
pub view OlderBookings(tank: Tank) {
  for older in tank.unsettled(store.today) if tank.open_booking(store.today) != older {
    <small class="warning">
      " It was booked for {words.day(older.day, store.today)} before, and no visit has settled that."
    </small>
  }
}
