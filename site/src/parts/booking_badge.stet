// Where a tank's booking stands, wherever the tank is listed.
import ../rules/tanks { Tank }
import ../store
import ../words

pub view BookingBadge(tank: Tank) {
  if tank.open_booking(store.today) is some(booking) {
    day = words.day(booking.day, store.today)
    <span class="booking">
      if tank.is_missed(store.today) {
        <span class="badge danger">"Missed"</span>" {day}"
      } else {
        <span class="badge success">"Booked for {day}"</span>
      }
      <OlderBookings tank={tank}/>
    </span>
  } else if tank.answer(store.today) == :booked {
    <span class="booking"><span class="badge warning">"Needs a day"</span></span>
  }
}

// Names any booking whose visit was removed or changed after the tank was booked again.
pub view OlderBookings(tank: Tank) {
  for older in tank.unsettled(store.today) if tank.open_booking(store.today) != older {
    <small class="warning">
      " It was booked for {words.day(older.day, store.today)} before, and no visit has settled that."
    </small>
  }
}
