// The missed bookings, and then a sheet for today and for each later day that has bookings.
import locale
import ../forms/booking_form { BookButton }
import ../forms/visit_form { RecordVisitButton }
import ../layout { Layout }
import ../parts/booking_badge { BookingBadge, OlderBookings }
import ../parts/phone { CallLink }
import ../rules/diary { Day }
import ../rules/forecasts { Forecast }
import ../rules/trucks { Truck }
import ../store
import ../words

pub view DiaryScreen() at "/diary" in Layout {
  <title>"Diary · Septic Round"</title>
  <header>
    <hgroup>
      <h1>"Diary"</h1>
      <p>"Each day's jobs get their trucks in the order that you booked them."</p>
    </hgroup>
  </header>
  if not store.diary.missed.is_empty() {
    <section class="missed card" aria-label="Missed bookings">
      <h2>"Missed"</h2>
      <p class="muted">"Record the visit if it was made, or else move or cancel the booking."</p>
      <ul>
        for found in store.diary.missed key found.tank.id {
          <StopRow found={found} liters={found.tank.size}>
            <BookingBadge tank={found.tank}/>
          </StopRow>
        }
      </ul>
    </section>
  }
  for day in store.diary.days { <DaySheet day={day}/> }
}

view DaySheet(day: Day) {
  <section class="day" aria-label={words.date(day.date, store.today)}>
    <h2>
      if day.date == store.today { "Today · " }
      {locale.date(day.date, :full)}
    </h2>
    if day.booked.is_empty() {
      <p class="empty">
        "Nothing is booked for today. Book a tank from Calls, or from its own page."
      </p>
    } else {
      <div class="sheets">
        if not day.plan.no_room.is_empty() { <NoRoom day={day}/> }
        for truck in store.book.trucks { <TruckSheet day={day} truck={truck}/> }
      </div>
    }
  </section>
}

view NoRoom(day: Day) {
  <article class="no-room card">
    <h3 class="danger">"No room"</h3>
    <ul>
      for job in day.plan.no_room key job.tank {
        <StopRow
          found={day.household(job.tank)}
          liters={job.size}
          is_done={day.is_done(job.tank, store.today)}
        >
          <span class="reason danger">{words.no_room(job.why_no_room(store.book.trucks))}</span>
        </StopRow>
      }
    </ul>
  </article>
}

view TruckSheet(day: Day, truck: Truck) {
  live loads = day.plan.loads_of(truck)

  <article class="sheet card" aria-label={truck.name}>
    <header>
      <h3>
        "{truck.name} "
        <small class="muted">
          {words.trips_used(@loads.size, truck)}
          if not truck.is_working { " · Not working" }
        </small>
      </h3>
    </header>
    for i, load in @loads key i {
      <h4>{words.load_title(i + 1, load)}</h4>
      <ul>
        for stop in load.stops key stop.tank {
          found = day.household(stop.tank)
          <StopRow
            found={found}
            liters={stop.liters}
            truck_id={truck.id}
            is_done={day.is_done(stop.tank, store.today)}
          >
            <OlderBookings tank={found.tank}/>
          </StopRow>
        }
      </ul>
    }
  </article>
}

// The children are anything more that has to be said of the job.
view StopRow(
  found: Forecast,
  liters: Int,
  truck_id: Int? = none,
  is_done: Bool = false,
  children: view(),
) {
  <li class="stop">
    <div class="about">
      <span class="title">
        <a class="name" href="/customers/{found.customer_id}">{found.title()}</a>
        if is_done { " " <span class="badge success">"Done"</span> }
      </span>
      <span>{words.whereabouts(found.contact)}</span>
      <span class="muted">{words.work(liters, found.tank)}</span>
      children()
    </div>
    <div class="buttons">
      <CallLink contact={found.contact}/>
      // A job that's done keeps this, since it may take another trip.
      <RecordVisitButton found={found} planned_truck={truck_id}/>
      if not is_done { <BookButton found={found} class="ghost"/> }
    </div>
  </li>
}
