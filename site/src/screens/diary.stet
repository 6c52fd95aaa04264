// The missed bookings, and then a sheet for today and for each later day that has bookings.
import icons { Icon }
import locale
import widgets/toasts
import ../forms/booking_form { BookButton }
import ../forms/visit_form { RecordVisitButton }
import ../layout { Layout }
import ../parts/booking_badge { BookingBadge, OlderBookings }
import ../parts/phone { CallLink }
import ../rules/diary { Day, Progress }
import ../rules/forecasts { Forecast }
import ../rules/trucks { Truck }
import ../store
import ../words

pub view DiaryScreen() at "/diary" in Layout {
  <title>"Diary · Septic Round"</title>
  <header>
    <hgroup>
      <h1>"Diary"</h1>
      <p>"Each day's jobs get their trucks in the order that you booked them."</p>
    </hgroup>
  </header>
  if not store.diary.missed.is_empty() {
    <section class="missed card" aria-label="Missed bookings">
      <h2>"Missed"</h2>
      <p class="muted">"Record the visit if it was made, or else move or cancel the booking."</p>
      <ul>
        for found in store.diary.missed key found.tank.id {
          <StopRow found={found} liters={found.tank.size}>
            <BookingBadge tank={found.tank}/>
          </StopRow>
        }
      </ul>
    </section>
  }
  for day in store.diary.days { <DaySheet day={day}/> }
}

view DaySheet(day: Day) {
  <section class="day" aria-label={words.date(day.date, store.today)}>
    <h2>
      if day.date == store.today { "Today · " }
      {locale.date(day.date, :full)}
    </h2>
    if day.booked.is_empty() {
      <p class="empty">
        "Nothing is booked for today. Book a tank from Calls, or from its own page."
      </p>
    } else {
      <div class="sheets">
        if not day.plan.no_room.is_empty() { <NoRoom day={day}/> }
        for truck in store.book.trucks { <TruckSheet day={day} truck={truck}/> }
      </div>
    }
  </section>
}

view NoRoom(day: Day) {
  <article class="no-room card">
    <h3 class="danger">"No room"</h3>
    <ul>
      for job in day.plan.no_room key job.tank {
        <StopRow
          found={day.household(job.tank)}
          liters={job.size}
          progress={day.progress(job.tank)}
        >
          // A visited job stays here even once there's room, so no reason would hold.
          if day.is_visited(job.tank) {
            <span class="reason muted">"It takes none of the trucks' trips."</span>
          } else {
            <span class="reason danger">{words.no_room(job.why_no_room(store.book.trucks))}</span>
          }
        </StopRow>
      }
    </ul>
  </article>
}

view TruckSheet(day: Day, truck: Truck) {
  live loads = day.plan.loads_of(truck)

  <article class="sheet card" aria-label={truck.name}>
    <header>
      <h3>
        "{truck.name} "
        <small class="muted">
          {words.trips_used(@loads.size, truck)}
          if not truck.is_working { " · Not working" }
        </small>
      </h3>
      if not @loads.is_empty() {
        <button
          aria-label="Copy for the driver of {truck.name} on {words.date(day.date, store.today)}"
          on.click={copy_sheet(sheet_text(day, truck))}
        >
          <Icon name={icons.clipboard_copy}/>"Copy for the driver"
        </button>
      }
    </header>
    for i, load in @loads key i {
      <h4>{words.load_title(i + 1, load)}</h4>
      <ul>
        for stop in day.stops_of(load) key stop.tank {
          found = day.household(stop.tank)
          <StopRow
            found={found}
            liters={stop.liters}
            truck_id={truck.id}
            progress={day.progress(stop.tank)}
          >
            <OlderBookings tank={found.tank}/>
          </StopRow>
        }
      </ul>
    }
  </article>
}

// What follows a household's name at a stop, on the screen and in the driver's text alike. `tone`
// is the class that colors its badge.
data Mark { key text: Text, tone: Literal = "" }

fn marks_of(found: Forecast, progress: Progress) -> List<Mark> {
  var marks = List<Mark>()
  if found.is_former { marks.push(Mark { text: "Former", tone: "warning" }) }
  match progress {
    :waiting => {}
    :under_way(made, stops) => marks.push(Mark { text: "{made} of {stops} trips made" })
    :done => marks.push(Mark { text: "Done", tone: "success" })
  }

  marks
}

fn sheet_text(day: Day, truck: Truck) -> Text {
  loads = day.plan.loads_of(truck)
  var paragraphs: List<Text> = [
    "{locale.date(day.date, :full)}\n{truck.name}: {words.trips_used(loads.size, truck)}",
  ]
  for i, load in loads {
    paragraphs.push(words.load_title(i + 1, load))
    for stop in day.stops_of(load) {
      found = day.household(stop.tank)
      marks = marks_of(found, day.progress(stop.tank)).map(it => it.text)
      lines: List<Text> = [
        ([found.title()] + marks).join(" · "),
        if found.contact.phone.is_empty() { "No phone number" } else { found.contact.phone },
        words.whereabouts(found.contact),
        words.work(stop.liters, found.tank),
      ]
      paragraphs.push(lines.join("\n"))
    }
  }

  paragraphs.join("\n\n")
}

action copy_sheet(text: Text) {
  restart if running

  if await Clipboard.write(text) {
    toasts.show("Copied. Paste it into a message to the driver.", kind: :success)
  } else {
    toasts.show("This browser wouldn't copy the sheet.", kind: :error)
  }
}

// The children are anything more that has to be said of the job.
view StopRow(
  found: Forecast,
  liters: Int,
  truck_id: Int? = none,
  progress: Progress = :waiting,
  children: view(),
) {
  <li class="stop">
    <div class="about">
      <span class="title">
        <a class="name" href="/customers/{found.customer_id}">{found.title()}</a>
        for mark in marks_of(found, progress) {
          " " <span class="badge {mark.tone}">{mark.text}</span>
        }
      </span>
      <span>{words.whereabouts(found.contact)}</span>
      <span class="muted">{words.work(liters, found.tank)}</span>
      children()
    </div>
    <div class="buttons">
      <CallLink contact={found.contact}/>
      // A visited job keeps this, since it may take another trip.
      <RecordVisitButton found={found} planned_truck={truck_id}/>
      if progress == :waiting { <BookButton found={found} class="ghost"/> }
    </div>
  </li>
}
