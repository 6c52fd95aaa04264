// A job that's booked for a day. Whether it's settled is worked out from the tank's visits, and
// never saved, so that correcting or removing a visit puts the booking right too.
import time { Date }
import ./refusals { Refusal }
import ./tanks { Tank, Visit }

pub const most_days_ahead = 60

pub data Booking {
  // It gets a new id when it's moved, so a day's ids give the order of its jobs.
  key id: Int,
  day: Date,
  made_on: Date,
  // The tank had already been left empty on `made_on`, so this is for the emptying after that.
  follows_emptying: Bool = false,
}

// Any visit on the booked day makes the job `visited`, even if it has trips to come. A job is only
// called done once its stops say so, which `diary.Progress` decides.
pub type Outcome = unsettled | visited | ended

// A visit that's wrongly dated in the future hasn't happened, so it settles nothing yet.
pub fn Booking.outcome(self, visits: [Visit], today: Date) -> Outcome {
  spec is_needless = any visit in visits {
    visit.is_left_empty
      and @made_on <= visit.day < @day
      and visit.day <= today
      and not (visit.day == @made_on and @follows_emptying)
  }

  claim (result == :visited)
    == (not is_needless and @day <= today and any visit in visits { visit.day == @day })
  claim (result == :unsettled)
    == (not is_needless and every visit in visits { not (@day <= visit.day <= today) })

  if visits.any(it => it.day <= today and @is_made_needless_by(it)) { return :ended }
  if @day > today { return :unsettled }
  if visits.any(it => it.day == @day) { return :visited }
  if visits.any(it => @day < it.day <= today) { :ended } else { :unsettled }
}

fn Booking.is_made_needless_by(self, visit: Visit) -> Bool {
  is_since = if @follows_emptying { visit.day > @made_on } else { visit.day >= @made_on }
  visit.is_left_empty and is_since and visit.day < @day
}

// However many days pass, it takes a visit to settle a booking.
pub proof fn never_lapses(booking: Booking, visits: [Visit], today: Date, later: Date) {
  require today <= later and every visit in visits { visit.day <= today }
  claim if booking.outcome(visits, today) == :unsettled {
    booking.outcome(visits, later) == :unsettled
  }
}

pub fn check_booking(day: Date, tank: Tank, today: Date) {
  claim succeeds
    == (0 <= time.days_between(today, day) <= 60
      and (day != today or tank.visited_booking(today) is none))

  days_ahead = time.days_between(today, day)
  if days_ahead < 0 or days_ahead > most_days_ahead { fail Refusal.unbookable_day }
  if day == today and tank.visited_booking(today) is not none { fail Refusal.already_visited }
}

// Moves the tank's open booking to the day, or else makes a new one.
pub fn put_booking(edit tank: Tank, id: Int, day: Date, today: Date) {
  require day >= today

  // No visit that's already recorded makes the booking vanish as it's saved.
  claim tank.bookings.last() is some(it)
    and it.id == id
    and it.day == day
    and it.outcome(tank.visits, today) != :ended

  // Apart from the one that's moved, no booking is lost that's unsettled or was visited today.
  claim every it in old tank.bookings {
    tank.bookings.has(it)
      or (old tank).open_booking(today) == it
      or match it.outcome(tank.visits, today) {
        :unsettled => false
        :visited => it.day < today
        :ended => true
      }
  }

  open = tank.open_booking(today)
  booking = if open is some(moved) {
    Booking { ..moved, id, day }
  } else {
    follows_emptying = tank.visits.any(it => it.is_left_empty and it.day == today)
    Booking { id, day, made_on: today, follows_emptying }
  }

  // Settled bookings are let go here, so that they don't pile up over the years.
  kept = tank.bookings.filter(it => match it.outcome(tank.visits, today) {
    :unsettled => open != it
    :visited => it.day == today
    :ended => false
  })

  tank.bookings = kept + [booking]
}
