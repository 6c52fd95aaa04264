// What the owner writes down about a tank and the visits to it.
import json { Json }
import time { Date }
import ./bookings { Booking }

// The limits are wide, and are there to catch a slip of the finger.
pub type TankSize = Int where 100 <= it <= 100_000, "Enter a size from 100 to 100,000 liters."
pub type Meters = Int where 1 <= it <= 500, "Enter from 1 to 500 meters."
pub type People = Int where 1 <= it <= 500, "Enter from 1 to 500 people."

// The book refuses a visit of under 50 liters, but one that's already saved still has to be read.
pub type Volume = Int
  where 1 <= it <= 100_000, "Enter from 50 to 100,000 liters. One cubic meter is 1,000 liters."

// The last column is a rule of thumb for the dry season, in liters a day for each person. While
// fewer than three similar tanks have been measured, it's the least that a tank borrows.
pub table Kind | label: Str    | usual_per_person: Int {
  septic       | "Septic tank" | 3
  sealed       | "Sealed tank" | 8
  pit          | "Pit latrine" | 1
}

// `truck` is none for somebody else's truck, and then `liters` may be unknown too.
pub data Visit { key id: Int, day: Date, truck: Int?, liters: Volume?, is_left_empty: Bool }

// How a phone call went, and for how many days that stands. Each lapses, so that no tank drops out
// of sight for good. Only an older book has `needs_a_day`, which was "Booked" before bookings had
// days, and is still saved as that.
pub table Answer | days: Int {
  needs_a_day    | 7
  no_answer      | 1
  not_yet        | 7
}

pub Answer is Json { needs_a_day as "booked" }

pub data Call { day: Date, answer: Answer }

pub data Tank {
  key id: Int,
  label: Text = "",
  kind: Kind,
  size: TankSize,
  people: People,
  // How much hose it takes to reach the tank from where a truck can park.
  hose: Meters,
  visits: List<Visit> = [],
  last_call: Call? = none,
  // Oldest first. One that a visit has settled is kept, in case that visit is removed.
  bookings: List<Booking> = [],
}

// The visits in the order that they happened, whatever order they were written down in. When a job
// takes several trips in one day, the trip that leaves the tank empty is the last.
pub fn Tank.history(self) -> List<Visit> {
  claim is_permutation(result, @visits)
  claim every j, later in result {
    every earlier in result[..j] {
      earlier.day < later.day
        or earlier.day == later.day and (later.is_left_empty or not earlier.is_left_empty)
    }
  }

  @visits.sorted_by(visit => (visit.day.day_number(), visit.is_left_empty))
}

pub spec fn Tank.was_left_empty(self, day: Date) -> Bool {
  any visit in @visits { visit.is_left_empty and visit.day == day }
}

// The answer to the last call, unless that has lapsed.
pub fn Tank.answer(self, today: Date) -> Answer? {
  // It's what the customer said. "No answer" stands for the day, and the others for a week.
  claim if result is some(answer) { @last_call is some(call) and call.answer == answer }
  claim if @last_call is some(call) {
    age = time.days_between(call.day, today)
    (result is not none) == (if call.answer == :no_answer { age == 0 } else { 0 <= age < 7 })
  }

  call = try @last_call
  if 0 <= time.days_between(call.day, today) < call.answer.days { call.answer } else { none }
}

// There's more than one only if the tank was booked again, and then a visit was removed or changed.
pub fn Tank.unsettled(self, today: Date) -> List<Booking> {
  @bookings.filter(it => it.outcome(@visits, today) == :unsettled)
}

pub fn Tank.open_booking(self, today: Date) -> Booking? {
  claim (result is none) == every it in @bookings { it.outcome(@visits, today) != :unsettled }
  claim if result is some(it) {
    @bookings.has(it) and it.outcome(@visits, today) == :unsettled
  }

  @bookings.last_where(it => it.outcome(@visits, today) == :unsettled)
}

pub fn Tank.is_missed(self, today: Date) -> Bool {
  @open_booking(today) is some(booking) and booking.day < today
}

// It's booked for today or later, and no visit has settled that.
pub fn Tank.is_booked_ahead(self, today: Date) -> Bool {
  @open_booking(today) is some(booking) and booking.day >= today
}

// Today's booking, once a visit today has settled it.
pub fn Tank.visited_booking(self, today: Date) -> Booking? {
  claim (result is not none)
    == any it in @bookings { it.day == today and it.outcome(@visits, today) == :visited }

  @bookings.last_where(it => it.day == today and it.outcome(@visits, today) == :visited)
}
