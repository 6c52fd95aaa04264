// Where the call to a tank's household stands, from its open booking and its last answer together.
import time { Date }
import ./tanks { Answer, Tank }

// An open booking comes before any answer, even "Not yet". That cancels a booking, but removing a
// visit afterward can reopen one.
pub type Standing =
  | not_called
  | no_answer
  | not_yet
  | needs_a_day
  | booked(day: Date, answer: Answer?)
  | missed(day: Date, answer: Answer?)

pub fn of(tank: Tank, today: Date) -> Standing {
  answer = tank.answer(today)
  if tank.open_booking(today)?.day is some(day) {
    return if day < today { :missed(day, answer) } else { :booked(day, answer) }
  }

  match answer {
    none => :not_called
    some(:no_answer) => :no_answer
    some(:not_yet) => :not_yet
    some(:needs_a_day) => :needs_a_day
  }
}

pub fn Standing.has_booking(self) -> Bool { self is :booked(_, _) | :missed(_, _) }

// Nobody is tried twice in a day.
pub fn Standing.needs_a_call(self) -> Bool {
  match self {
    :not_called => true
    :missed(_, answer) => answer != :no_answer
    :no_answer | :not_yet | :needs_a_day | :booked(_, _) => false
  }
}

// Whether the totals have it as booked, and not as one to call.
pub fn Standing.counts_as_booked(self) -> Bool {
  match self {
    :booked(_, _) | :needs_a_day => true
    :missed(_, answer) => answer == :needs_a_day
    :not_called | :no_answer | :not_yet => false
  }
}
