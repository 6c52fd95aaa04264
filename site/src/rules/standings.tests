import ./bookings { Booking }
import ./samples { march, tank_with }
import ./tanks { Call }

const today = march(10)

// `booked_for` is a day in March, and the answer was given today.
fn standing(booked_for: Int?, answer: Answer?) -> Standing {
  var tank = tank_with([])
  if answer is some(said) { tank.last_call = Call { day: today, answer: said } }
  if booked_for is some(day) {
    tank.bookings.push(Booking { id: 2, day: march(day), made_on: march(1) })
  }

  of(tank, today)
}

test "with no booking, the call stands as it was answered" {
  expect standing(none, none) == :not_called
  expect standing(none, :no_answer) == :no_answer
  expect standing(none, :not_yet) == :not_yet
  expect standing(none, :needs_a_day) == :needs_a_day
}

test "a booking comes before any answer, and is missed from the day after" (answer: Answer?) {
  expect standing(10, answer) == :booked(march(10), answer)
  expect standing(9, answer) == :missed(march(9), answer)
}
