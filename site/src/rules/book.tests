import ./samples { date, emptied, emptied_by_another, partly_emptied, tank_with }

const today = date("2027-01-08")
const awa = Contact { name: "Awa Diop", phone: "", neighborhood: "Yoff" }

// Customer 1 has tank 2, which was left empty at visit 3.
fn one_tank_book() -> Book {
  var book = Book {}
  customer = book.add_customer(awa)
  tank = book.save_tank(customer, Tank { ..tank_with([]), id: new_id })
  book.save_visit(tank, emptied("2026-06-01", 3000), today)
  book
}

test "a visit that can't be right is refused, and changes nothing" {
  var book = one_tank_book()
  expect book.save_visit(2, emptied("2027-01-09", 100), today) fails Refusal.faulty(:future_day)
  expect book.save_visit(2, emptied("2027-01-08", 4001), today) fails Refusal.more_than_tank(4000)
  expect book.save_visit(2, emptied("2026-06-01", 3000), today) fails Refusal.faulty(
    :already_emptied
  )
  expect book.save_visit(2, emptied("1999-12-31", 100), today) fails Refusal.faulty(:long_ago)
  expect book.save_visit(9, emptied("2027-01-08", 100), today) fails Refusal.gone

  unmeasured = emptied_by_another("2027-01-08")
  expect book.save_visit(2, Visit { ..unmeasured, truck: 1 }, today) fails Refusal.faulty(
    :no_volume
  )
  expect book == one_tank_book()

  book.save_visit(2, unmeasured, today)
  book.save_visit(2, partly_emptied("2026-06-01", 4000), today)
  expect book.tank(2).visits.map(it => it.id) == [3, 4, 5]
}

test "a corrected visit replaces the old one" {
  var book = one_tank_book()
  corrected = Visit { ..emptied("2026-06-01", 3500), id: 3 }
  book.save_visit(2, corrected, today)
  expect book.tank(2).visits == [corrected]

  book.remove_visit(2, 3)
  expect book.save_visit(2, corrected, today) fails Refusal.gone
}

test "a tank keeps its visits and its last answer when its description changes" {
  var book = one_tank_book()
  book.set_call(2, Call { day: today, answer: :needs_a_day })
  _ = book.save_tank(1, Tank { ..tank_with([]), id: 2, size: 5000 })
  expect book.tank(2).size == 5000 and book.tank(2).visits.size == 1
  expect book.tank(2).answer(today) == :needs_a_day
}

test "a visit ends an answer, unless it's from before the call" {
  var book = one_tank_book()
  book.set_call(2, Call { day: date("2027-01-07"), answer: :needs_a_day })
  book.save_visit(2, emptied("2027-01-06", 100), today)
  expect book.tank(2).answer(today) == :needs_a_day
  book.save_visit(2, emptied("2027-01-07", 100), today)
  expect book.tank(2).answer(today) is none
}

test "a visit that's given the wrong date ends the answer once that's corrected" {
  var book = one_tank_book()
  book.set_call(2, Call { day: date("2027-01-07"), answer: :needs_a_day })
  book.save_visit(2, emptied("2026-12-08", 3000), today)
  book.save_visit(2, Visit { ..emptied("2027-01-08", 3000), id: 4 }, today)
  expect book.tank(2).answer(today) is none
}

test "a change to something that's gone is refused, and doesn't land on something else" {
  var book = one_tank_book()
  expect book.set_contact(9, awa) fails Refusal.gone
  expect book.save_tank(9, Tank { ..tank_with([]), id: new_id }) fails Refusal.gone
  expect book.save_tank(1, Tank { ..tank_with([]), id: 9 }) fails Refusal.gone
  expect book.set_call(9, Call { day: today, answer: :needs_a_day }) fails Refusal.gone
  expect book.save_truck(Truck { id: 9, name: "Big", capacity: 8000, hose: 20 }) fails Refusal.gone
  expect book == one_tank_book()
}
