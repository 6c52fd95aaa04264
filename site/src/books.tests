// Two small books whose figures can be worked out by hand. In a page's test, today is March 1,
// 2027.
import ./rules/book { Book, Contact, Customer }
import ./rules/samples { emptied, emptied_by_another, march, partly_emptied, seasoned_visits }
import ./rules/tanks { Kind, Tank, Visit }
import ./rules/trucks { Truck }

// A household goes by the id of its tank, which is the same in both books.
pub const awa = 11
pub const binta = 21
pub const cheikh = 31
pub const demba = 41
pub const emma = 51
pub const fatou = 61

// These are the trucks' ids.
pub const big = 1
pub const small = 2

// The id of the customer whose tank this is.
pub fn owner_of(tank_id: Int) -> Int { tank_id - 1 }

pub fn page_of(tank_id: Int) -> Text { "/customers/{owner_of(tank_id)}" }

pub fn customer_in(saved: Book, tank_id: Int) -> edit Customer {
  place = saved.customers.find_where(it => it.id == owner_of(tank_id))
  saved.customers[place else panic("that customer is in the book")]
}

pub fn tank_in(saved: Book, tank_id: Int) -> edit Tank { customer_in(edit saved, tank_id).tanks[0] }

pub fn truck_in(saved: Book, id: Int) -> edit Truck {
  saved.trucks[saved.trucks.find_where(it => it.id == id) else panic("that truck is in the book")]
}

// A customer with one tank.
pub fn customer(
  tank_id: Int,
  name: Str,
  area: Str,
  size: Int,
  hose: Int,
  take visits: List<Visit>,
  kind: Kind = :septic,
) -> Customer {
  id = owner_of(tank_id)
  for i, edit visit in visits { visit.id = tank_id + 1 + i }
  Customer {
    id,
    contact: Contact { name, phone: "77 000 00 {id}", neighborhood: area },
    tanks: [Tank { id: tank_id, kind, size, people: 10, hose, visits }],
  }
}

// Awa measured 100 liters a day in the rains and 50 outside them, and everyone with a septic tank
// borrows that. It's been 59 days since January 1.
pub fn small_book() -> Book {
  Book {
    customers: [
      // 2,950 liters, and full in 11 days.
      customer(awa, "Awa", "Yoff", 3500, 10, seasoned_visits(100, 50)),
      // 1,750 were left on February 11, so 2,650 liters, and full in 7 days.
      customer(binta, "Binta", "Yoff", 3000, 10, [
        emptied("2027-01-01", 3000),
        partly_emptied("2027-02-11", 1250),
      ]),
      // Full since February 20, and too far for the big truck.
      customer(cheikh, "Cheikh", "Pikine", 2500, 40, [emptied("2027-01-01", 2500)]),
      // The rule of thumb gives 80 liters a day, so 4,720 liters, and full in 16 days.
      customer(demba, "Demba", "Pikine", 6000, 10, [emptied("2027-01-01", 6000)], kind: :sealed),
      customer(emma, "Emma", "Ngor", 4000, 10, []),
    ],
    trucks: [
      Truck { id: big, name: "Big", capacity: 8000, hose: 20 },
      Truck { id: small, name: "Small", capacity: 4000, hose: 40 },
    ],
    last_id: 100,
  }
}

// A book with few trips to go round. Awa is full on March 6, Binta on the 11th and Cheikh on the
// 3rd. On March 1, the `booked` tanks are booked in turn for `day` of that month.
pub fn diary_book(booked: [Int] = [], day: Int = 4) -> Book {
  var saved = Book {
    customers: [
      customer(awa, "Awa", "Yoff", 3000, 10, [emptied_by_another("2026-11-26")]),
      customer(binta, "Binta", "Yoff", 3000, 10, [emptied_by_another("2026-12-01")]),
      customer(cheikh, "Cheikh", "Pikine", 3000, 40, [emptied_by_another("2026-11-23")]),
      customer(demba, "Demba", "Pikine", 6000, 10, []),
      customer(emma, "Emma", "Ngor", 4000, 10, []),
      customer(fatou, "Fatou", "Ngor", 14_000, 10, []),
    ],
    trucks: [
      Truck { id: big, name: "Big", capacity: 8000, hose: 20, trips: 1 },
      Truck { id: small, name: "Small", capacity: 4000, hose: 40, trips: 2 },
    ],
    last_id: 100,
  }

  for tank in booked {
    saved.save_booking(tank, march(day), march(1)) catch _ { panic("that day can be booked") }
  }

  saved
}
