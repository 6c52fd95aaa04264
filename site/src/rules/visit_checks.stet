// The checks on a visit, as it's typed and once it's in a book.
import time { Date }
import ./book { Book }
import ./refusals { Fault, Refusal }
import ./tanks { Tank, Visit }

// An earlier year is a slip of the finger.
const first_year = 2000

// A smaller volume was most likely meant as cubic meters.
pub const least_liters = 50

pub fn check_visit(visit: Visit, tank: Tank, today: Date) {
  spec is_second_emptying = any other in tank.visits {
    other.id != visit.id and are_twins(visit, other)
  }

  claim succeeds
    == (is_possible(visit, today) and (visit.liters else 0) <= tank.size and not is_second_emptying)

  others = tank.visits.filter(other => other.id != visit.id)
  if fault_in(visit, others, today) is some(fault) { fail Refusal.faulty(fault) }
  if (visit.liters else 0) > tank.size { fail Refusal.more_than_tank(tank.size) }
}

// `others` are visits to the same tank.
fn fault_in(visit: Visit, others: [Visit], today: Date) -> Fault? {
  claim (result is none)
    == (is_possible(visit, today) and every other in others { not are_twins(visit, other) })

  if visit.day > today { return :future_day }
  if visit.day.year < first_year { return :long_ago }
  if visit.liters is none and visit.truck is not none { return :no_volume }
  if visit.liters is some(liters) and liters < least_liters { return :too_little }

  // This is most likely one visit written down twice, which would double the tank's rate.
  if visit.is_left_empty and others.any(it => it.is_left_empty and it.day == visit.day) {
    return :already_emptied
  }

  none
}

// A visit with a fault, in a book that was restored or was kept while the clock was wrong.
pub data Mistake { customer_id: Int, name: Text, day: Date, fault: Fault }

// Gives every visit the checks that a typed one gets, apart from the tank's size. A tank can be
// rebuilt, so it may be smaller now than a visit that was right.
pub fn first_mistake(saved: Book, today: Date) -> Mistake? {
  claim (result is none) == has_sound_visits(saved, today)

  for customer in saved.customers {
    for tank in customer.tanks {
      for i, visit in tank.visits {
        fault = fault_in(visit, tank.visits[..i], today) else continue
        return Mistake {
          customer_id: customer.id,
          name: customer.contact.name,
          day: visit.day,
          fault,
        }
      }
    }
  }

  none
}

spec fn has_sound_visits(saved: Book, today: Date) -> Bool {
  every customer in saved.customers {
    every tank in customer.tanks {
      every i, visit in tank.visits {
        is_possible(visit, today)
          and every other in tank.visits[..i] { not are_twins(visit, other) }
      }
    }
  }
}

pub spec fn is_possible(visit: Visit, today: Date) -> Bool {
  visit.day.year >= 2000
    and visit.day <= today
    and (if visit.liters is some(liters) { liters >= 50 } else { visit.truck is none })
}

// Both left the tank empty, on the same day.
spec fn are_twins(visit: Visit, other: Visit) -> Bool {
  visit.is_left_empty and other.is_left_empty and visit.day == other.day
}
