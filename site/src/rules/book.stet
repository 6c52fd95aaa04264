// The customer book, which is all that the page saves, and the ways to change it.
import json { Json }
import text_search
import time { Date }
import unicode
import ./bookings { Booking }
import ./saved_plan { SavedPlan }
import ./tanks { Call, Tank, TankSize, Visit }
import ./trucks { Truck }

pub data Contact { name: Text, phone: Text, neighborhood: Text, directions: Text = "" }

// A former customer has left. They're kept for their history, which their neighbors borrow from.
pub data Customer { key id: Int, contact: Contact, tanks: List<Tank> = [], is_former: Bool = false }

pub data Book {
  customers: List<Customer> = [],
  trucks: List<Truck> = [],
  // Customers, tanks, visits, bookings and trucks all take their ids from this count.
  last_id: Int = 0,
  is_example: Bool = false,
  // Today's plan, which `diary.change` keeps up. One that's left from another day isn't used.
  plan: SavedPlan? = none,
}

pub Book is Json

// Why a visit can't have happened as it's written down.
pub type Fault = future_day | long_ago | no_volume | too_little | already_emptied

// A visit with a fault, in a book that was restored or was kept while the clock was wrong.
pub data Mistake { customer_id: Int, name: Text, day: Date, fault: Fault }

// An earlier year is a slip of the finger.
const first_year = 2000

// A smaller volume was most likely meant as cubic meters.
pub const least_liters = 50

// `gone` means that the thing to change was removed meanwhile, as from another tab.
pub type Refusal =
  | gone
  | more_than_tank(TankSize)
  | faulty(Fault)
  | unbookable_day
  | already_visited
  | former_customer

// The id to give a tank, a visit or a truck that's to be added. It gets a real one as it's saved.
pub const new_id = 0

fn Book.take_id(edit self) -> Int {
  @last_id += 1
  @last_id
}

// "Médina" and " medina" are one neighborhood, and so are "Grand Yoff" and "Grand-Yoff".
pub fn area_of(neighborhood: Str) -> Text {
  text_search.fold(unicode.trim(neighborhood)).replace("-", " ").words().list().join(" ")
}

pub fn Book.neighborhoods(self) -> List<Text> {
  var found = Set<Text>()
  for customer in @customers { found.add(customer.contact.neighborhood) }
  var names = List<Text>()
  for name in found { names.push(name) }
  names.sorted_by(name => area_of(name))
}

// A neighborhood's name as the book already spells it, if it does.
pub fn Book.spelling_of(self, typed: Str) -> Text {
  @neighborhoods().first_where(known => area_of(known) == area_of(typed)) else unicode.trim(typed)
}

pub fn Book.customer(self, id: Int) -> read Customer? { @customers.first_where(it => it.id == id) }

fn Book.place_of(self, customer_id: Int) -> Size {
  @customers.find_where(it => it.id == customer_id) else fail Refusal.gone
}

fn Book.tank(self, id: Int) -> edit Tank fails Refusal {
  for i, customer in @customers {
    if customer.tanks.find_where(it => it.id == id) is some(j) { return @customers[i].tanks[j] }
  }

  fail Refusal.gone
}

// Returns the new customer's id.
pub fn Book.add_customer(edit self, take contact: Contact) -> Int {
  id = @take_id()
  @customers.push(Customer { id, contact })
  id
}

pub fn Book.set_contact(edit self, customer_id: Int, take contact: Contact) {
  @customers[@place_of(customer_id)].contact = contact
}

pub fn Book.set_former(edit self, customer_id: Int, is_former: Bool) {
  claim @differs_only_in_marks(old self)
  claim every i, customer in @customers {
    is_chosen = @customers.find_where(it => it.id == customer_id) == i
    customer.is_former == (if is_chosen { is_former } else { (old @customers)[i].is_former })
  }

  @customers[@place_of(customer_id)].is_former = is_former
}

// Every tank, visit, booking and plan is the same in both.
pub spec fn Book.differs_only_in_marks(self, other: Book) -> Bool {
  self == Book { ..other, customers: @customers }
    and @customers.size == other.customers.size
    and every i, it in @customers {
      it == Customer { ..other.customers[i], is_former: it.is_former }
    }
}

pub fn Book.remove_customer(edit self, id: Int) { @customers.retain(it => it.id != id) }

// Adds a tank or changes its description, and returns its id. What has happened to it is kept.
pub fn Book.save_tank(edit self, customer_id: Int, tank: Tank) -> Int {
  if tank.id == new_id {
    place = @place_of(customer_id)
    id = @take_id()
    @customers[place].tanks.push(Tank { ..tank, id, visits: [], bookings: [] })
    return id
  }

  edit saved = @tank(tank.id)
  saved = Tank {
    ..tank,
    visits: saved.visits,
    last_call: saved.last_call,
    bookings: saved.bookings,
  }

  tank.id
}

pub fn Book.remove_tank(edit self, id: Int) {
  for edit customer in @customers { customer.tanks.retain(it => it.id != id) }
}

// Adds a visit, or corrects one.
pub fn Book.save_visit(edit self, tank_id: Int, visit: Visit, today: Date) {
  claim if succeeds { is_possible(visit, today) }

  check_visit(visit, @tank(tank_id), today)
  id = if visit.id == new_id { @take_id() } else { visit.id }
  edit tank = @tank(tank_id)
  var replaced_day: Date? = none
  if visit.id == new_id {
    tank.visits.push(Visit { ..visit, id })
  } else {
    edit saved = tank.visits[tank.visits.find_where(it => it.id == id) else fail Refusal.gone]
    replaced_day = saved.day
    saved = visit
  }

  // The visit settles the call that led to it. An older one that's written down late doesn't, and
  // nor does correcting one that the call came after.
  if tank.last_call is some(call) and call.day <= visit.day {
    if not (replaced_day is some(day) and call.day <= day) { tank.last_call = none }
  }
}

fn check_visit(visit: Visit, tank: Tank, today: Date) {
  spec is_second_emptying = any other in tank.visits {
    other.id != visit.id and are_twins(visit, other)
  }

  claim succeeds
    == (is_possible(visit, today) and (visit.liters else 0) <= tank.size and not is_second_emptying)

  others = tank.visits.filter(other => other.id != visit.id)
  if fault_in(visit, others, today) is some(fault) { fail Refusal.faulty(fault) }
  if (visit.liters else 0) > tank.size { fail Refusal.more_than_tank(tank.size) }
}

// `others` are visits to the same tank.
fn fault_in(visit: Visit, others: [Visit], today: Date) -> Fault? {
  claim (result is none)
    == (is_possible(visit, today) and every other in others { not are_twins(visit, other) })

  if visit.day > today { return :future_day }
  if visit.day.year < first_year { return :long_ago }
  if visit.liters is none and visit.truck is not none { return :no_volume }
  if visit.liters is some(liters) and liters < least_liters { return :too_little }

  // This is most likely one visit written down twice, which would double the tank's rate.
  if visit.is_left_empty and others.any(it => it.is_left_empty and it.day == visit.day) {
    return :already_emptied
  }

  none
}

// Gives every visit the checks that a typed one gets, apart from the tank's size. A tank can be
// rebuilt, so it may be smaller now than a visit that was right.
pub fn Book.first_mistake(self, today: Date) -> Mistake? {
  claim (result is none) == @has_sound_visits(today)

  for customer in @customers {
    for tank in customer.tanks {
      for i, visit in tank.visits {
        fault = fault_in(visit, tank.visits[..i], today) else continue
        return Mistake {
          customer_id: customer.id,
          name: customer.contact.name,
          day: visit.day,
          fault,
        }
      }
    }
  }

  none
}

spec fn Book.has_sound_visits(self, today: Date) -> Bool {
  every customer in @customers {
    every tank in customer.tanks {
      every i, visit in tank.visits {
        is_possible(visit, today)
          and every other in tank.visits[..i] { not are_twins(visit, other) }
      }
    }
  }
}

spec fn is_possible(visit: Visit, today: Date) -> Bool {
  visit.day.year >= 2000
    and visit.day <= today
    and (if visit.liters is some(liters) { liters >= 50 } else { visit.truck is none })
}

// Both left the tank empty, on the same day.
spec fn are_twins(visit: Visit, other: Visit) -> Bool {
  visit.is_left_empty and other.is_left_empty and visit.day == other.day
}

pub fn Book.remove_visit(edit self, tank_id: Int, id: Int) {
  @tank(tank_id).visits.retain(it => it.id != id)
}

pub fn Book.set_call(edit self, tank_id: Int, call: Call?) {
  edit tank = @tank(tank_id)
  tank.last_call = call
  if call is some(made) and made.answer == :not_yet {
    canceled = tank.unsettled(made.day)
    tank.bookings.retain(it => not canceled.has(it))
  }
}

// Books the tank for a day, or moves its open booking there. A former customer's can only be moved.
pub fn Book.save_booking(edit self, tank_id: Int, day: Date, today: Date) {
  is_former = @customers.any(it => it.is_former and it.tanks.any(tank => tank.id == tank_id))
  if is_former and @tank(tank_id).open_booking(today) is none { fail Refusal.former_customer }
  check_booking(day, @tank(tank_id), today)
  if @tank(tank_id).open_booking(today)?.day != day {
    id = @take_id()
    put_booking(edit @tank(tank_id), id, day, today)
  }

  @tank(tank_id).last_call = none
}

pub fn check_booking(day: Date, tank: Tank, today: Date) {
  claim succeeds
    == (0 <= time.days_between(today, day) <= 60
      and (day != today or tank.visited_booking(today) is none))

  days_ahead = time.days_between(today, day)
  if days_ahead < 0 or days_ahead > bookings.most_days_ahead { fail Refusal.unbookable_day }
  if day == today and tank.visited_booking(today) is not none { fail Refusal.already_visited }
}

fn put_booking(edit tank: Tank, id: Int, day: Date, today: Date) {
  require day >= today

  // No visit that's already recorded makes the booking vanish as it's saved.
  claim tank.bookings.last() is some(it)
    and it.id == id
    and it.day == day
    and it.outcome(tank.visits, today) != :ended

  // Apart from the one that's moved, no booking is lost that's unsettled or was visited today.
  claim every it in old tank.bookings {
    tank.bookings.has(it)
      or (old tank).open_booking(today) == it
      or match it.outcome(tank.visits, today) {
        :unsettled => false
        :visited => it.day < today
        :ended => true
      }
  }

  open = tank.open_booking(today)
  booking = if open is some(moved) {
    Booking { ..moved, id, day }
  } else {
    follows_emptying = tank.visits.any(it => it.is_left_empty and it.day == today)
    Booking { id, day, made_on: today, follows_emptying }
  }

  // Settled bookings are let go here, so that they don't pile up over the years.
  kept = tank.bookings.filter(it => match it.outcome(tank.visits, today) {
    :unsettled => open != it
    :visited => it.day == today
    :ended => false
  })

  tank.bookings = kept + [booking]
}

pub fn Book.cancel_booking(edit self, tank_id: Int, today: Date) {
  edit tank = @tank(tank_id)
  open = tank.open_booking(today)
  tank.bookings.retain(it => open != it)
}

pub fn Book.save_truck(edit self, truck: Truck) {
  if truck.id == new_id {
    id = @take_id()
    @trucks.push(Truck { ..truck, id })
  } else {
    @trucks[@trucks.find_where(it => it.id == truck.id) else fail Refusal.gone] = truck
  }
}

// Its visits stay, since the tanks' rates rest on them.
pub fn Book.remove_truck(edit self, id: Int) { @trucks.retain(it => it.id != id) }
