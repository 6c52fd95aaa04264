// The customer book, which is all that the page saves, and the ways to change it.
import json { Json }
import time { Date }
import ./bookings { check_booking, put_booking }
import ./refusals { Refusal }
import ./saved_plan { SavedPlan }
import ./tanks { Call, Tank, Visit }
import ./trucks { Truck }
import ./visit_checks { check_visit }

pub data Contact { name: Text, phone: Text, neighborhood: Text, directions: Text = "" }

// A former customer has left. They're kept for their history, which their neighbors borrow from.
pub data Customer { key id: Int, contact: Contact, tanks: List<Tank> = [], is_former: Bool = false }

pub data Book {
  customers: List<Customer> = [],
  trucks: List<Truck> = [],
  // Customers, tanks, visits, bookings and trucks all take their ids from this count.
  last_id: Int = 0,
  is_example: Bool = false,
  // Today's plan, which `diary.change` keeps up. One that's left from another day isn't used.
  plan: SavedPlan? = none,
}

pub Book is Json

// The id to give a tank, a visit or a truck that's to be added. It gets a real one as it's saved.
pub const new_id = 0

fn Book.take_id(edit self) -> Int {
  @last_id += 1
  @last_id
}

pub fn Book.customer(self, id: Int) -> read Customer? { @customers.first_where(it => it.id == id) }

fn Book.place_of(self, customer_id: Int) -> Size {
  @customers.find_where(it => it.id == customer_id) else fail Refusal.gone
}

fn Book.tank(self, id: Int) -> edit Tank fails Refusal {
  for i, customer in @customers {
    if customer.tanks.find_where(it => it.id == id) is some(j) { return @customers[i].tanks[j] }
  }

  fail Refusal.gone
}

// Returns the new customer's id.
pub fn Book.add_customer(edit self, take contact: Contact) -> Int {
  id = @take_id()
  @customers.push(Customer { id, contact })
  id
}

pub fn Book.set_contact(edit self, customer_id: Int, take contact: Contact) {
  @customers[@place_of(customer_id)].contact = contact
}

pub fn Book.set_former(edit self, customer_id: Int, is_former: Bool) {
  claim @differs_only_in_marks(old self)
  claim every i, customer in @customers {
    is_chosen = @customers.find_where(it => it.id == customer_id) == i
    customer.is_former == (if is_chosen { is_former } else { (old @customers)[i].is_former })
  }

  @customers[@place_of(customer_id)].is_former = is_former
}

// Every tank, visit, booking and plan is the same in both.
pub spec fn Book.differs_only_in_marks(self, other: Book) -> Bool {
  self == Book { ..other, customers: @customers }
    and @customers.size == other.customers.size
    and every i, it in @customers {
      it == Customer { ..other.customers[i], is_former: it.is_former }
    }
}

pub fn Book.remove_customer(edit self, id: Int) { @customers.retain(it => it.id != id) }

// Adds a tank or changes its description, and returns its id. What has happened to it is kept.
pub fn Book.save_tank(edit self, customer_id: Int, tank: Tank) -> Int {
  if tank.id == new_id {
    place = @place_of(customer_id)
    id = @take_id()
    @customers[place].tanks.push(Tank { ..tank, id, visits: [], bookings: [] })
    return id
  }

  edit saved = @tank(tank.id)
  saved = Tank {
    ..tank,
    visits: saved.visits,
    last_call: saved.last_call,
    bookings: saved.bookings,
  }

  tank.id
}

pub fn Book.remove_tank(edit self, id: Int) {
  for edit customer in @customers { customer.tanks.retain(it => it.id != id) }
}

// Adds a visit, or corrects one.
pub fn Book.save_visit(edit self, tank_id: Int, visit: Visit, today: Date) {
  claim if succeeds { visit_checks.is_possible(visit, today) }

  check_visit(visit, @tank(tank_id), today)
  id = if visit.id == new_id { @take_id() } else { visit.id }
  edit tank = @tank(tank_id)
  var replaced_day: Date? = none
  if visit.id == new_id {
    tank.visits.push(Visit { ..visit, id })
  } else {
    edit saved = tank.visits[tank.visits.find_where(it => it.id == id) else fail Refusal.gone]
    replaced_day = saved.day
    saved = visit
  }

  // The visit settles the call that led to it. An older one that's written down late doesn't, and
  // nor does correcting one that the call came after.
  if tank.last_call is some(call) and call.day <= visit.day {
    if not (replaced_day is some(day) and call.day <= day) { tank.last_call = none }
  }
}

pub fn Book.remove_visit(edit self, tank_id: Int, id: Int) {
  @tank(tank_id).visits.retain(it => it.id != id)
}

pub fn Book.set_call(edit self, tank_id: Int, call: Call?) {
  edit tank = @tank(tank_id)
  tank.last_call = call
  if call is some(made) and made.answer == :not_yet {
    canceled = tank.unsettled(made.day)
    tank.bookings.retain(it => not canceled.has(it))
  }
}

// Books the tank for a day, or moves its open booking there. A former customer's can only be moved.
pub fn Book.save_booking(edit self, tank_id: Int, day: Date, today: Date) {
  is_former = @customers.any(it => it.is_former and it.tanks.any(tank => tank.id == tank_id))
  if is_former and @tank(tank_id).open_booking(today) is none { fail Refusal.former_customer }
  check_booking(day, @tank(tank_id), today)
  if @tank(tank_id).open_booking(today)?.day != day {
    id = @take_id()
    put_booking(edit @tank(tank_id), id, day, today)
  }

  @tank(tank_id).last_call = none
}

pub fn Book.cancel_booking(edit self, tank_id: Int, today: Date) {
  edit tank = @tank(tank_id)
  open = tank.open_booking(today)
  tank.bookings.retain(it => open != it)
}

pub fn Book.save_truck(edit self, truck: Truck) {
  if truck.id == new_id {
    id = @take_id()
    @trucks.push(Truck { ..truck, id })
  } else {
    @trucks[@trucks.find_where(it => it.id == truck.id) else fail Refusal.gone] = truck
  }
}

// Its visits stay, since the tanks' rates rest on them.
pub fn Book.remove_truck(edit self, id: Int) { @trucks.retain(it => it.id != id) }
