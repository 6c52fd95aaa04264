// Makes changes at random, as the forms would, to a book and to a plain model of its visits.
import ./backup
import ./book { Book, Contact, new_id }
import ./samples { date, days_after, tank_with }
import ./tanks { Call, Tank, Visit }
import ./trucks { Truck }
import ./visit_checks

const today = date("2027-03-01")
const contact = Contact { name: "Awa", phone: "", neighborhood: "Yoff" }

// There are few of each, so that steps often meet on the same tank, visit or day.
type Pick = Int where 0 <= it <= 3
type DaysAgo = Int where -1 <= it <= 2
type Thousands = Int where 1 <= it <= 5

// With `is_slip`, the thousands are typed as they are, as if they were cubic meters.
data Entry {
  days_ago: DaysAgo,
  is_own_truck: Bool,
  thousands: Thousands?,
  is_slip: Bool = false,
  is_left_empty: Bool,
}

type Step =
  | add_tank
  | resize(Pick, Thousands)
  | remove_tank(Pick)
  | add_visit(Pick, Entry)
  | correct_visit(Pick, Pick, Entry)
  | remove_visit(Pick, Pick)
  | note_call(Pick)
  | replace_truck

data ModelTank { id: Int, size: Int, visits: List<Visit>, needs_a_day: Bool = false }

fn visit_of(entry: Entry, id: Int) -> Visit {
  unit = if entry.is_slip { 1 } else { 1000 }
  Visit {
    id,
    day: days_after(today, -entry.days_ago),
    truck: if entry.is_own_truck { 1 } else { none },
    liters: if entry.thousands is some(thousands) { thousands * unit } else { none },
    is_left_empty: entry.is_left_empty,
  }
}

fn is_allowed(visit: Visit, tank: ModelTank) -> Bool {
  emptied_on = tank.visits.filter(it => it.id != visit.id and it.is_left_empty).map(it => it.day)
  visit.day <= today
    and (if visit.liters is some(liters) { 50 <= liters <= tank.size } else { visit.truck is none })
    and not (visit.is_left_empty and emptied_on.has(visit.day))
}

fn is_saved(edit saved: Book, tank_id: Int, visit: Visit) -> Bool {
  saved.save_visit(tank_id, visit, today) catch _ { return false }
  true
}

// Every other tank gets a new customer, so that some customers have two.
fn add_tank(edit saved: Book, edit model: List<ModelTank>) {
  if model.size % 2 == 0 { _ = saved.add_customer(contact) }
  owner = saved.customers[saved.customers.size - 1].id
  id = saved.save_tank(owner, Tank { ..tank_with([]), id: new_id })
  model.push(ModelTank { id, size: 4000, visits: [] })
}

fn take_step(step: Step, edit saved: Book, edit model: List<ModelTank>) {
  match step {
    :add_tank => add_tank(edit saved, edit model)
    :resize(pick, thousands) => {
      edit tank = model[pick % model.size]
      tank.size = thousands * 1000
      _ = saved.save_tank(new_id, Tank { ..tank_with([]), id: tank.id, size: tank.size })
    }
    :remove_tank(pick) => if model.size > 1 {
      saved.remove_tank(model.remove(pick % model.size).id)
    }
    :add_visit(pick, entry) => {
      edit tank = model[pick % model.size]
      visit = visit_of(entry, new_id)
      is_expected = is_allowed(visit, tank)
      expect is_saved(edit saved, tank.id, visit) == is_expected
      if not is_expected { return }
      tank.visits.push(Visit { ..visit, id: saved.last_id })
      if visit.day == today { tank.needs_a_day = false }
    }
    :correct_visit(pick, which, entry) => {
      edit tank = model[pick % model.size]
      if tank.visits.is_empty() { return }
      place = which % tank.visits.size
      visit = visit_of(entry, tank.visits[place].id)
      is_expected = is_allowed(visit, tank)
      expect is_saved(edit saved, tank.id, visit) == is_expected
      if not is_expected { return }

      // An answer that was given after today's visit is about another one.
      if visit.day == today and tank.visits[place].day != today { tank.needs_a_day = false }
      tank.visits[place] = visit
    }
    :remove_visit(pick, which) => {
      edit tank = model[pick % model.size]
      if tank.visits.is_empty() { return }
      saved.remove_visit(tank.id, tank.visits.remove(which % tank.visits.size).id)
    }
    :note_call(pick) => {
      edit tank = model[pick % model.size]
      tank.needs_a_day = true
      saved.set_call(tank.id, Call { day: today, answer: :needs_a_day })
    }
    :replace_truck => {
      if saved.trucks.first()?.id is some(id) { saved.remove_truck(id) }
      saved.save_truck(Truck { id: new_id, name: "Big", capacity: 8000, hose: 20 })
    }
  }
}

test "each change lands on its own tank, and leaves a book that can be restored" (
  steps: List<Step>,
) {
  var saved = Book {}, model = List<ModelTank>()
  for _ in 0..3 { add_tank(edit saved, edit model) }

  // Each tank starts with a visit for later ones to clash with, and an answer for them to end.
  first = Entry { days_ago: 1, is_own_truck: true, thousands: 3, is_left_empty: true }
  opening = [0, 1, 2].flat_map(pick => [Step.add_visit(pick, first), :note_call(pick)])
  for step in opening + steps {
    take_step(step, edit saved, edit model)
    all = saved.customers.flat_map(it => it.tanks)
    expect all.map(it => ModelTank {
      id: it.id,
      size: it.size,
      visits: it.visits,
      needs_a_day: it.answer(today) == :needs_a_day,
    }) == model

    expect backup.read_file(backup.write(saved, today))?.book == saved
    expect visit_checks.first_mistake(saved, today) is none
  }
}
