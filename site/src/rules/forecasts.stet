// Puts the pieces together: for each tank in the book, how full it is and when it'll be full.
import time { Date }
import ./book { Book, Contact, Customer }
import ./estimates { Estimate, Study }
import ./fills
import ./fitting
import ./levels { Level }
import ./neighborhoods { area_of }
import ./raising
import ./sifting
import ./tanks { Tank }

// `last` is the level after the latest visit, from which the rest is worked out.
pub data Outlook { last: Level, liters: Size, full_on: Date }

// A tank with no visits has rates but no outlook, since there's no day to count from.
pub data Forecast {
  customer_id: Int,
  contact: Contact,
  is_former: Bool,
  tank: Tank,
  estimate: Estimate,
  outlook: Outlook?,
}

pub fn of(saved: Book, today: Date) -> List<Forecast> {
  // Every tank has one forecast, which is made from that tank's own visits.
  claim result.map(it => it.tank) == saved.customers.flat_map(customer => customer.tanks)
  claim every customer in saved.customers {
    every tank in customer.tanks {
      any it in result {
        it.tank == tank
          and it.contact == customer.contact
          and it.customer_id == customer.id
          and it.is_former == customer.is_former
      }
    }
  }

  claim every it in result {
    any customer in saved.customers {
      customer.tanks.has(it.tank)
        and customer.id == it.customer_id
        and customer.is_former == it.is_former
    }
  }

  claim every it in result {
    it.estimate.fills == sifting.sift(fills.of(it.tank)).counted
      and it.estimate.left_out == sifting.sift(fills.of(it.tank)).left_out
      and it.outlook == outlook_of(it.tank, it.estimate, today)
  }

  // An estimate rests on the book's tanks and their neighborhoods, and on nothing else.
  claim every it in result {
    if estimate_among(homes_in(saved), it) returns some(expected) { it.estimate == expected }
  }

  // A fill that's left out isn't one of those that the label and the rates rest on.
  claim every it in result {
    every fill in it.estimate.fills { not it.estimate.left_out.has(fill) }
  }

  // Its label is true of that tank, and "own" rates come from no other.
  claim every it in result {
    (it.estimate.basis == :own) == estimates.covers_both_seasons(it.estimate.fills)
      and (it.estimate.fills.is_empty() or it.estimate.basis is :own | :partly_own)
      and if it.estimate.basis == :own {
        it.estimate.rates
          == raising.keep_up(fitting.fit(it.estimate.fills), it.tank, it.estimate.fills)
      }
  }

  studies = homes_in(saved).map(it => Study(it.0, it.1))
  saved.customers.flat_map(
    customer => customer.tanks.map(tank => for_tank(customer, tank, studies, today))
  )
}

// Each tank with its neighborhood, which is all that the estimates are made from.
fn homes_in(saved: Book) -> List<(Tank, Text)> {
  saved.customers.flat_map(it => it.tanks.map(tank => (tank, area_of(it.contact.neighborhood))))
}

// So marking a customer or bringing them back changes no estimate, theirs or anyone else's.
pub proof fn marks_change_no_estimate(saved: Book, marked: Book) {
  require marked.differs_only_in_marks(saved)
  claim homes_in(marked) == homes_in(saved)

  flat_map_same(
    marked.customers,
    it => it.tanks.map(tank => (tank, area_of(it.contact.neighborhood))),
    saved.customers,
    it => it.tanks.map(tank => (tank, area_of(it.contact.neighborhood))),
  )
}

// This is only for a claim of `of`. Its result is optional, since a proof can't rule out a panic.
fn estimate_among(homes: [(Tank, Text)], found: Forecast) -> Estimate? {
  Study(found.tank, area_of(found.contact.neighborhood))
    .estimate(homes.map(it => Study(it.0, it.1)))
}

fn study(customer: Customer, tank: Tank) -> Study {
  Study(tank, area_of(customer.contact.neighborhood))
}

fn for_tank(customer: Customer, tank: Tank, studies: [Study], today: Date) -> Forecast {
  estimate = study(customer, tank).estimate(studies)
  outlook = outlook_of(tank, estimate, today)
  Forecast {
    customer_id: customer.id,
    contact: customer.contact,
    is_former: customer.is_former,
    tank,
    estimate,
    outlook,
  }
}

fn outlook_of(tank: Tank, estimate: Estimate, today: Date) -> Outlook? {
  claim (result is none) == tank.visits.is_empty()

  // A tank that was left partly full is never shown as empty.
  claim if result is some(outlook) and tank.history().last() is some(visit) {
    visit.is_left_empty or outlook.liters > 0
  }

  // The level and the date both go on from what the latest visit left in the tank.
  claim if result is some(outlook) {
    outlook.last == levels.latest(tank, estimate.rates, today)
      and outlook.liters
        == min(outlook.last.liters + estimate.rates.inflow(outlook.last.day, today), tank.size)
      and levels.is_first_full_day(outlook.full_on, outlook.last, tank.size, estimate.rates)
  }

  // Since the tank was last left empty, no liter is forgotten unless it was pumped out or spilled.
  // So the level that's shown isn't too low, and the date isn't too late.
  claim every from: Date {
    if result is some(outlook) and levels.is_never_emptied_after(from, tank.visits) {
      outlook.liters >= min(least_on(today, from, outlook.last.day, tank, estimate), tank.size)
        and every day: Date {
          if day >= outlook.last.day
              and least_on(day, from, outlook.last.day, tank, estimate) >= tank.size {
            outlook.full_on <= day
          }
        }
    }
  }

  last = try levels.latest(tank, estimate.rates, today)
  Outlook {
    last,
    liters: last.on(today, tank.size, estimate.rates),
    full_on: last.full_on(tank.size, estimate.rates),
  }
}

// The least that can have gathered by `day`, counting from `from` through the latest visit.
spec fn least_on(day: Date, from: Date, last_visit: Date, tank: Tank, estimate: Estimate) -> Int {
  levels.least_left(from, last_visit, tank.visits, tank.size, estimate.rates)
    + estimate.rates.inflow(last_visit, day)
}

// It's rounded down, so that 100 means full, but only an empty tank gets 0.
pub fn Forecast.percent_full(self) -> Int? {
  claim (result is none) == (@outlook is none)
  claim if result is some(percent) and @outlook is some(outlook) {
    (percent == 0) == (outlook.liters == 0)
      and (percent >= 100) == (outlook.liters >= @tank.size)
      and (percent * @tank.size - outlook.liters * 100).abs() < @tank.size
  }

  liters = (try @outlook).liters
  if liters == 0 { 0 } else { max(1, liters * 100 / @tank.size) }
}

// The customer's name, and which tank it is if that has a label.
pub fn Forecast.title(self) -> Text {
  if @tank.label.is_empty() { @contact.name } else { "{@contact.name} ({@tank.label})" }
}
