// Puts the pieces together: for each tank in the book, how full it is and when it'll be full.
import time { Date }
import ./book { Book, Contact, Customer }
import ./estimates { Estimate, Study }
import ./fills
import ./levels { Level }
import ./tanks { Tank }

// `last` is the level after the latest visit, from which the rest is worked out.
pub data Outlook { last: Level, liters: Size, full_on: Date }

// A tank with no visits has rates but no outlook, since there's no day to count from.
pub data Forecast {
  customer_id: Int,
  contact: Contact,
  tank: Tank,
  estimate: Estimate,
  outlook: Outlook?,
}

pub fn of(saved: Book, today: Date) -> List<Forecast> {
  // Every tank has a forecast, which is made from that tank's own visits.
  claim every customer in saved.customers {
    every tank in customer.tanks {
      any it in result { it.tank == tank and it.contact == customer.contact }
    }
  }

  claim every it in result {
    it.estimate.fills == fills.of(it.tank) and it.outlook == outlook_of(it.tank, it.estimate, today)
  }

  studies = saved.customers.flat_map(customer => customer.tanks.map(tank => study(customer, tank)))
  saved.customers.flat_map(
    customer => customer.tanks.map(tank => for_tank(customer, tank, studies, today))
  )
}

fn study(customer: Customer, tank: Tank) -> Study {
  Study(tank, book.area_of(customer.contact.neighborhood))
}

fn for_tank(customer: Customer, tank: Tank, studies: [Study], today: Date) -> Forecast {
  estimate = study(customer, tank).estimate(studies)
  outlook = outlook_of(tank, estimate, today)
  Forecast { customer_id: customer.id, contact: customer.contact, tank, estimate, outlook }
}

fn outlook_of(tank: Tank, estimate: Estimate, today: Date) -> Outlook? {
  claim (result is none) == tank.visits.is_empty()

  // A tank that was left partly full is never shown as empty.
  claim if result is some(outlook) and tank.history().last() is some(visit) {
    visit.is_left_empty or outlook.liters > 0
  }

  after_visits = levels.after_visits(tank, estimate.rates)
  last = try after_visits.last()
  Outlook {
    last,
    liters: last.on(today, tank.size, estimate.rates),
    full_on: last.full_on(tank.size, estimate.rates),
  }
}

// It's rounded down, so that 100 means full, but only an empty tank gets 0.
pub fn Forecast.percent_full(self) -> Int? {
  liters = (try @outlook).liters
  if liters == 0 { 0 } else { max(1, liters * 100 / @tank.size) }
}

// The customer's name, and which tank it is if that has a label.
pub fn Forecast.title(self) -> Text {
  if @tank.label.is_empty() { @contact.name } else { "{@contact.name} ({@tank.label})" }
}
