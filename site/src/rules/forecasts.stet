// Puts the pieces together: for each tank in the book, how full it is and when it'll be full.
import time { Date }
import ./book { Book, Contact }
import ./estimates { Estimate, Study }
import ./levels { Level }
import ./tanks { Tank }

// `last` is the level after the latest visit, from which the rest is worked out.
pub data Outlook { last: Level, liters: Size, full_on: Date }

// A tank with no visits has rates but no outlook, since there's no day to count from.
pub data Forecast {
  customer_id: Int,
  contact: Contact,
  tank: Tank,
  estimate: Estimate,
  outlook: Outlook?,
}

pub fn of(saved: Book, today: Date) -> List<Forecast> {
  studies = saved.customers.flat_map(customer => {
    area = book.area_of(customer.contact.neighborhood)
    customer.tanks.map(tank => Study(tank, area))
  })

  var found = List<Forecast>()
  for customer in saved.customers {
    for tank in customer.tanks {
      estimate = studies[found.size].estimate(studies)
      outlook = outlook_of(tank, estimate, today)
      found.push(Forecast {
        customer_id: customer.id,
        contact: copy customer.contact,
        tank,
        estimate,
        outlook,
      })
    }
  }

  found
}

fn outlook_of(tank: Tank, estimate: Estimate, today: Date) -> Outlook? {
  claim (result is none) == tank.visits.is_empty()

  // A tank that was left partly full is never shown as empty.
  claim if result is some(outlook) and tank.history().last() is some(visit) {
    visit.is_left_empty or outlook.liters > 0
  }

  after_visits = levels.after_visits(tank, estimate.rates)
  last = try after_visits.last()
  Outlook {
    last,
    liters: last.on(today, tank.size, estimate.rates),
    full_on: last.full_on(tank.size, estimate.rates),
  }
}

// It's rounded down, so that 100 means full, but only an empty tank gets 0.
pub fn Forecast.percent_full(self) -> Int? {
  liters = (try @outlook).liters
  if liters == 0 { 0 } else { max(1, liters * 100 / @tank.size) }
}

// The customer's name, and which tank it is if that has a label.
pub fn Forecast.title(self) -> Text {
  if @tank.label.is_empty() { @contact.name } else { "{@contact.name} ({@tank.label})" }
}
