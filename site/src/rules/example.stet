// A made-up book for a first visit. Its history is worked backward from today, so that there's
// always someone to call.
import random
import time { Date }
import ./book { Book, Contact, Customer }
import ./bookings { Booking }
import ./seasons { Rates }
import ./tanks { Kind, Tank, Visit }
import ./trucks { Truck }

// `dry` is the tank's true rate, and `percent` is how full it really is today.
table Home | owner: Str | area: Area | kind: Kind | size: Int | people: Int | hose: Int | dry: Int
    | percent: Int | visits: Int {
  awa      | "Awa Diop"        | :pikine    | :septic | 4000   | 11 | 15 | 31  | 103 | 6
  moussa   | "Moussa Ndiaye"   | :pikine    | :septic | 3000   | 8  | 20 | 24  | 97  | 5
  fatou    | "Fatou Sow"       | :pikine    | :septic | 3000   | 9  | 10 | 26  | 96  | 1
  ousmane  | "Ousmane Ba"      | :pikine    | :sealed | 5000   | 7  | 40 | 58  | 92  | 7
  khady    | "Khady Fall"      | :pikine    | :septic | 6000   | 14 | 12 | 37  | 45  | 5
  ibrahima | "Ibrahima Sarr"   | :pikine    | :septic | 4000   | 10 | 18 | 28  | 80  | 3
  mariama  | "Mariama Gueye"   | :yoff      | :septic | 2500   | 7  | 35 | 18  | 98  | 5
  cheikh   | "Cheikh Thiam"    | :yoff      | :septic | 3000   | 10 | 25 | 23  | 92  | 2
  aminata  | "Aminata Mbaye"   | :yoff      | :septic | 5000   | 12 | 10 | 27  | 30  | 4
  lodge    | "Auberge Teranga" | :yoff      | :sealed | 14_000 | 30 | 20 | 210 | 68  | 8
  modou    | "Modou Faye"      | :yoff      | :pit    | 2000   | 9  | 15 | 9   | 55  | 2
  ndeye    | "Ndèye Cissé"     | :parcelles | :septic | 5000   | 13 | 14 | 33  | 95  | 5
  babacar  | "Babacar Kane"    | :parcelles | :septic | 4000   | 12 | 22 | 30  | 93  | 4
  coumba   | "Coumba Diallo"   | :parcelles | :sealed | 4000   | 6  | 12 | 45  | 20  | 6
  pape     | "Pape Seck"       | :parcelles | :septic | 3500   | 9  | 16 | 22  | 62  | 1
  astou    | "Astou Niang"     | :massar    | :septic | 4000   | 12 | 60 | 34  | 93  | 6
  lamine   | "Lamine Camara"   | :massar    | :septic | 6000   | 16 | 18 | 44  | 92  | 5
  sokhna   | "Sokhna Touré"    | :massar    | :sealed | 6000   | 9  | 25 | 75  | 50  | 7
  alioune  | "Alioune Wade"    | :massar    | :septic | 3000   | 8  | 20 | 22  | 0   | 0
}

// The last column is how much faster tanks fill there in the rains, in percent.
table Area  | label: Str            | wet_percent: Int {
  pikine    | "Pikine"              | 200
  yoff      | "Yoff"                | 130
  parcelles | "Parcelles Assainies" | 150
  massar    | "Keur Massar"         | 240
}

const big_truck = Truck { id: 1, name: "Gaïndé", capacity: 10_000, hose: 25 }
const small_truck = Truck { id: 2, name: "Ndank Ndank", capacity: 6000, hose: 45 }

// Each home has a hundred ids to itself, for the customer, the tank, the visits and a booking.
pub fn book_on(today: Date) -> Book {
  Book {
    customers: Home.all.map(home => customer(home, id: (Int(home) + 1) * 100, today: today)),
    trucks: [big_truck, small_truck],
    last_id: (Home.all.size + 1) * 100,
    is_example: true,
  }
}

fn customer(home: Home, id: Int, today: Date) -> Customer {
  // 74 isn't one of Senegal's usual mobile prefixes, so trying these shouldn't disturb anyone.
  phone = "74 555 01 {(Int(home) + 1).zero_pad(2)}"
  tank = Tank {
    id: id + 1,
    kind: home.kind,
    size: home.size,
    people: home.people,
    hose: home.hose,
    visits: history(home, id + 2, today),
    bookings: bookings_for(home, id + 99, today),
  }

  contact = Contact { name: home.owner, phone, neighborhood: home.area.label }
  Customer { id, contact, tanks: [tank] }
}

fn bookings_for(home: Home, id: Int, today: Date) -> List<Booking> {
  days_ahead = match home {
    :mariama | :ndeye | :babacar => 0
    :lamine => 2
    else => return []
  }

  day = today.plus_days(days_ahead) else return []
  [Booking { id, day, made_on: today }]
}

fn history(home: Home, first_id: Int, today: Date) -> List<Visit> {
  rates = Rates { wet: home.dry * home.area.wet_percent / 100, dry: home.dry }
  truck = truck_for(home)
  var chance = random.new(u64(first_id)), visits = List<Visit>()

  // Moussa's last visit took only a part, so his tank has been filling for longer than it seems.
  taken_since = if home == :moussa { 1200 } else { 0 }
  var day = start_of_inflow(home.size * home.percent / 100 + taken_since, today, rates)
  if taken_since > 0 {
    partly_on = start_of_inflow(taken_since, today, rates)
    visits.push(Visit {
      id: first_id,
      day: partly_on,
      truck,
      liters: taken_since,
      is_left_empty: false,
    })
  }

  for _ in 0..home.visits {
    liters = home.size - 100 * chance.below(home.size / 600)
    visits.push(Visit { id: first_id + visits.size, day, truck, liters, is_left_empty: true })
    day = start_of_inflow(liters * (97 + chance.below(7)) / 100, day, rates)
  }

  visits.reversed()
}

fn truck_for(home: Home) -> Int {
  if home.size > 4000 and big_truck.can_reach(home.hose) { big_truck.id } else { small_truck.id }
}

// The day from which this many liters have flowed in by `end`.
fn start_of_inflow(liters: Int, end: Date, rates: Rates) -> Date {
  var day = end
  while rates.inflow(day, end) < liters { day = day.plus_days(-1) else break }
  day
}
