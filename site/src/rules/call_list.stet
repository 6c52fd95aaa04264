// Whom to call, by neighborhood, and the loads that their tanks would make.
import time { Date }
import ./book
import ./forecasts { Forecast }
import ./loads { Load }
import ./trucks { Truck }

// One neighborhood's calls, most urgent first. A load never leaves its neighborhood.
pub data Round { neighborhood: Text, calls: List<Forecast>, loads: List<Load> }

pub data CallList {
  // The round with the most urgent call comes first.
  rounds: List<Round>,
  // Those who said "not yet" this week.
  put_off: List<Forecast>,
  // Those with no visit to count from, who need to be asked when their tank was last emptied.
  undated: List<Forecast>,
}

// Lists the tanks that will be full within `days_ahead`, and any others that are booked.
pub fn of(all: [Forecast], fleet: [Truck], today: Date, days_ahead: Size) -> CallList {
  // No tank that's about to overflow is missing, even if no truck can reach it.
  claim every found in all {
    if found.outlook is some(outlook) and time.days_between(today, outlook.full_on) <= days_ahead {
      result.put_off.has(found) or any round in result.rounds { round.calls.has(found) }
    }
  }

  claim every found in result.put_off { found.tank.answer(today) == :not_yet }
  claim every round in result.rounds { is_planned(round, fleet) }

  sorted = all.sorted_by(urgency)
  due = sorted.filter(it => is_due(it, today, days_ahead) and it.tank.answer(today) != :not_yet)
  CallList {
    rounds: rounds_of(due, fleet),
    put_off: sorted.filter(it => it.tank.answer(today) == :not_yet),
    undated: all.filter(it => it.outlook is none),
  }
}

fn is_due(found: Forecast, today: Date, days_ahead: Size) -> Bool {
  if found.tank.answer(today) == :booked { return true }
  found.outlook is some(outlook) and time.days_between(today, outlook.full_on) <= days_ahead
}

// A smaller number is more urgent.
fn urgency(found: Forecast) -> Int {
  if found.outlook is some(outlook) { outlook.full_on.day_number() } else { Int.max_value() }
}

fn area(found: Forecast) -> Text { book.area_of(found.contact.neighborhood) }

fn rounds_of(due: [Forecast], fleet: [Truck]) -> List<Round> {
  claim every found in due {
    any round in result { round.calls.has(found) }
  }

  claim every round in result { is_planned(round, fleet) }

  var by_area = Map<Text, List<Forecast>>()
  for found in due { by_area.get_or_insert(area(found), []).push(found) }
  by_area.values().map(calls => Round {
    neighborhood: calls[0].contact.neighborhood,
    calls,
    loads: loads.plan(calls.map(it => it.tank), fleet),
  })
}

spec fn is_planned(round: Round, fleet: [Truck]) -> Bool {
  round.loads == loads.plan(round.calls.map(it => it.tank), fleet)
}

pub fn CallList.calls(self) -> List<Forecast> { @rounds.flat_map(round => round.calls) }

// The most urgent household that hasn't been booked, or tried today.
pub fn CallList.next(self, today: Date) -> Forecast? {
  @calls().filter(it => it.tank.answer(today) is none).min_by(urgency)
}

// The positions of the loads that this tank is in. There are none if no truck can reach it.
pub fn Round.loads_with(self, tank_id: Int) -> List<Int> {
  var found = List<Int>()
  for i, load in @loads {
    if load.stops.any(stop => stop.tank == tank_id) { found.push(i) }
  }

  found
}
