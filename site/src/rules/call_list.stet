// Whom to call, by neighborhood, and the loads that their tanks would make.
import time { Date }
import ./forecasts { Forecast }
import ./loads { Load }
import ./neighborhoods { area_of }
import ./standings
import ./tanks { Tank }
import ./trucks { Truck }

// One neighborhood's calls, most urgent first. A load never leaves its neighborhood, and leaves out
// the tanks that are in a day's plan.
pub data Round { neighborhood: Text, calls: List<Forecast>, loads: List<Load> }

pub data CallList {
  // The round with the most urgent call comes first.
  rounds: List<Round>,
  // Those who said "not yet" this week.
  put_off: List<Forecast>,
  // Those with no visit to count from, who need to be asked when their tank was last emptied.
  undated: List<Forecast>,
}

// Lists the tanks that will be full within `days_ahead`, and any others that are booked, apart from
// former customers'.
pub fn of(all: [Forecast], fleet: [Truck], today: Date, days_ahead: Size) -> CallList {
  // No former customer is anywhere on the list.
  claim every round in result.rounds {
    every found in round.calls { not found.is_former }
  }

  claim every found in result.put_off { not found.is_former }
  claim every found in result.undated { not found.is_former }

  // No other tank that's about to overflow is missing, even if no truck can reach it.
  claim every found in all {
    if not found.is_former
        and found.outlook is some(outlook)
        and time.days_between(today, outlook.full_on) <= days_ahead {
      result.put_off.has(found) or any round in result.rounds { round.calls.has(found) }
    }
  }

  claim every found in result.put_off {
    found.tank.answer(today) == :not_yet and found.tank.open_booking(today) is none
  }

  claim every found in all {
    if found.tank.open_booking(today) is not none or found.tank.answer(today) == :needs_a_day {
      found.is_former or any round in result.rounds { round.calls.has(found) }
    }
  }

  claim every found in all {
    found.is_former or found.outlook is not none or result.undated.has(found)
  }

  claim every round in result.rounds { is_planned(round, fleet, today) }

  // A round has its own neighborhood's calls, each once, and no others.
  claim every round in result.rounds {
    is_permutation(
      round.calls,
      all.filter(it => is_wanted(it, today, days_ahead) and is_in(it, round)),
    )
  }

  claim have_a_neighborhood_each(result.rounds)
  claim every round in result.rounds { is_most_urgent_first(round.calls) }

  sorted = all.sorted_by(urgency)
  due = sorted.filter(it => not it.is_former and is_due(it, today, days_ahead))

  prove is_most_urgent_first(due)
  CallList {
    rounds: rounds_of(due, fleet, today),
    put_off: sorted.filter(it => not it.is_former and standings.of(it.tank, today) == :not_yet),
    undated: all.filter(it => not it.is_former and it.outlook is none),
  }
}

fn is_due(found: Forecast, today: Date, days_ahead: Size) -> Bool {
  match standings.of(found.tank, today) {
    :booked(_, _) | :missed(_, _) | :needs_a_day => true
    :not_yet => false
    :not_called | :no_answer =>
      found.outlook is some(outlook) and time.days_between(today, outlook.full_on) <= days_ahead
  }
}

// A smaller number is more urgent.
fn urgency(found: Forecast) -> Int {
  if found.outlook is some(outlook) { outlook.full_on.day_number() } else { Int.max_value() }
}

fn area(found: Forecast) -> Text { area_of(found.contact.neighborhood) }

fn rounds_of(due: [Forecast], fleet: [Truck], today: Date) -> List<Round> {
  claim every found in due {
    any round in result { round.calls.has(found) }
  }

  claim every round in result { is_planned(round, fleet, today) }
  claim every round in result { round.calls == due.filter(it => is_in(it, round)) }
  claim have_a_neighborhood_each(result)
  claim if is_most_urgent_first(due) {
    every round in result { is_most_urgent_first(round.calls) }
  }

  groups = due.group_by(area).values()
  prove every calls in groups {
    calls.size > 0 and calls == due.filter(it => area(it) == area(calls[0]))
  }

  groups.map(calls => Round {
    neighborhood: calls[0].contact.neighborhood,
    calls,
    loads: loads.plan(to_suggest(calls, today), fleet),
  })
}

fn to_suggest(calls: [Forecast], today: Date) -> List<Tank> {
  claim result == calls
    .map(it => it.tank)
    .filter(tank => not (tank.open_booking(today) is some(booking) and booking.day >= today))

  calls.map(it => it.tank).filter(tank => not tank.is_booked_ahead(today))
}

spec fn is_wanted(found: Forecast, today: Date, days_ahead: Size) -> Bool {
  if found.is_former { return false }
  if found.tank.open_booking(today) is not none { return true }
  match found.tank.answer(today) {
    some(:needs_a_day) => true
    some(:not_yet) => false
    else =>
      found.outlook is some(outlook) and time.days_between(today, outlook.full_on) <= days_ahead
  }
}

spec fn is_in(found: Forecast, round: Round) -> Bool {
  area_of(found.contact.neighborhood) == area_of(round.neighborhood)
}

// No round is empty, and no neighborhood has two.
spec fn have_a_neighborhood_each(rounds: [Round]) -> Bool {
  every j, later in rounds {
    not later.calls.is_empty() and every earlier in rounds[..j] {
      area_of(earlier.neighborhood) != area_of(later.neighborhood)
    }
  }
}

spec fn is_most_urgent_first(calls: [Forecast]) -> Bool {
  every j, later in calls {
    every earlier in calls[..j] { is_as_urgent(earlier, later) }
  }
}

// A tank with no date comes after any that has one.
spec fn is_as_urgent(found: Forecast, other: Forecast) -> Bool {
  theirs = other.outlook else return true
  found.outlook is some(ours) and time.days_between(ours.full_on, theirs.full_on) >= 0
}

spec fn is_planned(round: Round, fleet: [Truck], today: Date) -> Bool {
  round.loads == loads.plan(to_suggest(round.calls, today), fleet)
}

// A round's loads have only its own tanks, so they have no former customer's, and none from another
// neighborhood.
pub proof fn loads_are_for_calls(round: Round, fleet: [Truck], today: Date) {
  require is_planned(round, fleet, today)
  claim every load in round.loads {
    every stop in load.stops {
      any found in round.calls { found.tank.id == stop.tank }
    }
  }
}

pub fn CallList.calls(self) -> List<Forecast> { @rounds.flat_map(round => round.calls) }

// The most urgent missed booking, or else the most urgent household that hasn't been booked.
pub fn CallList.next(self, today: Date) -> Forecast? {
  claim if result is some(first) { @calls().has(first) and awaits_a_call(first.tank, today) }
  claim every round in @rounds {
    every found in round.calls {
      not awaits_a_call(found.tank, today)
        or result is some(first) and goes_first(first, found, today)
    }
  }

  waiting = @calls().filter(it => standings.of(it.tank, today).needs_a_call())
  waiting.min_by(it => (not it.tank.is_missed(today), urgency(it)))
}

spec fn awaits_a_call(tank: Tank, today: Date) -> Bool {
  booking = tank.open_booking(today) else return tank.answer(today) is none
  booking.day < today and tank.answer(today) != :no_answer
}

spec fn goes_first(found: Forecast, other: Forecast, today: Date) -> Bool {
  if found.tank.is_missed(today) == other.tank.is_missed(today) {
    is_as_urgent(found, other)
  } else {
    found.tank.is_missed(today)
  }
}

// The positions of the loads that this tank is in. There are none if no truck can reach it.
pub fn Round.loads_with(self, tank_id: Int) -> List<Int> {
  claim every i: Int {
    result.has(i) == (0 <= i < @loads.size and any stop in @loads[i].stops { stop.tank == tank_id })
  }

  var found = List<Int>()
  for i, load in @loads {
    if load.stops.any(stop => stop.tank == tank_id) { found.push(i) }
  }

  found
}
