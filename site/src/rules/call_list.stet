// Whom to call, by neighborhood, and the loads that their tanks would make.
import time { Date }
import ./book
import ./forecasts { Forecast }
import ./loads { Load }
import ./trucks { Truck }

// One neighborhood's calls, most urgent first. A load never leaves its neighborhood.
pub data Round { neighborhood: Text, calls: List<Forecast>, loads: List<Load> }

pub data CallList {
  // The round with the most urgent call comes first.
  rounds: List<Round>,
  // Those who said "not yet" this week.
  put_off: List<Forecast>,
  // Those with no visit to count from, who need to be asked when their tank was last emptied.
  undated: List<Forecast>,
}

// Lists the tanks that will be full within `days_ahead`, and any others that are booked.
pub fn of(all: [Forecast], fleet: [Truck], today: Date, days_ahead: Size) -> CallList {
  // No tank that's about to overflow is missing, even if no truck can reach it.
  claim every found in all {
    if found.outlook is some(outlook) and time.days_between(today, outlook.full_on) <= days_ahead {
      result.put_off.has(found) or any round in result.rounds { round.calls.has(found) }
    }
  }

  claim every found in result.put_off { found.tank.answer(today) == :not_yet }
  claim every found in all {
    if found.tank.answer(today) == :booked {
      any round in result.rounds { round.calls.has(found) }
    }
  }

  claim every found in all { found.outlook is not none or result.undated.has(found) }
  claim every round in result.rounds { is_planned(round, fleet) }

  // A round has its own neighborhood's calls, each once, and no others.
  claim every round in result.rounds {
    is_permutation(
      round.calls,
      all.filter(it => is_wanted(it, today, days_ahead) and is_in(it, round)),
    )
  }

  claim have_a_neighborhood_each(result.rounds)
  claim every round in result.rounds { is_most_urgent_first(round.calls) }

  sorted = all.sorted_by(urgency)
  due = sorted.filter(it => is_due(it, today, days_ahead) and it.tank.answer(today) != :not_yet)
  prove every j, later in sorted {
    every earlier in sorted[..j] { urgency(earlier) <= urgency(later) }
  }

  prove every j, later in due {
    every earlier in due[..j] { urgency(earlier) <= urgency(later) }
  }

  prove every round in rounds_of(due, fleet) { is_most_urgent_first(round.calls) } by {
    prove every j, later in round.calls {
      every earlier in round.calls[..j] { urgency(earlier) <= urgency(later) }
    }
  }

  CallList {
    rounds: rounds_of(due, fleet),
    put_off: sorted.filter(it => it.tank.answer(today) == :not_yet),
    undated: all.filter(it => it.outlook is none),
  }
}

fn is_due(found: Forecast, today: Date, days_ahead: Size) -> Bool {
  if found.tank.answer(today) == :booked { return true }
  found.outlook is some(outlook) and time.days_between(today, outlook.full_on) <= days_ahead
}

// A smaller number is more urgent.
fn urgency(found: Forecast) -> Int {
  if found.outlook is some(outlook) { outlook.full_on.day_number() } else { Int.max_value() }
}

fn area(found: Forecast) -> Text { book.area_of(found.contact.neighborhood) }

fn rounds_of(due: [Forecast], fleet: [Truck]) -> List<Round> {
  claim every found in due {
    any round in result { round.calls.has(found) }
  }

  claim every round in result { is_planned(round, fleet) }
  claim every round in result { round.calls == due.filter(it => is_in(it, round)) }
  claim have_a_neighborhood_each(result)

  due.group_by(area).values().map(calls => Round {
    neighborhood: calls[0].contact.neighborhood,
    calls,
    loads: loads.plan(calls.map(it => it.tank), fleet),
  })
}

spec fn is_wanted(found: Forecast, today: Date, days_ahead: Size) -> Bool {
  match found.tank.answer(today) {
    some(:booked) => true
    some(:not_yet) => false
    else =>
      found.outlook is some(outlook) and time.days_between(today, outlook.full_on) <= days_ahead
  }
}

spec fn is_in(found: Forecast, round: Round) -> Bool {
  book.area_of(found.contact.neighborhood) == book.area_of(round.neighborhood)
}

// No round is empty, and no neighborhood has two.
spec fn have_a_neighborhood_each(rounds: [Round]) -> Bool {
  every j, later in rounds {
    not later.calls.is_empty() and every earlier in rounds[..j] {
      book.area_of(earlier.neighborhood) != book.area_of(later.neighborhood)
    }
  }
}

spec fn is_most_urgent_first(calls: [Forecast]) -> Bool {
  every j, later in calls {
    every earlier in calls[..j] { is_as_urgent(earlier, later) }
  }
}

// A tank with no date comes after any that has one.
spec fn is_as_urgent(found: Forecast, other: Forecast) -> Bool {
  theirs = other.outlook else return true
  found.outlook is some(ours) and time.days_between(ours.full_on, theirs.full_on) >= 0
}

spec fn is_planned(round: Round, fleet: [Truck]) -> Bool {
  round.loads == loads.plan(round.calls.map(it => it.tank), fleet)
}

pub fn CallList.calls(self) -> List<Forecast> { @rounds.flat_map(round => round.calls) }

// The most urgent household that hasn't been booked, or tried today.
pub fn CallList.next(self, today: Date) -> Forecast? {
  claim if result is some(first) { @calls().has(first) and first.tank.answer(today) is none }
  claim every round in @rounds {
    every found in round.calls {
      found.tank.answer(today) is not none or result is some(first) and is_as_urgent(first, found)
    }
  }

  @calls().filter(it => it.tank.answer(today) is none).min_by(urgency)
}

// The positions of the loads that this tank is in. There are none if no truck can reach it.
pub fn Round.loads_with(self, tank_id: Int) -> List<Int> {
  claim every i: Int {
    result.has(i) == (0 <= i < @loads.size and any stop in @loads[i].stops { stop.tank == tank_id })
  }

  var found = List<Int>()
  for i, load in @loads {
    if load.stops.any(stop => stop.tank == tank_id) { found.push(i) }
  }

  found
}
