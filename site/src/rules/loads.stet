// Packs tanks into truckloads. Each tank is planned at its full size, and not at its estimated
// level, so that a load still fits when an estimate is wrong.
import ./tanks { Meters, Tank, Volume }
import ./trucks { Capacity, Truck }

// `liters` is less than the tank's size only if the tank takes several trips.
pub data Stop { tank: Int, hose: Meters, liters: Volume }

// One trip of one truck. Other files can't build or change one, so these hold of every load that
// the page can show. Its truck may have stopped working since it made the trip.
pub type Load { pub readonly truck: Truck, pub readonly stops: List<Stop> }
  claim @stops.sum(stop => Int(stop.liters)) <= @truck.capacity
  claim every stop in @stops { stop.hose <= @truck.hose }
  claim not @stops.is_empty()

pub fn Load.liters(self) -> Int { @stops.sum(stop => Int(stop.liters)) }

// Puts these stops on the smallest truck that can take them all, if any can.
pub fn Load.of(take stops: List<Stop>, fleet: [Truck]) -> Load? {
  require not stops.is_empty()
  claim if result is some(load) { load.stops == stops and fleet.has(load.truck) }
  claim if result is some(load) { load.truck.is_working and has_smallest_truck(load, fleet) }
  claim (result is none) == every truck in fleet { not can_take(truck, stops) }

  liters = stops.sum(stop => Int(stop.liters))
  able = fleet.filter(it => liters <= it.capacity and stops.all(stop => it.can_reach(stop.hose)))
  Load { truck: try able.min_by(it => it.capacity), stops }
}

// Puts these stops on this truck, working or not, if they fit it.
pub fn Load.on(truck: Truck, take stops: List<Stop>) -> Load? {
  require not stops.is_empty()
  claim if result is some(load) { load.truck == truck and load.stops == stops }

  if stops.sum(stop => Int(stop.liters)) > truck.capacity { return none }
  if stops.any(stop => stop.hose > truck.hose) { return none }
  Load { truck, stops }
}

pub fn Load.without(self, tank_id: Int) -> Load? {
  stops = @stops.filter(stop => stop.tank != tank_id)
  if stops.is_empty() { none } else { Load { truck: @truck, stops } }
}

// Earlier tanks get the earlier loads, so give the most urgent first.
pub fn plan(tanks: [Tank], fleet: [Truck]) -> List<Load> {
  // The trucks and the distances are the real ones.
  claim every load in result {
    fleet.has(load.truck)
      and load.truck.is_working
      and every stop in load.stops { is_at_one_of(stop, tanks) }
  }

  // Each tank that a truck can reach is planned for exactly its size, and no other is planned.
  claim every id: Int { planned_for(id, result) == wanted_for(id, tanks, fleet) }

  // Small jobs are paired, and no truck is larger than it has to be.
  claim are_all_needed(result, fleet)
  claim every load in result { has_smallest_truck(load, fleet) }

  pack(stops_at(tanks, fleet), fleet)
}

// One stop for each tank in reach, or several if it's larger than any truck that reaches it.
fn stops_at(tanks: [Tank], fleet: [Truck]) -> List<Stop> {
  claim every stop in result { is_at_one_of(stop, tanks) }
  claim every id: Int { taken_from(id, result) == wanted_for(id, tanks, fleet) }

  var stops = List<Stop>()
  for i, tank in tanks {
    invariant every id: Int { taken_from(id, stops) == wanted_for(id, tanks[..i], fleet) }

    largest = fleet.filter(it => it.can_reach(tank.hose)).max_by(it => it.capacity) else continue
    stops.append(trips_to(tank, largest.capacity))
  }

  stops
}

fn trips_to(tank: Tank, capacity: Capacity) -> List<Stop> {
  claim every stop in result { stop.tank == tank.id and stop.hose == tank.hose }
  claim every id: Int {
    taken_from(id, result) == (if id == tank.id { tank.size } else { 0 })
  }

  var stops = List<Stop>(), left = Int(tank.size)
  while left > 0 {
    invariant every id: Int {
      taken_from(id, stops) == (if id == tank.id { tank.size - left } else { 0 })
    }

    liters = min(left, capacity)
    stops.push(Stop { tank: tank.id, hose: tank.hose, liters })
    left -= liters
  }

  stops
}

// Each stop joins the first load that some truck could take with it, or else starts a new one.
fn pack(stops: [Stop], fleet: [Truck]) -> List<Load> {
  claim every load in result {
    fleet.has(load.truck) and load.truck.is_working and every stop in load.stops { stops.has(stop) }
  }

  claim every id: Int { planned_for(id, result) == taken_from(id, stops) }
  claim are_all_needed(result, fleet)
  claim every load in result { has_smallest_truck(load, fleet) }

  var loads = List<Load>()
  for i, stop in stops {
    invariant every id: Int { planned_for(id, loads) == taken_from(id, stops[..i]) }

    if find_room(stop, loads, fleet) is some((place, shared)) {
      // A load that couldn't be paired with another still can't once it has grown.
      spec ours = loads[place].stops
      prove every other in loads {
        (could_share(ours, other.stops, fleet) or not could_share(shared.stops, other.stops, fleet))
          and (could_share(other.stops, ours, fleet)
            or not could_share(other.stops, shared.stops, fleet))
      } by {
        another_stop_makes_no_room(ours, other.stops, stop, fleet)
      }

      loads[place] = shared
    } else {
      loads.push(Load.of([stop], fleet) else panic("each stop is cut to fit a truck"))
    }
  }

  loads
}

fn find_room(stop: Stop, loads: [Load], fleet: [Truck]) -> (Size, Load)? {
  claim if result is none {
    every load in loads { not could_share(load.stops, [stop], fleet) }
  }

  for place, load in loads {
    if Load.of(load.stops + [stop], fleet) is some(shared) { return (place, shared) }
  }

  none
}

spec fn can_take(truck: Truck, stops: [Stop]) -> Bool {
  truck.is_working
    and stops.sum(stop => Int(stop.liters)) <= truck.capacity
    and every stop in stops { stop.hose <= truck.hose }
}

spec fn has_smallest_truck(load: Load, fleet: [Truck]) -> Bool {
  every truck in fleet {
    not can_take(truck, load.stops) or load.truck.capacity <= truck.capacity
  }
}

// No two loads could have been one.
spec fn are_all_needed(loads: [Load], fleet: [Truck]) -> Bool {
  every j, later in loads {
    every earlier in loads[..j] { not could_share(earlier.stops, later.stops, fleet) }
  }
}

spec fn could_share(ours: [Stop], theirs: [Stop], fleet: [Truck]) -> Bool {
  opaque
  any truck in fleet { can_take(truck, ours + theirs) }
}

proof fn another_stop_makes_no_room(ours: [Stop], theirs: [Stop], stop: Stop, fleet: [Truck]) {
  claim if not could_share(ours, theirs, fleet) { not could_share(ours + [stop], theirs, fleet) }
  claim if not could_share(theirs, ours, fleet) { not could_share(theirs, ours + [stop], fleet) }
}

spec fn is_at_one_of(stop: Stop, tanks: [Tank]) -> Bool {
  any tank in tanks { tank.id == stop.tank and tank.hose == stop.hose }
}

pub spec fn taken_from(id: Int, stops: [Stop]) -> Int {
  stops.sum(stop => if stop.tank == id { Int(stop.liters) } else { 0 })
}

spec fn planned_for(id: Int, loads: [Load]) -> Int { loads.sum(load => taken_from(id, load.stops)) }

spec fn wanted_for(id: Int, tanks: [Tank], fleet: [Truck]) -> Int {
  tanks.sum(tank => if tank.id == id and is_in_reach(tank, fleet) { Int(tank.size) } else { 0 })
}

spec fn is_in_reach(tank: Tank, fleet: [Truck]) -> Bool {
  any truck in fleet { truck.is_working and tank.hose <= truck.hose }
}
