// Puts one day's jobs on the trucks, first come first served, within the trips that each can make.
import ./loads { Load, Stop }
import ./tanks { Meters, TankSize, Volume }
import ./trucks { Truck }

// `tank` is an id, and `area` stands for the tank's neighborhood.
pub data Job { tank: Int, area: Text, size: TankSize, hose: Meters }

// A load is *local* if its stops are all within one neighborhood, and *mixed* if they no longer
// are, since a customer's was changed. No job can join a mixed load.
pub type Area = within(Text) | mixed

pub data Trip { area: Area, load: Load }

// Here and below, `visited` has the ids of the tanks whose jobs are visited.
pub fn Trip.is_started(self, visited: [Int]) -> Bool {
  @load.stops.any(stop => visited.has(stop.tank))
}

pub fn Trip.stops_at(self, tank_id: Int) -> Bool { @load.stops.any(stop => stop.tank == tank_id) }

fn Trip.is_within(self, area: Str) -> Bool { @area is :within(ours) and ours == area }

// Other files can't build or change one, so this holds of every plan that the page can show. A
// Load has its own claims on capacity and hose.
pub type Plan {
  pub readonly trips: List<Trip>,
  pub readonly no_room: List<Job>,
  pub readonly visited: List<Int>,
}
  claim are_within_trips(@trips)
  // No waiting job is on a truck that isn't working.
  claim every trip in @trips { trip.can_be_made(@visited) }

// Plans the day afresh, so a job that's visited is placed like any other.
pub fn of(jobs: [Job], fleet: [Truck], visited: [Int] = []) -> Plan {
  claim result.is_for(jobs, fleet, visited)

  // No load leaves its neighborhood.
  claim are_local(result.trips, jobs)

  var plan = Plan { trips: [], no_room: [], visited: [] }
  for i, job in jobs {
    invariant every id: Int {
      planned_for(id, plan.trips) + asked_for(id, plan.no_room) == asked_for(id, jobs[..i])
    }

    // A job with no room may be placed once a trip is freed, so it has to be one of the jobs too.
    invariant are_real(plan.trips, jobs, fleet) and are_local(plan.trips, jobs)
    invariant plan.visited.is_empty()
      and is_among(plan.no_room, jobs)
      and plan.keeps_no_job_waiting(fleet)

    plan.add(job, fleet)
  }

  Plan { ..plan, visited }
}

// Plans what's left of the jobs around the `kept` trips, though one that was visited with no room
// stays without any. Gives none if those trips can't be part of a plan for these jobs.
pub fn around(
  kept: [Trip],
  visited_with_no_room: [Int],
  jobs: [Job],
  fleet: [Truck],
  visited: [Int],
) -> Plan? {
  proved require every id in visited_with_no_room { visited.has(id) }
  claim (result is not none) == can_keep(kept, jobs, fleet, visited)
  claim if result is some(plan) { plan.is_for(jobs, fleet, visited) }

  // A started load keeps its truck and its visited stops, and no other job joins it.
  claim if result is some(plan) { keeps_started(kept, plan.trips, visited) }

  // Each load is local, apart from what's left of a kept one that was already mixed.
  claim if result is some(plan) and are_local_or_mixed(kept, jobs) {
    are_local_or_mixed(plan.trips, jobs)
  }

  claim if result is some(plan) { mixes_no_load(kept, plan.trips, visited) }

  // A job that's whole in those trips keeps its room, and one that was visited with none takes
  // none.
  claim if result is some(plan) {
    every job in plan.no_room { planned_for(job.tank, kept) < job.size }
  }

  claim every job in jobs {
    if result is some(plan)
        and visited_with_no_room.has(job.tank)
        and planned_for(job.tank, kept) == 0 {
      plan.no_room.has(job)
    }
  }

  if not can_keep(kept, jobs, fleet, visited) { return none }

  var plan = Plan { trips: kept, no_room: [], visited }
  for i, job in jobs {
    invariant every id: Int {
      if asked_for(id, jobs[..i]) == 0 {
        planned_for(id, plan.trips) == planned_for(id, kept) and asked_for(id, plan.no_room) == 0
      } else {
        planned_for(id, plan.trips) + asked_for(id, plan.no_room) == asked_for(id, jobs[..i])
      }
    }

    invariant are_real(plan.trips, jobs, fleet) and plan.visited == visited
    invariant plan.keeps_no_job_waiting(fleet)
    invariant keeps_started(kept, plan.trips, visited) and mixes_no_load(kept, plan.trips, visited)
    invariant if are_local_or_mixed(kept, jobs) { are_local_or_mixed(plan.trips, jobs) }
    invariant every it in plan.no_room { jobs.has(it) and planned_for(it.tank, kept) < it.size }
    invariant every it in jobs[..i] {
      if visited_with_no_room.has(it.tank) and planned_for(it.tank, kept) == 0 {
        plan.no_room.has(it)
      }
    }

    // No earlier job was for this tank.
    prove asked_for(job.tank, jobs[..i]) == 0
    held = liters_for(job.tank, kept)
    if held > 0 {
      if held < job.size {
        plan.add_rest(job, job.size - held, fleet)

        // That frees a trip if it moved a load to another truck, or if the job gave up its stops.
        plan.offer_trips(fleet)
      }
    } else if visited_with_no_room.has(job.tank) {
      plan.no_room.push(job)
    } else {
      plan.add(job, fleet)
    }
  }

  plan
}

fn can_keep(kept: [Trip], jobs: [Job], fleet: [Truck], visited: [Int]) -> Bool {
  kept.all(trip => trips_by(trip.load.truck, kept) <= trip.load.truck.trips)
    and kept.all(trip => trip.can_be_made(visited) and trip.is_real(jobs, fleet))
    and jobs.all(job => jobs.count(it => it.tank == job.tank) == 1)
    and jobs.all(job => {
      held = liters_for(job.tank, kept)
      if visited.has(job.tank) { held == 0 or held == job.size } else { held <= job.size }
    })
}

fn Trip.can_be_made(self, visited: [Int]) -> Bool {
  @load.truck.is_working or @load.stops.all(stop => visited.has(stop.tank))
}

fn Trip.is_real(self, jobs: [Job], fleet: [Truck]) -> Bool {
  fleet.has(@load.truck)
    and @load.stops.all(stop => jobs.any(job => job.tank == stop.tank and job.hose == stop.hose))
}

fn liters_for(tank_id: Int, trips: [Trip]) -> Int {
  claim result == planned_for(tank_id, trips)

  trips.sum(trip => trip.load.stops.sum(it => if it.tank == tank_id { Int(it.liters) } else { 0 }))
}

fn Plan.add(edit self, job: Job, fleet: [Truck]) {
  claim @takes_on(job.size, job.tank, old self)

  // A later job never takes an earlier one's room. Only one that had none can gain any.
  claim every id: Int {
    id == job.tank
      or planned_for(id, @trips) == planned_for(id, old @trips)
      or planned_for(id, @trips) > planned_for(id, old @trips) and asked_for(id, old @no_room) > 0
  }

  claim is_among(@no_room, old @no_room)
    or @no_room == old @no_room + [job] and @trips == old @trips

  // Nor is a job turned away while a truck that could take it has a trip left.
  claim if has_a_truck(job, old @trips, fleet) { is_among(@no_room, old @no_room) }

  claim every jobs: List<Job> {
    if jobs.has(job) and is_among(old @no_room, jobs) and are_real(old @trips, jobs, fleet) {
      are_real(@trips, jobs, fleet)
    }
  }

  claim every jobs: List<Job> {
    if jobs.has(job) and is_among(old @no_room, jobs) and are_local(old @trips, jobs) {
      are_local(@trips, jobs)
    }
  }

  claim every jobs: List<Job> {
    if jobs.has(job) and is_among(old @no_room, jobs) and are_local_or_mixed(old @trips, jobs) {
      are_local_or_mixed(@trips, jobs)
    }
  }

  claim every kept: List<Trip> {
    if keeps_started(kept, old @trips, @visited) { keeps_started(kept, @trips, @visited) }
  }

  if place(job, job.size, @trips, fleet, @visited) is some(trips) {
    frees_a_trip = fleet.any(it => trips_by(it, trips) < trips_by(it, @trips))
    @trips = trips
    if frees_a_trip { @offer_trips(fleet) }
  } else {
    @no_room.push(job)
  }
}

// A load that moves to another truck frees a trip, which the jobs that are waiting for room are
// offered in turn. Placing one may free another, so the offer then starts again from the first.
fn Plan.offer_trips(edit self, fleet: [Truck]) {
  claim @keeps_no_job_waiting(fleet) and @follows_an_offer(old self, fleet)

  var at = 0
  while at < @no_room.size {
    invariant 0 <= at <= @no_room.size and @follows_an_offer(old self, fleet)

    // No truck could take any job that has been passed over since the last was placed.
    invariant every job in @no_room[..at] {
      @visited.has(job.tank) or not has_a_truck(job, @trips, fleet)
    }

    job = copy @no_room[at]
    if not @visited.has(job.tank) and place(job, job.size, @trips, fleet, @visited) is some(trips) {
      @trips = trips
      _ = @no_room.remove(at)
      at = 0
    } else {
      at += 1
    }
  }
}

// A job is planned whole or not at all, so if the rest has no room, it gives up the stops it had.
fn Plan.add_rest(edit self, job: Job, liters: Volume, fleet: [Truck]) {
  claim if planned_for(job.tank, old @trips) + liters == job.size {
    @takes_on(liters, job.tank, old self)
  }

  claim every jobs: List<Job> {
    if are_real(old @trips, jobs, fleet) and jobs.has(job) { are_real(@trips, jobs, fleet) }
  }

  claim every kept: List<Trip> {
    if keeps_started(kept, old @trips, @visited) and not @visited.has(job.tank) {
      keeps_started(kept, @trips, @visited)
    }
  }

  claim every jobs: List<Job> {
    if are_local_or_mixed(old @trips, jobs) and jobs.has(job) { are_local_or_mixed(@trips, jobs) }
  }

  claim every kept: List<Trip> {
    if mixes_no_load(kept, old @trips, @visited) and not @visited.has(job.tank) {
      mixes_no_load(kept, @trips, @visited)
    }
  }

  if place(job, liters, @trips, fleet, @visited) is some(trips) {
    @trips = trips
  } else {
    @trips = without(job.tank, @trips)
    @no_room.push(job)
  }
}

fn without(tank_id: Int, trips: [Trip]) -> List<Trip> {
  claim every id: Int {
    planned_for(id, result) == (if id == tank_id { 0 } else { planned_for(id, trips) })
  }

  claim if are_within_trips(trips) { are_within_trips(result) }
  claim every ours in result {
    any trip in trips { is_part_of(ours, trip, tank_id) }
  }

  claim every trip in trips {
    trip.load.stops.all(it => it.tank == tank_id)
      or any ours in result { is_part_of(ours, trip, tank_id) }
  }

  var rest = List<Trip>()
  for i, trip in trips {
    invariant every truck: Truck { trips_by(truck, rest) <= trips_by(truck, trips[..i]) }
    invariant every id: Int {
      planned_for(id, rest) == (if id == tank_id { 0 } else { planned_for(id, trips[..i]) })
    }

    load = trip.load.without(tank_id) else continue
    rest.push(Trip { area: trip.area, load })
  }

  rest
}

// The day's trips once these liters of the job are among them, or none if they can't all be placed.
fn place(job: Job, liters: Volume, earlier: [Trip], fleet: [Truck], visited: [Int]) -> List<Trip>? {
  claim every id: Int {
    if result is some(placed) {
      planned_for(id, placed)
        == planned_for(id, earlier) + (if id == job.tank { liters } else { 0 })
    }
  }

  claim if result is some(placed) { only_adds(job, earlier, placed, fleet) }
  claim if result is some(placed) {
    every trip in earlier { not trip.is_started(visited) or placed.has(trip) }
  }

  claim if are_within_trips(earlier) and result is some(placed) { are_within_trips(placed) }
  claim if liters <= job.size and has_a_truck(job, earlier, fleet) { result is not none }

  var trips: List<Trip> = earlier, left = Int(liters)
  loop {
    invariant only_adds(job, earlier, trips, fleet)
    invariant every trip in earlier { not trip.is_started(visited) or trips.has(trip) }
    invariant if liters <= job.size and has_a_truck(job, earlier, fleet) {
      left == liters and trips == earlier
    }

    invariant every id: Int {
      planned_for(id, trips)
        == planned_for(id, earlier) + (if id == job.tank { liters - left } else { 0 })
    }

    rest = Stop { tank: job.tank, hose: job.hose, liters: left }
    if join(edit trips, rest, job.area, fleet, visited)
        or start(edit trips, rest, job.area, fleet) {
      return trips
    }

    in_reach = fleet.filter(it => it.can_reach(job.hose) and trips_by(it, trips) < it.trips)
    largest = try in_reach.max_by(it => it.capacity)
    part = Stop { ..rest, liters: largest.capacity }
    load = Load.of([part], [largest]) else panic("the part is cut to fit")
    trips.push(Trip { area: :within(job.area), load })
    left -= part.liters
  }
}

fn join(edit trips: List<Trip>, stop: Stop, area: Str, fleet: [Truck], visited: [Int]) -> Bool {
  for i in 0..trips.size {
    if not trips[i].is_within(area) or trips[i].is_started(visited) { continue }

    // The truck that has the load now needs no other trip to keep it.
    free = fleet.filter(it => it == trips[i].load.truck or trips_by(it, trips) < it.trips)
    if Load.of(trips[i].load.stops + [stop], free) is some(shared) {
      trips[i].load = shared
      return true
    }
  }

  false
}

fn start(edit trips: List<Trip>, stop: Stop, area: Str, fleet: [Truck]) -> Bool {
  load = Load.of([stop], fleet.filter(it => trips_by(it, trips) < it.trips)) else return false
  trips.push(Trip { area: :within(area), load })
  true
}

fn trips_by(truck: Truck, trips: [Trip]) -> Size { trips.count(it => it.load.truck == truck) }

pub fn Plan.loads_of(self, truck: Truck) -> List<Load> {
  claim result.size <= truck.trips

  @trips.filter(it => it.load.truck == truck).map(it => it.load)
}

// What one more job would do to a plan.
pub type Fit = shares_a_trip | adds_a_trip | no_room

pub fn Plan.fit(self, job: Job, fleet: [Truck]) -> Fit {
  trips = place(job, job.size, @trips, fleet, @visited) else return :no_room
  if trips.size == @trips.size { :shares_a_trip } else { :adds_a_trip }
}

// `too_large` means that it wouldn't fit even with the day to itself.
pub type Reason = out_of_reach | too_large | no_trips_left

pub fn Job.why_no_room(self, fleet: [Truck]) -> Reason {
  if not fleet.any(it => it.can_reach(@hose)) { return :out_of_reach }
  if place(self, @size, [], fleet, []) is none { :too_large } else { :no_trips_left }
}

spec fn are_within_trips(trips: [Trip]) -> Bool {
  every truck: Truck { trips.count(it => it.load.truck == truck) <= truck.trips }
}

// The trucks and the distances are the real ones. Each job is planned for exactly its size, or else
// is listed and takes no room.
pub spec fn Plan.is_for(self, jobs: [Job], fleet: [Truck], visited: [Int]) -> Bool {
  are_real(@trips, jobs, fleet)
    and @accounts_for(jobs)
    and @visited == visited
    and @keeps_no_job_waiting(fleet)
}

// No job waits under "No room" while a truck that could take it has a trip left.
spec fn Plan.keeps_no_job_waiting(self, fleet: [Truck]) -> Bool {
  every job in @no_room {
    @visited.has(job.tank) or not has_a_truck(job, @trips, fleet)
  }
}

spec fn Plan.accounts_for(self, jobs: [Job]) -> Bool {
  every id: Int {
    planned_for(id, @trips) + asked_for(id, @no_room) == asked_for(id, jobs)
  } and every job in @no_room { jobs.has(job) }
}

// It accounts for these liters of the tank beside what the earlier plan did. Any other tank is as
// it was, unless that had no room.
spec fn Plan.takes_on(self, liters: Int, tank_id: Int, earlier: Plan) -> Bool {
  every id: Int {
    (planned, listed) = (planned_for(id, @trips), asked_for(id, @no_room))
    (was_planned, was_listed) = (planned_for(id, earlier.trips), asked_for(id, earlier.no_room))
    planned + listed == was_planned + was_listed + (if id == tank_id { liters } else { 0 })
      and (id == tank_id or was_listed > 0 or listed == 0)
  }
}

// It's the earlier plan, but that some of its waiting jobs have been given room.
spec fn Plan.follows_an_offer(self, earlier: Plan, fleet: [Truck]) -> Bool {
  @visited == earlier.visited
    and is_among(@no_room, earlier.no_room)
    and every job in earlier.no_room { @no_room.has(job) or not @visited.has(job.tank) }
    and every trip in earlier.trips { not trip.is_started(@visited) or @trips.has(trip) }
    and every id: Int {
      planned_for(id, @trips) + asked_for(id, @no_room)
          == planned_for(id, earlier.trips) + asked_for(id, earlier.no_room)
        and 0 <= asked_for(id, @no_room) <= asked_for(id, earlier.no_room)
    }
    and every trip in @trips {
      earlier.trips.has(trip)
        or fleet.has(trip.load.truck) and trip.area != :mixed and every stop in trip.load.stops {
          any job in earlier.no_room {
            job.tank == stop.tank and job.hose == stop.hose and trip.is_within(job.area)
          } or any other in earlier.trips { other.area == trip.area and other.load.stops.has(stop) }
        }
    }
}

spec fn is_among(jobs: [Job], others: [Job]) -> Bool {
  every job in jobs { others.has(job) }
}

spec fn are_real(trips: [Trip], jobs: [Job], fleet: [Truck]) -> Bool {
  every trip in trips {
    fleet.has(trip.load.truck) and every stop in trip.load.stops {
      any job in jobs { job.tank == stop.tank and job.hose == stop.hose }
    }
  }
}

pub spec fn Trip.is_local(self, jobs: [Job]) -> Bool {
  every stop in @load.stops {
    any job in jobs { job.tank == stop.tank and @is_within(job.area) }
  }
}

pub spec fn are_local(trips: [Trip], jobs: [Job]) -> Bool {
  every trip in trips { trip.is_local(jobs) }
}

pub spec fn are_local_or_mixed(trips: [Trip], jobs: [Job]) -> Bool {
  every trip in trips { trip.area == :mixed or trip.is_local(jobs) }
}

// A mixed load was kept that way. It has gained no stop, and is still started if it was.
spec fn mixes_no_load(kept: [Trip], trips: [Trip], visited: [Int]) -> Bool {
  every trip in trips {
    trip.area != :mixed or any ours in kept {
      ours.area == :mixed
        and every stop in trip.load.stops { ours.load.stops.has(stop) }
        and (trip.is_started(visited) or not ours.is_started(visited))
    }
  }
}

spec fn keeps_started(kept: [Trip], trips: [Trip], visited: [Int]) -> Bool {
  every ours in kept {
    not ours.is_started(visited) or any trip in trips {
      trip.load.truck == ours.load.truck
        and every stop in trip.load.stops { ours.load.stops.has(stop) }
        and every stop in ours.load.stops {
          trip.load.stops.has(stop) or not visited.has(stop.tank)
        }
    }
  }
}

// It's the same trip, but for any stop at that tank.
spec fn is_part_of(part: Trip, trip: Trip, tank_id: Int) -> Bool {
  part.load.truck == trip.load.truck
    and part.area == trip.area
    and every stop in part.load.stops { trip.load.stops.has(stop) }
    and every stop in trip.load.stops { part.load.stops.has(stop) or stop.tank == tank_id }
}

spec fn has_a_truck(job: Job, trips: [Trip], fleet: [Truck]) -> Bool {
  any truck in fleet {
    truck.is_working
      and job.hose <= truck.hose
      and job.size <= truck.capacity
      and trips.count(it => it.load.truck == truck) < truck.trips
  }
}

// Each truck and each stop was there before, or else is the fleet's or the job's.
spec fn only_adds(job: Job, earlier: [Trip], trips: [Trip], fleet: [Truck]) -> Bool {
  every trip in trips {
    (fleet.has(trip.load.truck) and trip.load.truck.is_working and trip.is_within(job.area)
        or earlier.has(trip))
      and every stop in trip.load.stops {
        job.tank == stop.tank and job.hose == stop.hose and trip.is_within(job.area)
          or any other in earlier { other.area == trip.area and other.load.stops.has(stop) }
      }
  }
}

spec fn planned_for(id: Int, trips: [Trip]) -> Int {
  trips.sum(trip => loads.taken_from(id, trip.load.stops))
}

spec fn asked_for(id: Int, jobs: [Job]) -> Int {
  jobs.sum(job => if job.tank == id { Int(job.size) } else { 0 })
}
