// Puts one day's jobs on the trucks, first come first served, within the trips that each can make.
import ./loads { Load, Stop }
import ./tanks { Meters, TankSize }
import ./trucks { Truck }

// `tank` is an id, and `area` stands for the tank's neighborhood.
pub data Job { tank: Int, area: Text, size: TankSize, hose: Meters }

pub data Trip { area: Text, load: Load }

// Other files can't build or change one, so this holds of every plan that the page can show. A
// Load has its own claims on capacity and hose.
pub type Plan { pub readonly trips: List<Trip>, pub readonly no_room: List<Job> }
  claim are_within_trips(@trips)

pub fn of(jobs: [Job], fleet: [Truck]) -> Plan {
  // The trucks and the distances are the real ones, and no load leaves its neighborhood.
  claim every trip in result.trips {
    fleet.has(trip.load.truck) and every stop in trip.load.stops {
      any job in jobs { is_for(job, stop, trip.area) }
    }
  }

  // A job is planned for exactly its size, or else is listed and takes no room.
  claim every id: Int {
    planned_for(id, result.trips) + asked_for(id, result.no_room) == asked_for(id, jobs)
  }

  claim every job in result.no_room { jobs.has(job) }

  var plan = Plan { trips: [], no_room: [] }
  for i, job in jobs {
    invariant every id: Int {
      planned_for(id, plan.trips) + asked_for(id, plan.no_room) == asked_for(id, jobs[..i])
    }

    plan.add(job, fleet)
  }

  plan
}

fn Plan.add(edit self, job: Job, fleet: [Truck]) {
  // A later job never takes an earlier one's room.
  claim every id: Int {
    id == job.tank or planned_for(id, @trips) == planned_for(id, old @trips)
  }

  claim @no_room == old @no_room or @no_room == old @no_room + [job] and @trips == old @trips

  if place(job, @trips, fleet) is some(trips) { @trips = trips } else { @no_room.push(job) }
}

// The day's trips once the job is among them, or none if it can't be placed whole.
fn place(job: Job, earlier: [Trip], fleet: [Truck]) -> List<Trip>? {
  var trips: List<Trip> = earlier, left = Int(job.size)
  loop {
    rest = Stop { tank: job.tank, hose: job.hose, liters: left }
    if join(edit trips, rest, job.area, fleet) or start(edit trips, rest, job.area, fleet) {
      return trips
    }

    in_reach = fleet.filter(it => it.can_reach(job.hose) and trips_by(it, trips) < it.trips)
    largest = try in_reach.max_by(it => it.capacity)
    part = Stop { ..rest, liters: largest.capacity }
    load = Load.of([part], [largest]) else panic("the part is cut to fit")
    trips.push(Trip { area: job.area, load })
    left -= part.liters
  }
}

fn join(edit trips: List<Trip>, stop: Stop, area: Str, fleet: [Truck]) -> Bool {
  for i in 0..trips.size {
    if trips[i].area != area { continue }

    // The truck that has the load now needs no other trip to keep it.
    free = fleet.filter(it => it == trips[i].load.truck or trips_by(it, trips) < it.trips)
    if Load.of(trips[i].load.stops + [stop], free) is some(shared) {
      trips[i].load = shared
      return true
    }
  }

  false
}

fn start(edit trips: List<Trip>, stop: Stop, area: Str, fleet: [Truck]) -> Bool {
  load = Load.of([stop], fleet.filter(it => trips_by(it, trips) < it.trips)) else return false
  trips.push(Trip { area, load })
  true
}

fn trips_by(truck: Truck, trips: [Trip]) -> Size { trips.count(it => it.load.truck == truck) }

pub fn Plan.loads_of(self, truck: Truck) -> List<Load> {
  claim result.size <= truck.trips

  @trips.filter(it => it.load.truck == truck).map(it => it.load)
}

// What one more job would do to a plan.
pub type Fit = shares_a_trip | adds_a_trip | no_room

pub fn Plan.fit(self, job: Job, fleet: [Truck]) -> Fit {
  trips = place(job, @trips, fleet) else return :no_room
  if trips.size == @trips.size { :shares_a_trip } else { :adds_a_trip }
}

// `too_large` means that it wouldn't fit even with the day to itself.
pub type Reason = out_of_reach | too_large | no_trips_left

pub fn Job.why_no_room(self, fleet: [Truck]) -> Reason {
  if not fleet.any(it => it.can_reach(@hose)) { return :out_of_reach }
  if place(self, [], fleet) is none { :too_large } else { :no_trips_left }
}

spec fn are_within_trips(trips: [Trip]) -> Bool {
  every truck: Truck { trips.count(it => it.load.truck == truck) <= truck.trips }
}

spec fn is_for(job: Job, stop: Stop, area: Str) -> Bool {
  job.tank == stop.tank and job.hose == stop.hose and job.area == area
}

spec fn planned_for(id: Int, trips: [Trip]) -> Int {
  trips.sum(trip => loads.taken_from(id, trip.load.stops))
}

spec fn asked_for(id: Int, jobs: [Job]) -> Int {
  jobs.sum(job => if job.tank == id { Int(job.size) } else { 0 })
}
