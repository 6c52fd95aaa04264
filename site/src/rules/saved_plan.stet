// Today's plan as the book keeps it, and how it follows a change. The bookings alone can't say
// which truck has done a job, since that depends on what else was booked at the time.
import time { Date }
import ./day_plan { Job, Plan, Trip }
import ./loads { Load, Stop }
import ./tanks { Volume }
import ./trucks { Truck }

// All that a day's plan is made from. `jobs` is in the order of booking, and `done` has tanks' ids.
pub data Work { day: Date, jobs: List<Job>, done: List<Int>, fleet: List<Truck> }

// `tank` and `truck` are ids. `part` is none if the stop takes the whole tank, whatever its size.
pub data SavedStop { tank: Int, part: Volume? }
pub data SavedLoad { truck: Int, stops: List<SavedStop> }

// A job that's in none of the loads had no room. A file may hold anything, so the loads are checked
// each time that they're used.
pub data SavedPlan { work: Work, loads: List<SavedLoad> }

pub fn of(work: Work, plan: Plan) -> SavedPlan {
  loads = plan.trips.map(trip => SavedLoad {
    truck: trip.load.truck.id,
    stops: trip.load.stops.map(stop => {
      is_whole = work.jobs.any(job => job.tank == stop.tank and job.size == stop.liters)
      SavedStop { tank: stop.tank, part: if is_whole { none } else { stop.liters } }
    }),
  })

  SavedPlan { work, loads }
}

// The plan for this work, which goes on from the saved one if that's for the same day.
// `is_by_visit` says that it's a new visit that has changed the work.
pub fn Work.plan(self, saved: SavedPlan?, is_by_visit: Bool = false) -> Plan {
  claim result.is_for(@jobs, @fleet, @done)
  claim saved is not none or day_plan.keep_to_their_areas(result.trips, @jobs)

  if saved is some(earlier)
      and earlier.work.day == @day
      and earlier.follow(self, is_by_visit) is some(plan) {
    return plan
  }

  day_plan.of(@jobs, @fleet, done: @done)
}

// Gives none if a started load can't be kept, as when its truck is removed or is made too small.
fn SavedPlan.follow(self, work: Work, is_by_visit: Bool) -> Plan? {
  claim if result is some(plan) { plan.is_for(work.jobs, work.fleet, work.done) }

  // Whatever has changed, a job that's done stays on each truck that had it.
  claim if result is some(plan) { keeps_done_jobs(@loads, plan.trips, work) }

  had_no_room = @had_no_room()

  // Planning the waiting jobs again could move them, or even leave one out, since a started load
  // would come ahead of them. So a job that's done or newly booked doesn't bring that about.
  if work.only_adds_to(@work) and @keep_loads(work, had_no_room) is some(plan) { return plan }

  started = @loads.filter(load => work.has_started(load))
  left_out = had_no_room.filter(id => work.done.has(id))
  replanned = try work.plan_around(started, left_out)

  // Planned again, an earlier job can take a later one's room. That mustn't come of a visit, so
  // then the loads stay as they were.
  if is_by_visit and strands(replanned, @loads) { return @keep_loads(work, left_out) }

  // Nor should it take a waiting stop out of a started load, so then the rest of that job goes
  // first.
  running = started.filter(load => work.fleet.any(it => it.id == load.truck and it.is_working))
  if not strands(replanned, running) { return replanned }
  jobs = work.jobs.sorted_by(job => not running.any(load => load.has(job.tank)))
  Work { ..work, jobs }.plan_around(started, left_out)
}

// Leaves the loads as they are, but for any that's in two neighborhoods and is no longer started.
// That's split, unless a job would lose its room.
fn SavedPlan.keep_loads(self, work: Work, left_out: [Int]) -> Plan? {
  if @loads.any(load => work.should_split(load)) {
    split = try @split(work)
    if not strands(split, @loads) { return split }
  }

  work.plan_around(@loads, left_out)
}

fn SavedPlan.split(self, work: Work) -> Plan? {
  work.plan_around(@loads.filter(load => not work.should_split(load)), @had_no_room())
}

fn SavedPlan.had_no_room(self) -> List<Int> {
  @work.jobs.map(it => it.tank).filter(id => not @loads.any(it => it.has(id)))
}

fn Work.has_started(self, load: SavedLoad) -> Bool { load.stops.any(stop => @done.has(stop.tank)) }

fn Work.should_split(self, load: SavedLoad) -> Bool {
  not @has_started(load) and are_apart(@jobs.filter(job => load.has(job.tank)))
}

fn are_apart(jobs: [Job]) -> Bool { jobs.any(job => job.area != jobs[0].area) }

fn strands(plan: Plan, loads: [SavedLoad]) -> Bool {
  plan.no_room.any(job => loads.any(load => load.has(job.tank)))
}

fn SavedLoad.has(self, tank_id: Int) -> Bool { @stops.any(stop => stop.tank == tank_id) }

// Nothing has changed, except that jobs may have been done, or booked after the others.
fn Work.only_adds_to(self, earlier: Work) -> Bool {
  // A visit can bring in an older booking, already done, from behind the tank's open one.
  in_turn = @jobs.filter(job => not @done.has(job.tank) or earlier.jobs.has(job))
  in_turn.size >= earlier.jobs.size
    and in_turn[..earlier.jobs.size] == earlier.jobs
    and earlier.done.all(id => @done.has(id))
    and @fleet.map(unnamed) == earlier.fleet.map(unnamed)
}

fn unnamed(truck: Truck) -> Truck { Truck { ..truck, name: "" } }

// A stop is let go if its job has left the day, or is waiting for a truck that isn't working.
fn Work.plan_around(self, loads: [SavedLoad], left_out: [Int]) -> Plan? {
  claim if result is some(plan) { plan.is_for(@jobs, @fleet, @done) }
  claim if result is some(plan) { keeps_done_jobs(loads, plan.trips, self) }

  var kept = List<Trip>()
  for i, load in loads {
    invariant keeps_done_jobs(loads[..i], kept, self)

    truck = try @fleet.first_where(it => it.id == load.truck)
    jobs = @jobs.filter(job => load.has(job.tank) and (truck.is_working or @done.has(job.tank)))
    first = jobs.first() else continue
    kept.push(Trip {
      area: if are_apart(jobs) { none } else { first.area },
      load: try Load.on(truck, jobs.map(job => load.stop_at(job))),
    })
  }

  day_plan.around(kept, left_out, @jobs, @fleet, @done)
}

spec fn keeps_done_jobs(loads: [SavedLoad], trips: [Trip], work: Work) -> Bool {
  every load in loads {
    every job in work.jobs {
      if work.done.has(job.tank) and load.has(job.tank) { is_on(load.truck, job.tank, trips) }
    }
  }
}

spec fn is_on(truck_id: Int, tank_id: Int, trips: [Trip]) -> Bool {
  any trip in trips {
    trip.load.truck.id == truck_id and any stop in trip.load.stops { stop.tank == tank_id }
  }
}

fn SavedLoad.stop_at(self, job: Job) -> Stop {
  part = @stops.first_where(it => it.tank == job.tank)?.part
  Stop { tank: job.tank, hose: job.hose, liters: part else job.size }
}
