// Today's plan as the book keeps it, and how it follows a change. The bookings alone can't say
// which truck had a visited job, since that depends on what else was booked at the time.
import json { Json }
import time { Date }
import ./day_plan { Job, Plan, Trip }
import ./loads { Load, Stop }
import ./tanks { Volume }
import ./trucks { Truck }

// All that a day's plan is made from. `jobs` is in the order of booking, and `visited` has tanks'
// ids.
pub data Work { day: Date, jobs: List<Job>, visited: List<Int>, fleet: List<Truck> }
pub Work is Json { visited as "done" }

// `tank` and `truck` are ids. `part` is none if the stop takes the whole tank, whatever its size.
pub data SavedStop { tank: Int, part: Volume? }
pub data SavedLoad { truck: Int, stops: List<SavedStop> }

// A job that's in none of the loads had no room. A file may hold anything, so the loads are checked
// each time that they're used.
pub data SavedPlan { work: Work, loads: List<SavedLoad> }

pub fn of(work: Work, plan: Plan) -> SavedPlan {
  claim result.work == work
  claim every load in result.loads {
    any trip in plan.trips {
      load.stops.map(it => it.tank) == trip.load.stops.map(it => it.tank)
    }
  }

  loads = plan.trips.map(trip => SavedLoad {
    truck: trip.load.truck.id,
    stops: trip.load.stops.map(stop => {
      is_whole = work.jobs.any(job => job.tank == stop.tank and job.size == stop.liters)
      SavedStop { tank: stop.tank, part: if is_whole { none } else { stop.liters } }
    }),
  })

  SavedPlan { work, loads }
}

// What has changed the work since its plan was saved. A new visit mustn't take any job's room, but
// other changes may.
pub type Cause = new_visit | other

// The plan for this work, which goes on from the saved one if that's for the same day.
pub fn Work.plan(self, saved: SavedPlan?, cause: Cause = :other) -> Plan {
  claim result.is_for(@jobs, @fleet, @visited)
  claim @mixes_only_as_allowed(result, saved, cause)

  if saved is some(earlier)
      and earlier.work.day == @day
      and earlier.follow(self, cause) is some(plan) {
    return plan
  }

  day_plan.of(@jobs, @fleet, visited: @visited)
}

// Each load is local, apart from what's left of a saved load that's now mixed. That has to be
// started, or else needed to keep a job's room.
pub spec fn Work.mixes_only_as_allowed(self, plan: Plan, saved: SavedPlan?, cause: Cause) -> Bool {
  every trip in plan.trips {
    trip.is_local(@jobs)
      or saved is some(earlier)
        and any load in earlier.loads { @is_left_of_mixed(trip, load) }
        and (trip.is_started(@visited) or earlier.may_stay_mixed(self, cause))
  }
}

spec fn Work.is_left_of_mixed(self, trip: Trip, load: SavedLoad) -> Bool {
  every stop in trip.load.stops { load.has(stop.tank) } and any job in @jobs {
    any other in @jobs {
      load.has(job.tank) and load.has(other.tank) and job.area != other.area
    }
  }
}

// A job's room is only a reason to stay mixed after a new visit, or for as long as none of the
// saved jobs is changed, taken off the day or reopened.
spec fn SavedPlan.may_stay_mixed(self, work: Work, cause: Cause) -> Bool {
  (cause == :new_visit or work.has_all_of(@work)) and @unmixing_takes_room(work)
}

spec fn SavedPlan.unmixing_takes_room(self, work: Work) -> Bool {
  @unmix(work) is some(plan) and @loses_room_in(plan)
}

spec fn Work.has_all_of(self, earlier: Work) -> Bool {
  every job in earlier.jobs { @jobs.has(job) } and every id in earlier.visited { @visited.has(id) }
}

// From one plan to the next, a load gets mixed only if one of its tanks' neighborhoods is changed.
pub proof fn only_a_move_mixes_a_load(
  before: Work,
  plan: Plan,
  after: Work,
  next: Plan,
  cause: Cause,
) {
  require after.mixes_only_as_allowed(next, of(before, plan), cause)
  claim every trip in next.trips {
    trip.is_local(after.jobs) or any ours in plan.trips {
      every stop in trip.load.stops {
        any it in ours.load.stops { it.tank == stop.tank }
      } and (not ours.is_local(before.jobs) or has_moved(ours, before, after))
    }
  }
}

spec fn has_moved(trip: Trip, before: Work, after: Work) -> Bool {
  any stop in trip.load.stops {
    any was in before.jobs {
      any job in after.jobs {
        was.tank == stop.tank and job.tank == stop.tank and job.area != was.area
      }
    }
  }
}

// There are two ways to go on from a saved plan: keep its loads, or plan its waiting jobs again.
// Either gives none if a load that has to stay can't, as when its truck is removed or made too
// small.
fn SavedPlan.follow(self, work: Work, cause: Cause) -> Plan? {
  claim if result is some(plan) { plan.is_for(work.jobs, work.fleet, work.visited) }
  claim if result is some(plan) { work.mixes_only_as_allowed(plan, self, cause) }

  // Whatever has changed, a job that's visited stays on each truck that had it.
  claim if result is some(plan) { keeps_visited_jobs(@loads, plan.trips, work) }

  // Planning again could move a waiting job, or even take its room, since a started load would come
  // ahead of it. So a job that's visited or newly booked doesn't bring that about.
  if work.only_adds_to(@work) and @keep_loads(work) is some(plan) { return plan }

  replanned = try @replan(work)
  match @harm_in(replanned, work, cause) {
    :harmless => replanned
    :visit_takes_room => @keep_loads(work)
    :breaks_up_started_load => @replan(work.putting_first(@running_loads(work)))
  }
}

// Keeps the started loads, and plans the waiting jobs in their order on the trips that are left.
fn SavedPlan.replan(self, work: Work) -> Plan? {
  work.plan_around(@loads.filter(load => work.has_started(load)), @visited_with_no_room(work))
}

// Planned again, an earlier job can take a later one's room. Or it can take the trip that the rest
// of a split job needs, which then has to give up its stop in a started load.
type Harm = harmless | visit_takes_room | breaks_up_started_load

fn SavedPlan.harm_in(self, replanned: Plan, work: Work, cause: Cause) -> Harm {
  if cause == :new_visit and @loses_room_in(replanned) {
    :visit_takes_room
  } else if @running_loads(work).any(load => not work.is_whole_in(replanned, load)) {
    :breaks_up_started_load
  } else {
    :harmless
  }
}

// The started loads whose trucks are working, so that their waiting stops should stay in them.
fn SavedPlan.running_loads(self, work: Work) -> List<SavedLoad> {
  @loads.filter(
    load => work.has_started(load) and work.fleet.any(it => it.id == load.truck and it.is_working)
  )
}

// Leaves the loads as they are, but for any mixed one that's no longer started. That's unmixed,
// unless a job would lose its room.
fn SavedPlan.keep_loads(self, work: Work) -> Plan? {
  claim if result is some(plan) { plan.is_for(work.jobs, work.fleet, work.visited) }
  claim if result is some(plan) { keeps_visited_jobs(@loads, plan.trips, work) }
  claim if result is some(plan) {
    every trip in plan.trips {
      trip.is_local(work.jobs)
        or any load in @loads { work.is_left_of_mixed(trip, load) }
          and (trip.is_started(work.visited) or @unmixing_takes_room(work))
    }
  }

  if @loads.any(load => work.should_unmix(load)) {
    unmixed = try @unmix(work)
    if not @loses_room_in(unmixed) { return unmixed }
  }

  work.plan_around(@loads, @visited_with_no_room(work))
}

// Plans the jobs of each mixed load again, unless it's started. The jobs that had room go first, so
// that the others are only offered what's then left.
fn SavedPlan.unmix(self, work: Work) -> Plan? {
  claim if result is some(plan) {
    every trip in plan.trips {
      trip.is_local(work.jobs)
        or trip.is_started(work.visited)
          and any load in @loads { work.is_left_of_mixed(trip, load) }
    }
  }

  kept = @loads.filter(load => not work.should_unmix(load))
  work.putting_first(@loads).plan_around(kept, @visited_with_no_room(work))
}

fn SavedPlan.visited_with_no_room(self, work: Work) -> List<Int> {
  @work.jobs
    .map(it => it.tank)
    .filter(id => work.visited.has(id) and not @loads.any(it => it.has(id)))
}

fn Work.putting_first(self, loads: [SavedLoad]) -> Work {
  Work { ..self, jobs: @jobs.sorted_by(job => not loads.any(load => load.has(job.tank))) }
}

// Whether the load's truck still has all of its jobs that are booked, in one trip.
fn Work.is_whole_in(self, plan: Plan, load: SavedLoad) -> Bool {
  booked = @jobs.filter(job => load.has(job.tank))
  plan.trips.any(
    trip => trip.load.truck.id == load.truck and booked.all(job => trip.stops_at(job.tank))
  )
}

fn Work.has_started(self, load: SavedLoad) -> Bool {
  @jobs.any(job => load.has(job.tank) and @visited.has(job.tank))
}

fn Work.should_unmix(self, load: SavedLoad) -> Bool {
  not @has_started(load) and are_mixed(@jobs.filter(job => load.has(job.tank)))
}

fn are_mixed(jobs: [Job]) -> Bool { jobs.any(job => job.area != jobs[0].area) }

// Whether a job that's in the saved loads has no room in this plan.
fn SavedPlan.loses_room_in(self, plan: Plan) -> Bool {
  plan.no_room.any(job => @loads.any(load => load.has(job.tank)))
}

fn SavedLoad.has(self, tank_id: Int) -> Bool { @stops.any(stop => stop.tank == tank_id) }

// Nothing has changed, except that jobs may have been visited, or booked after the others.
fn Work.only_adds_to(self, earlier: Work) -> Bool {
  claim if result { @has_all_of(earlier) }

  // A visit can bring in an older booking, already visited, from behind the tank's open one.
  in_turn = @jobs.filter(job => not @visited.has(job.tank) or earlier.jobs.has(job))
  in_turn.size >= earlier.jobs.size
    and in_turn[..earlier.jobs.size] == earlier.jobs
    and earlier.visited.all(id => @visited.has(id))
    and @fleet.map(unnamed) == earlier.fleet.map(unnamed)
}

fn unnamed(truck: Truck) -> Truck { Truck { ..truck, name: "" } }

// A stop is let go if its job has left the day, or is waiting for a truck that isn't working.
fn Work.plan_around(self, loads: [SavedLoad], visited_with_no_room: [Int]) -> Plan? {
  proved require every id in visited_with_no_room { @visited.has(id) }
  claim if result is some(plan) { plan.is_for(@jobs, @fleet, @visited) }
  claim if result is some(plan) { keeps_visited_jobs(loads, plan.trips, self) }
  claim if result is some(plan) {
    day_plan.are_local_or_mixed(plan.trips, @jobs) and @accounts_for_mixed(plan.trips, loads)
  }

  var kept = List<Trip>()
  for i, load in loads {
    invariant keeps_visited_jobs(loads[..i], kept, self)
    invariant day_plan.are_local_or_mixed(kept, @jobs) and @accounts_for_mixed(kept, loads)

    truck = try @fleet.first_where(it => it.id == load.truck)
    jobs = @jobs.filter(job => load.has(job.tank) and (truck.is_working or @visited.has(job.tank)))
    first = jobs.first() else continue
    trip = Trip {
      area: if are_mixed(jobs) { :mixed } else { :within(first.area) },
      load: try Load.on(truck, jobs.map(job => load.stop_at(job))),
    }

    prove trip.is_started(@visited) or not @has_started(load)
    kept.push(trip)
  }

  day_plan.around(kept, visited_with_no_room, @jobs, @fleet, @visited)
}

spec fn Work.accounts_for_mixed(self, trips: [Trip], loads: [SavedLoad]) -> Bool {
  every trip in trips {
    trip.area != :mixed or any load in loads {
      @is_left_of_mixed(trip, load) and (trip.is_started(@visited) or not @has_started(load))
    }
  }
}

spec fn keeps_visited_jobs(loads: [SavedLoad], trips: [Trip], work: Work) -> Bool {
  every load in loads {
    every job in work.jobs {
      if work.visited.has(job.tank) and load.has(job.tank) { is_on(load.truck, job.tank, trips) }
    }
  }
}

spec fn is_on(truck_id: Int, tank_id: Int, trips: [Trip]) -> Bool {
  any trip in trips {
    trip.load.truck.id == truck_id and any stop in trip.load.stops { stop.tank == tank_id }
  }
}

fn SavedLoad.stop_at(self, job: Job) -> Stop {
  part = @stops.first_where(it => it.tank == job.tank)?.part
  Stop { tank: job.tank, hose: job.hose, liters: part else job.size }
}
