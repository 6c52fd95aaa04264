import ./plans { written }

const big = Truck { id: 1, name: "Big", capacity: 8000, hose: 20, trips: 1 }
const small = Truck { id: 2, name: "Small", capacity: 4000, hose: 40, trips: 2 }

fn job(tank: Int, size: Int, area: Str = "yoff", hose: Int = 10) -> Job {
  Job { tank, area, size, hose }
}

// Each load, and then each job that has no room.
fn lines_of(plan: Plan) -> List<Text> {
  plan.trips.map(it => written(it.load.truck, it.load.stops))
    + plan.no_room.map(it => "No room {it.tank}")
}

fn planned_afresh(jobs: [Job], fleet: [Truck]) -> List<Text> { lines_of(of(jobs, fleet)) }

test "a load that moves to a larger truck gives back its trip" {
  jobs = [job(1, 3000), job(2, 3000), job(3, 6000, area: "pikine")]
  expect planned_afresh(jobs[..1], [big, small]) == ["Small 1:3000"]
  expect planned_afresh(jobs, [big, small]) == ["Big 1:3000 2:3000", "Small 3:4000", "Small 3:2000"]
}

test "a freed trip goes to the first waiting job that it can take, before any later job" {
  fleet = [big, Truck { ..small, trips: 1 }]
  far = [job(2, 4001, hose: 40), job(3, 3000, hose: 40), job(4, 3000, hose: 40)]
  expect planned_afresh(
    [job(1, 3000)] + far[..] + [job(5, 3000), job(6, 1000, area: "ngor")],
    fleet,
  ) == ["Big 1:3000 5:3000", "Small 3:3000", "No room 2", "No room 4", "No room 6"]
}

test "a truck with no trip left can still fill a load that it has" {
  expect planned_afresh([job(1, 3000), job(2, 5000), job(3, 100)], [big])
    == ["Big 1:3000 2:5000", "No room 3"]
}

test "a large tank fills the largest truck first, and its rest can join a load" {
  expect planned_afresh([job(1, 14_000)], [big, small])
    == ["Big 1:8000", "Small 1:4000", "Small 1:2000"]
  expect planned_afresh([job(1, 2000), job(2, 14_000)], [big, small])
    == ["Small 1:2000 2:2000", "Big 2:8000", "Small 2:4000"]
}

test "a tank that can't be placed whole takes no room" {
  jobs = [job(1, 3000, area: "pikine", hose: 40), job(2, 14_000), job(3, 4000)]
  expect planned_afresh(jobs, [big, small]) == ["Small 1:3000", "Small 3:4000", "No room 2"]
}

test "ties go to the truck that's listed first" {
  twin = Truck { ..small, id: 3, name: "Twin" }
  expect planned_afresh([job(1, 9000)], [twin, small])
    == ["Twin 1:4000", "Twin 1:4000", "Small 1:1000"]
}

test "the reason for having no room says whether another day would help" {
  expect job(1, 100, hose: 41).why_no_room([big, small]) == :out_of_reach
  expect job(1, 100).why_no_room([Truck { ..big, is_working: false }]) == :out_of_reach
  expect job(1, 16_001).why_no_room([big, small]) == :too_large
  expect job(1, 16_000).why_no_room([big, small]) == :no_trips_left
}

// Each stop is a tank's id with its liters.
fn trip(truck: Truck, stops: [(Int, Int)]) -> Trip {
  load = Load.on(truck, stops.map(((tank, liters)) => Stop { tank, hose: 10, liters }))
  Trip { area: :within("yoff"), load: load else panic("the stops fit the truck") }
}

// Tank 1's job is the one that's visited.
fn planned_around(
  kept: [Trip],
  jobs: [Job],
  fleet: [Truck],
  visited_with_no_room: [Int] = [],
) -> List<Text>? {
  lines_of(try around(kept, visited_with_no_room, jobs, fleet, [1]))
}

test "a started load uses a trip, and no job joins it" {
  jobs = [job(1, 1000), job(2, 1000), job(3, 1000), job(4, 1000, area: "ngor")]
  expect planned_around([trip(small, [(1, 1000)])], jobs, [small])
    == some(["Small 1:1000", "Small 2:1000 3:1000", "No room 4"])
  expect planned_around([], jobs[..2], [small], visited_with_no_room: [1])
    == some(["Small 2:1000", "No room 1"])
}

test "the rest of a job that's partly in a started load is planned, or else none of it is" {
  (kept, jobs) = ([trip(small, [(1, 2000), (2, 2000)])], [job(1, 2000), job(2, 10_000)])
  expect planned_around(kept, jobs, [big, small]) == some(["Small 1:2000 2:2000", "Big 2:8000"])
  expect planned_around(kept, jobs, [small]) == some(["Small 1:2000", "No room 2"])
}

test "trips aren't kept if they break a rule" {
  jobs = [job(1, 3000), job(2, 3000)]
  idle = Truck { ..big, is_working: false }
  expect planned_around([trip(idle, [(1, 3000)])], jobs, [idle])
    == some(["Big 1:3000", "No room 2"])
  expect planned_around([trip(idle, [(1, 3000), (2, 3000)])], jobs, [idle]) is none
  expect planned_around([trip(big, [(1, 3000)]), trip(big, [(2, 3000)])], jobs, [big]) is none
  expect planned_around([trip(big, [(2, 3001)])], jobs, [big]) is none
  expect planned_around([trip(big, [(1, 2999)])], jobs, [big]) is none
}

// A plain model of the rule in README.md. `truck` is a position in the fleet.
data ModelLoad { truck: Int, area: Text, stops: List<Stop> }

fn model_truck(stops: [Stop], others: [ModelLoad], fleet: [Truck], wants_largest: Bool) -> Int? {
  var best: Int? = none
  for i, truck in fleet {
    if not truck.is_working or others.count(it => it.truck == i) == truck.trips { continue }
    if stops.any(it => it.hose > truck.hose) { continue }
    if not wants_largest and stops.sum(it => Int(it.liters)) > truck.capacity { continue }
    if best is some(j) {
      gain = truck.capacity - fleet[j].capacity
      if gain == 0 or (gain > 0) != wants_largest { continue }
    }

    best = i
  }

  best
}

fn model_place(
  stop: Stop,
  area: Str,
  take day: List<ModelLoad>,
  fleet: [Truck],
) -> List<ModelLoad>? {
  for i in 0..day.size {
    stops = day[i].stops + [stop]
    if day[i].area == area
        and model_truck(stops, day[..i] + day[i + 1..], fleet, false) is some(truck) {
      day[i] = ModelLoad { truck, area, stops }
      return day
    }
  }

  if model_truck([stop], day, fleet, false) is some(truck) {
    return day + [ModelLoad { truck, area, stops: [stop] }]
  }

  truck = try model_truck([stop], day, fleet, true)
  day.push(ModelLoad { truck, area, stops: [Stop { ..stop, liters: fleet[truck].capacity }] })
  model_place(Stop { ..stop, liters: stop.liters - fleet[truck].capacity }, area, day, fleet)
}

// The first of the waiting jobs that can be placed, and the day once it has been.
fn model_next(waiting: [Job], day: [ModelLoad], fleet: [Truck]) -> (Int, List<ModelLoad>)? {
  for at, it in waiting {
    whole = Stop { tank: it.tank, hose: it.hose, liters: it.size }
    if model_place(whole, it.area, day, fleet) is some(placed) { return (at, placed) }
  }

  none
}

type Thousands = Int where 1 <= it <= 8
type Few = Int where 1 <= it <= 3

test "a plan is the model's, and each job leaves the earlier ones their room" (
  drawn: [(Thousands, Few, Bool)],
  rigs: [(Thousands, Few, Few, Few); 3],
) {
  fleet = List.filled_by(3, i => Truck {
    id: i + 1,
    name: "Truck{i}",
    capacity: rigs[i].0 * 1000,
    hose: rigs[i].1 * 10,
    trips: rigs[i].2,
    is_working: rigs[i].3 != 2,
  })

  var jobs = List<Job>(), day = List<ModelLoad>(), waiting = List<Job>()
  for i, (size, hose, is_in_yoff) in drawn {
    next = job(i, size * 1000, area: if is_in_yoff { "yoff" } else { "ngor" }, hose: hose * 10)
    waiting.push(next)
    while model_next(waiting, day, fleet) is some((at, placed)) {
      day = placed
      _ = waiting.remove(at)
    }

    before = of(jobs, fleet).no_room
    jobs.push(next)
    no_room = waiting.map(it => "No room {it.tank}")
    expect planned_afresh(jobs, fleet)
      == day.map(it => written(fleet[it.truck], it.stops)) + no_room
    expect of(jobs, fleet).no_room.all(it => it.tank == i or before.has(it))
  }
}
