import ./plans { written }
import ./samples { tank_with }

const big = Truck { id: 1, name: "Big", capacity: 10_000, hose: 20 }
const small = Truck { id: 2, name: "Small", capacity: 6000, hose: 50 }

// Takes each tank's size and hose, and numbers them from 1.
fn packed(jobs: [(Int, Int)], fleet: [Truck]) -> List<Text> {
  plan(tanks_of(jobs), fleet).map(load => written(load.truck, load.stops))
}

fn tanks_of(jobs: [(Int, Int)]) -> List<Tank> {
  List.filled_by(jobs.size, i => Tank {
    ..tank_with([]),
    id: i + 1,
    size: jobs[i].0,
    hose: jobs[i].1,
  })
}

test "small jobs share a load, up to the last liter" {
  expect packed([(4000, 10), (6000, 10)], [big]) == ["Big 1:4000 2:6000"]
  expect packed([(4000, 10), (6001, 10)], [big]) == ["Big 1:4000", "Big 2:6001"]
}

test "a later job goes back to an earlier load that has room" {
  expect packed([(7000, 10), (8000, 10), (3000, 10)], [big]) == ["Big 1:7000 3:3000", "Big 2:8000"]
}

test "a load goes to the smallest truck that can take it" {
  expect packed([(3000, 10), (3000, 10)], [big, small]) == ["Small 1:3000 2:3000"]
  expect packed([(3000, 10), (3500, 10)], [big, small]) == ["Big 1:3000 2:3500"]
}

test "a hose has to reach every tank in its load, to the meter" {
  expect packed([(4000, 20), (4000, 20)], [big, small]) == ["Big 1:4000 2:4000"]
  expect packed([(4000, 20), (4000, 21)], [big, small]) == ["Small 1:4000", "Small 2:4000"]
  expect packed([(4000, 51)], [big, small]).is_empty()
}

test "a tank that's larger than the truck takes several trips, and its last can be shared" {
  expect packed([(14_000, 30), (4000, 10)], [big, small])
    == ["Small 1:6000", "Small 1:6000", "Small 1:2000 2:4000"]
}

test "a truck that's off the road gets no loads" {
  expect packed([(3000, 10)], [big, Truck { ..small, is_working: false }]) == ["Big 1:3000"]
  expect packed([(3000, 10)], []).is_empty()
}

type Thousands = Int where 1 <= it <= 12
type Tens = Int where 1 <= it <= 4

test "no two loads could have been one" (jobs: [(Thousands, Tens)], rigs: [(Thousands, Tens)]) {
  fleet = rigs.map(((size, hose)) => Truck { ..big, capacity: size * 1000, hose: hose * 10 })
  loads = plan(tanks_of(jobs.map(((size, hose)) => (size * 1000, hose * 10))), fleet)
  for i, later in loads {
    for earlier in loads[..i] {
      stops = earlier.stops + later.stops
      expect not fleet.any(truck => {
        earlier.liters() + later.liters() <= truck.capacity
          and stops.all(stop => stop.hose <= truck.hose)
      })
    }
  }
}
