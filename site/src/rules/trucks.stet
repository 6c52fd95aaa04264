// What the owner writes down about a truck.
import ./tanks { Meters }

pub type Capacity = Int where 500 <= it <= 50_000, "Enter a capacity from 500 to 50,000 liters."
pub type Trips = Int where 1 <= it <= 12, "Enter from 1 to 12 trips."

pub const usual_trips = 4

pub data Truck {
  key id: Int,
  name: Text,
  capacity: Capacity,
  hose: Meters,
  is_working: Bool = true,
  // How many loads it can take in a day.
  trips: Trips = usual_trips,
}

pub fn Truck.can_reach(self, distance: Meters) -> Bool { @is_working and distance <= @hose }
