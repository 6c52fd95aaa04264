// Why the book won't take a change.
import ./tanks { TankSize }

// `gone` means that the thing to change was removed meanwhile, as from another tab.
pub type Refusal =
  | gone
  | more_than_tank(TankSize)
  | faulty(Fault)
  | unbookable_day
  | already_visited
  | former_customer

// Why a visit can't have happened as it's written down.
pub type Fault = future_day | long_ago | no_volume | too_little | already_emptied
