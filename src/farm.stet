// All that a projection starts from. A paddock is known by its position in the farm's list.
import time { Date }
import ./amounts { Figure, Mass }
import ./names
import ./paddock { Paddock }
import ./seasons { Seasons }
import ./silage { Store, StoreSettings }

pub type RestDays = Int where it >= 0
pub type StayDays = Int where 1 <= it <= 365

// The farm on the first morning.
pub data Farm {
  paddocks: List<Paddock>,
  daily_need: Mass,         // For the whole herd.
  growth: Seasons<Figure>,  // In kg per hectare per day.
  rest: Seasons<RestDays>,
  herd_in: Size? = none,  // If it's in no paddock, the first move brings it in.
  max_stay: StayDays? = none,
  silage: StoreSettings? = none,
  cutting: Seasons<Figure?>? = none,  // The cover to cut at, in the seasons that have one.
} where (herd_in is not some(at) or at < paddocks.size) and (cutting is none or silage is not none)

// Finds a paddock by its name, or by one that reads the same.
pub fn Farm.find(self, name: Str) -> Size? {
  @paddocks.find_where(paddock => names.key(paddock.name) == names.key(name))
}

// A farm with no silage is projected with a store that stays empty.
pub fn Farm.opening_store(self, first_day: Date) -> Store {
  Store(@silage else StoreSettings { starting: 0, loss_percent: 0, wait_days: 0 }, first_day)
}
