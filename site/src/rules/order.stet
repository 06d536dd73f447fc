// What the player has ordered for a slab: when its pour starts, and which plant serves it.
import ./timing { day, minute }

pub const quarter_hour = 15 * minute

pub type Start = soon | held | at(tick: Int)

// If `plant` is none, any plant may serve the slab.
pub data Order { start: Start = :soon, plant: Int? = none }

// The times that a start can be set for, which are the quarter hours in the next 24 hours.
pub fn times_after(now: Int) -> List<Int> {
  List.filled_by(day / quarter_hour, k => (now / quarter_hour + 1 + k) * quarter_hour)
}

pub fn Order.set_time(self) -> Int? {
  if @start is :at(tick) { tick } else { none }
}

pub fn Order.allows_plant(self, plant: Int) -> Bool { @plant is none or @plant == plant }

// Whether a unit from `plant` may be placed at `tick`.
pub fn Order.allows(self, plant: Int, tick: Int) -> Bool {
  claim result == keeps_to(self, plant, tick)

  @start != :held and (@set_time() else tick) <= tick and @allows_plant(plant)
}

// This says it again without the code's helpers, so that a slip in them is caught.
pub spec fn keeps_to(order: Order, plant: Int, tick: Int) -> Bool {
  is_due = match order.start {
    :soon => true
    :held => false
    :at(set_time) => set_time <= tick
  }

  is_due and (if order.plant is some(only) { plant == only } else { true })
}
