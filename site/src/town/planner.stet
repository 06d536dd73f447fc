// Works out chains of trips. It only proposes them, and Works.book checks each one.
import ../rules/diary { Diary, Trip }
import ../rules/timing {
  allowed_gap, bay_time, drum_units, hour, loading_time, minute, ticks_per_unit, washing_time,
  working_life,
}

// The planner aims to leave this long between one load and the next, for the trucks to change over.
pub const changeover = 5 * minute

// A new pour is booked only if no pause is longer than this, which leaves room for trouble.
pub const steady_gap = 10 * minute

// A load from farther away than this would expire before it was all poured.
pub const longest_drive = working_life - loading_time - drum_units * ticks_per_unit

const look_ahead = 2 * hour
const start_step = 10 * minute

// A truck that can reach the slab, and how long that takes from its plant.
pub data Carrier { truck: Int, plant: Int, drive: Int }

// What one slab needs, and what there is to deliver it with.
pub data Order { slab: Int, units: Int, carriers: List<Carrier>, now: Int }

// The earliest chain for a new pour that keeps a steady rhythm, if one can start soon.
pub fn plan_pour(order: Order, diary: Diary) -> List<Trip>? {
  for delay in 0..=look_ahead by start_step {
    chain = chain_from(order.now + delay, order, diary, steady_gap) else continue
    if chain.first() is some(first) and first.load_at <= order.now + look_ahead { return chain }
  }

  none
}

// The rest of a pour that's in trouble, whose last concrete runs out at `dry_at`. If the trucks are
// too busy to keep up, one long wait and one seam may be better than a seam at every load.
pub fn plan_rest(order: Order, diary: Diary, dry_at: Int) -> List<Trip>? {
  due = max(dry_at + changeover, order.now)
  soonest = try chain_from(due, order, diary, none)
  if seams_in(soonest, dry_at) <= 1 { return soonest }

  for delay in start_step..=2 * look_ahead by start_step {
    if chain_from(due + delay, order, diary, allowed_gap) is some(chain) { return chain }
  }

  soonest
}

// The pause before each trip of a chain, where the concrete before them runs out at `dry_at`.
pub fn pauses_in(chain: [Trip], dry_at: Int) -> List<Int> {
  List.filled_by(
    chain.size,
    i => chain[i].pour_at - (if i == 0 { dry_at } else { chain[i - 1].last_unit_at() }),
  )
}

fn seams_in(chain: [Trip], dry_at: Int) -> Int {
  pauses_in(chain, dry_at).count(pause => pause > allowed_gap)
}

// Gives each load in turn to the best truck, and gives up at a pause that's over `longest_pause`.
fn chain_from(start: Int, order: Order, diary: Diary, longest_pause: Int?) -> List<Trip>? {
  var chain = List<Trip>(), taken = diary.trips.values(), left = order.units, due = start
  while left > 0 {
    units = min(left, drum_units)
    offers = order.carriers.map(carrier => earliest_trip(carrier, units, due, order, taken))

    // A short drive is worth a slightly longer pause.
    trip = try offers.min_by(
      offer => (max(offer.pour_at, due + 2 * minute), offer.free_at - offer.load_at, offer.pour_at)
    )
    if longest_pause is some(limit)
        and chain.last() is some(last)
        and trip.pour_at - last.last_unit_at() > limit {
      return none
    }

    chain.push(trip)
    taken.push(trip)
    left -= units
    due = trip.last_unit_at() + changeover
  }

  chain
}

// Concrete that comes early only sets in the queue, so a trip never arrives before it's `due`.
fn earliest_trip(
  carrier: Carrier,
  units: diary.Units,
  due: Int,
  order: Order,
  taken: [Trip],
) -> Trip {
  var load_at = max(due - carrier.drive - loading_time, order.now + 1)
  loop {
    pour_at = load_at + loading_time + carrier.drive
    free_at = pour_at + units * ticks_per_unit + carrier.drive + washing_time
    trip = Trip {
      slab: order.slab,
      plant: carrier.plant,
      truck: carrier.truck,
      units,
      load_at,
      pour_at,
      free_at,
    }

    other = taken.first_where(booked => booked.clashes_with(trip)) else return trip
    load_at = if other.truck == trip.truck {
      max(other.free_at, other.load_at + bay_time)
    } else {
      other.load_at + bay_time
    }
  }
}
