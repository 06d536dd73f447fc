// Works out chains of trips. It only proposes them, and Works.book checks each one.
import ../rules/diary { Diary, Trip }
import ../rules/timing {
  allowed_gap, bay_time, drum_units, hour, indefinitely, loading_time, minute, ticks_per_tile,
  ticks_per_unit, washing_time, working_life,
}

// The planner leaves at least this long between loads, for the trucks to change over.
pub const changeover = 5 * minute

// A new pour is booked only if no pause is longer than this, which leaves room for trouble.
pub const steady_gap = 10 * minute

// A load from farther away than this would expire before it was all poured.
pub const longest_drive = working_life - loading_time - drum_units * ticks_per_unit

// From this far away, one plant's trucks can keep up a pour of any size.
pub const steady_drive = 36 * minute

const look_ahead = 2 * hour
const start_step = 10 * minute
const pause_step = changeover / 2

// A truck that can reach the slab, and how long that takes from its plant.
pub data Carrier { truck: Int, plant: Int, drive: Int }

// What one slab needs, and what there is to deliver it with.
pub data Need { slab: Int, units: Int, carriers: List<Carrier>, now: Int }

// The planner aims for each `pause` between loads, and gives up at one that's over `limit`.
data Rhythm { pause: Int, limit: Int? }

// The earliest chain for a new pour that keeps a steady rhythm, if one can start soon.
pub fn plan_pour(need: Need, diary: Diary) -> List<Trip>? { soonest_chain(none, need, diary) }

// A steady chain for a new pour that starts at `set_time`, or else as soon after as one is found.
// It's none only if the trucks couldn't keep up, however long it waited for them.
pub fn plan_pour_at(set_time: Int, need: Need, diary: Diary) -> List<Trip>? {
  soonest_chain(set_time, need, diary)
}

// Allowing more plants never makes a start later, with a set time or without.
pub proof fn any_plant_starts_no_later(need: Need, plant: Int, set_time: Int, diary: Diary) {
  require need.carriers.any(carrier => carrier.plant == plant)

  spec alone = need.served_by(plant)
  claim if plan_pour(need, diary) returns plan and plan_pour(alone, diary) returns other {
    starts_no_later(plan, other)
  }

  claim if plan_pour_at(set_time, need, diary) returns plan
      and plan_pour_at(set_time, alone, diary) returns other {
    starts_no_later(plan, other)
  }
}

spec fn starts_no_later(plan: List<Trip>?, other: List<Trip>?) -> Bool {
  if other?.first() is some(theirs) {
    plan?.first() is some(ours) and ours.pour_at <= theirs.pour_at
  }
}

// A search among all the trucks sets off with the nearest, at their rhythm, and can miss a chain
// that a farther plant would keep up by itself. So each plant is tried alone too.
fn soonest_chain(set_time: Int?, need: Need, diary: Diary) -> List<Trip>? {
  claim if need.has_one_plant() {
    result == search(set_time, need, diary)
  } else {
    every carrier in need.carriers {
      starts_no_later(result, search(set_time, need.served_by(carrier.plant), diary))
    }
  }

  var best = search(set_time, need, diary)
  if need.has_one_plant() { return best }
  var tried = List<Int>()
  for at, carrier in need.carriers {
    invariant every plant in tried {
      starts_no_later(best, search(set_time, need.served_by(plant), diary))
    }

    invariant every k in 0..at { tried.has(need.carriers[k].plant) }

    if tried.has(carrier.plant) { continue }
    tried.push(carrier.plant)
    chain = search(set_time, need.served_by(carrier.plant), diary) else continue
    if is_before(chain, best else []) { best = chain }
  }

  best
}

fn Need.has_one_plant(self) -> Bool {
  @carriers.all(carrier => carrier.plant == @carriers[0].plant)
}

fn Need.served_by(self, plant: Int) -> Need {
  Need { ..self, carriers: @carriers.filter(carrier => carrier.plant == plant) }
}

// An empty chain never starts.
pub fn is_before(chain: [Trip], other: [Trip]) -> Bool {
  chain.first() is some(first) and (other.is_empty() or first.pour_at < other[0].pour_at)
}

fn search(set_time: Int?, need: Need, diary: Diary) -> List<Trip>? {
  if set_time is some(tick) {
    steady_chain_at(tick, need, diary)
  } else {
    steady_chain(need, diary)
  }
}

fn steady_chain(need: Need, diary: Diary) -> List<Trip>? {
  rhythm = try quickest_rhythm(need, steady_gap)

  // Only the trips from these trucks' plants can be in the way.
  taken =
    diary.trips.values().filter(trip => need.carriers.any(carrier => carrier.plant == trip.plant))
  for delay in 0..=look_ahead by start_step {
    chain = try add_loads([], need.now + delay, need, taken, rhythm)
    if overrun(chain, rhythm) > 0 { continue }
    if chain.first() is some(first) and first.load_at <= need.now + look_ahead { return chain }
  }

  none
}

fn steady_chain_at(set_time: Int, need: Need, diary: Diary) -> List<Trip>? {
  if quickest_rhythm(need, steady_gap) is none { return none }
  var taken = diary.trips.values(), start = set_time
  all_free_at = taken.map(trip => trip.free_at).filter(at => at < indefinitely).max() else need.now
  loop {
    taken.retain(trip => trip.free_at > start - working_life)
    first = try first_trip(start, start == set_time, need, taken)
    var least_overrun = indefinitely
    for pause in pauses_up_to(steady_gap) {
      rhythm = Rhythm { pause, limit: steady_gap }
      chain = try add_loads([first], first.last_unit_at() + pause, need, taken, rhythm)
      if overrun(chain, rhythm) == 0 { return chain }
      least_overrun = min(least_overrun, overrun(chain, rhythm))
    }

    if start > all_free_at + working_life { return none }

    // The load that was too late can't come any sooner, so the start has to move toward it.
    start = first.pour_at + max(least_overrun, minute)
  }
}

// The trip that can pour soonest from `start` on. It's only at the set time that one `may_wait`,
// since nothing else would keep its driver from pouring.
fn first_trip(start: Int, may_wait: Bool, need: Need, taken: [Trip]) -> Trip? {
  units = min(need.units, drum_units)
  var offers = need.carriers.map(carrier => earliest_trip(carrier, units, start, need, taken))
  if may_wait {
    offers += offers.filter_map(offer => loaded_early(offer, start, need.now, taken))
  }

  offers.min_by(offer => (offer.pour_at, offer.free_at - offer.load_at))
}

// A trip that would be late for `start`, with its truck loaded before the bay is taken.
fn loaded_early(late: Trip, start: Int, now: Int, taken: [Trip]) -> Trip? {
  by = late.pour_at - start
  var trip = Trip { ..late, load_at: late.load_at - by, pour_at: start, free_at: late.free_at - by }
  while trip.load_at > now and trip.is_workable() {
    other = taken.first_where(booked => booked.clashes_with(trip)) else return trip
    if other.truck == trip.truck { return none }
    load_at = other.load_at - bay_time
    trip = Trip { ..trip, load_at, wait: trip.wait + trip.load_at - load_at }
  }

  none
}

// The rest of a pour that's in trouble, whose last concrete runs out at `dry_at`. It slows down if
// that saves a seam. If the trucks are too busy even so, one long wait and one seam may be better
// than a seam at every load.
pub fn plan_rest(need: Need, diary: Diary, dry_at: Int) -> List<Trip>? {
  soonest = try chains_after(dry_at, need, diary).min_by(chain => seams_in(chain, dry_at))
  if seams_in(soonest, dry_at) <= 1 { return soonest }

  rhythm = quickest_rhythm(need, allowed_gap) else return soonest
  due = max(dry_at + changeover, need.now)
  for delay in start_step..=2 * look_ahead by start_step {
    if chain_from(due + delay, need, diary, rhythm) is some(chain) { return chain }
  }

  soonest
}

// A chain for each rhythm that's allowed, from the quickest. Busy trucks may leave longer pauses.
pub fn chains_after(dry_at: Int, need: Need, diary: Diary) -> List<List<Trip>> {
  pauses_up_to(allowed_gap)
    .filter_map(pause => chain_from(max(dry_at + pause, need.now), need, diary, Rhythm {
      pause,
      limit: none,
    }))
}

// The quickest rhythm that the trucks could keep if they had nothing else to do.
fn quickest_rhythm(need: Need, limit: Int) -> Rhythm? {
  pauses_up_to(limit)
    .map(pause => Rhythm { pause, limit })
    .first_where(rhythm => chain_from(need.now, need, Diary.new(), rhythm) is not none)
}

fn pauses_up_to(limit: Int) -> List<Int> {
  List.filled_by((limit - changeover) / pause_step + 1, k => changeover + k * pause_step)
}

expect pauses_up_to(steady_gap).last() == steady_gap
expect pauses_up_to(allowed_gap).last() == allowed_gap

// The soonest that another truck can pour, once this one has left the pump and it has moved up.
pub fn next_turn_after(trip: Trip) -> Int { trip.last_unit_at() + ticks_per_unit + ticks_per_tile }

// The pause before each trip of a chain, where the concrete before them runs out at `dry_at`.
pub fn pauses_in(chain: [Trip], dry_at: Int) -> List<Int> {
  List.filled_by(
    chain.size,
    i => chain[i].pour_at - (if i == 0 { dry_at } else { chain[i - 1].last_unit_at() }),
  )
}

pub fn seams_in(chain: [Trip], dry_at: Int) -> Int {
  pauses_in(chain, dry_at).count(pause => pause > allowed_gap)
}

fn chain_from(start: Int, need: Need, diary: Diary, rhythm: Rhythm) -> List<Trip>? {
  chain = try add_loads([], start, need, diary.trips.values(), rhythm)
  if overrun(chain, rhythm) == 0 { chain } else { none }
}

// How far a chain's last pause is over the rhythm's limit.
fn overrun(chain: [Trip], rhythm: Rhythm) -> Int {
  [.., before, last] = chain else return 0
  max(last.pour_at - before.last_unit_at() - (rhythm.limit else return 0), 0)
}

// Gives each load in turn to the best truck, from `start` on. It stops at one that overruns.
fn add_loads(begun: [Trip], start: Int, need: Need, booked: [Trip], rhythm: Rhythm) -> List<Trip>? {
  // A short drive is worth a slightly longer pause, but never one that's too long.
  leeway = min(2 * minute, (rhythm.limit else allowed_gap) - rhythm.pause)
  var chain: List<Trip> = copy begun, taken = booked + begun, due = start
  var left = need.units - begun.sum(trip => Int(trip.units))
  while left > 0 and overrun(chain, rhythm) == 0 {
    units = min(left, drum_units)
    offers = need.carriers.map(carrier => earliest_trip(carrier, units, due, need, taken))
    trip = try offers.min_by(
      offer => (max(offer.pour_at, due + leeway), offer.free_at - offer.load_at, offer.pour_at)
    )
    chain.push(trip)
    taken.push(trip)
    left -= units
    due = trip.last_unit_at() + rhythm.pause
  }

  chain
}

// Concrete that comes early only sets in the queue, so a trip never arrives before it's `due`.
pub fn earliest_trip(
  carrier: Carrier,
  units: diary.Units,
  due: Int,
  need: Need,
  taken: [Trip],
) -> Trip {
  var load_at = max(due - carrier.drive - loading_time, need.now + 1)
  nearby = taken.filter(
    booked => (booked.truck == carrier.truck and booked.free_at > load_at)
      or (booked.plant == carrier.plant and booked.load_at + bay_time > load_at)
  )
  loop {
    pour_at = load_at + loading_time + carrier.drive
    free_at = pour_at + units * ticks_per_unit + carrier.drive + washing_time
    trip = Trip {
      slab: need.slab,
      plant: carrier.plant,
      truck: carrier.truck,
      units,
      load_at,
      pour_at,
      free_at,
    }

    other = nearby.first_where(booked => booked.clashes_with(trip)) else return trip
    load_at = if other.truck == trip.truck {
      max(other.free_at, other.load_at + bay_time)
    } else {
      other.load_at + bay_time
    }
  }
}
