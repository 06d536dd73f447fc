// Plans the rest of a pour that has begun, and finds spare trucks to bridge a pause that would
// leave a seam. A plan is a chain of all the loads still to be poured, whether they're out or to be
// booked.
import ../rules/diary { Diary, Trip, Units }
import ../rules/timing {
  allowed_gap, drum_units, indefinitely, ticks_per_tile, ticks_per_unit, working_life,
}
import ./planner { Carrier, Order, seams_in }

// A slab that has `room` for more, and had its last unit at `dry_at`. Its `loads` are out, and the
// `diary` has no other trips for it. The `spares` include trucks that are too far off for a full
// load.
pub data Pour {
  order: Order,
  spares: List<Carrier>,
  diary: Diary,
  loads: List<Trip>,
  room: Int,
  dry_at: Int,
}

// Loads in the order that they'll pour, the diary with them in it, and the room that they leave.
data Line { chain: List<Trip>, diary: Diary, room: Int }

pub fn bookings_in(chain: [Trip]) -> List<Trip> { chain.filter(trip => not trip.is_under_way) }

fn units_in(trips: [Trip]) -> Int { trips.sum(trip => Int(trip.units)) }

// Books the rest after the loads that are out, unless keeping what was `booked` saves a seam.
pub fn plan_again(booked: [Trip], pour: Pour) -> List<Trip>? {
  afresh = plan_with([], pour)
  if afresh is some(chain) and seams_in(chain, pour.dry_at) == 0 { return chain }

  ahead = booked.count(trip => pour.loads.any(load => trip.pour_at < load.pour_at))
  counts = List.filled_by(ahead, k => k + 1) + [booked.size]
  kept = counts.map(count => plan_with(booked[..count], pour))
  ([afresh] + kept)
    .filter_map(plan => plan)
    .min_by(chain => (seams_in(chain, pour.dry_at), units_in(bookings_in(chain))))
}

// A plan that has fewer seams than `chain`, if spare trucks can bridge one of its pauses.
pub fn bridge(chain: [Trip], pour: Pour) -> List<Trip>? {
  for k, pause in planner.pauses_in(chain, pour.dry_at) {
    if pause <= allowed_gap { continue }
    later = bookings_in(chain[k..])
    for before in lead_ups(chain[..k], chain[k], pour) {
      for booked in ways_to_bridge(before, chain[k], pour) {
        // The later bookings are planned afresh if a spare has taken a truck that they need.
        for trips in [booked + copy later, booked] {
          plan = plan_with(trips, pour) else continue
          if seams_in(plan, pour.dry_at) < seams_in(chain, pour.dry_at) { return plan }
        }
      }
    }
  }

  none
}

// The loads `before` a pause, and then the same with one or more full loads that shorten it. If the
// `late` load is only a booking, the planner has already tried those.
fn lead_ups(before: [Trip], late: Trip, pour: Pour) -> List<List<Trip>> {
  var found: List<List<Trip>> = [before]
  if not late.is_under_way { return found }
  diary = line_up(bookings_in(before), pour)?.diary else return found
  dry_at = before.last()?.last_unit_at() else pour.dry_at

  // No more than this could be poured before the late load expires.
  units = min(pour.room - units_in(before), working_life / ticks_per_unit)
  for chain in planner.chains_after(dry_at, Order { ..pour.order, units }, diary) {
    for k, pause in planner.pauses_in(chain, dry_at) {
      if pause > allowed_gap or late.pour_at - chain[k].last_unit_at() <= allowed_gap { break }
      found.push(before + chain[..=k])
    }
  }

  found.sorted_by(loads => loads.size)
}

// The bookings among the loads `before` a pause, with each trip that could keep the pour going
// until the `late` load. Those that waste least come first, and then the fullest and the nearest.
fn ways_to_bridge(before: [Trip], late: Trip, pour: Pour) -> List<List<Trip>> {
  booked = bookings_in(before)
  taken = line_up(booked, pour)?.diary.trips.values() else return []
  ranked = spare_trips(before, late, taken, pour).filter_map(trip => {
    line = try line_up(copy booked + [trip], pour)
    if not line.chain.has(trip) { return none }
    (units_in(bookings_in(line.chain)) + line.room, -Int(trip.units), trip.drive(), trip)
  })

  ranked.sorted_by(way => (way.0, way.1, way.2)).map(way => booked + [way.3])
}

// For each truck and size of load, the earliest trip that ends near enough to the `late` load, or
// fills the slab. A truck that's needed elsewhere by then may go in sooner, and make others queue.
fn spare_trips(before: [Trip], late: Trip, taken: [Trip], pour: Pour) -> List<Trip> {
  var trips = List<Trip>(), ends_by = late.pour_at - allowed_gap, next_at = late.pour_at
  room = pour.room - units_in(before)
  for k in reverse 0..=before.size {
    dry_at = if k == 0 { pour.dry_at } else { before[k - 1].last_unit_at() }
    turn_at = dry_at + ticks_per_unit + ticks_per_tile
    for size in 1..=min(room, drum_units) {
      needed_from = if size == room { 0 } else { ends_by - (size - 1) * ticks_per_unit }
      due = max(needed_from, turn_at)
      latest = min(dry_at + allowed_gap, next_at - 1)
      if due > latest { continue }
      for carrier in pour.spares {
        trip = planner.earliest_trip(carrier, size, due, pour.order, taken)
        if trip.pour_at <= latest and trip.is_workable() {
          trips.push(trip)
        } else if k > 0 and due == turn_at {
          // Its bay may be free sooner, and then it can queue behind the load before.
          early = planner.earliest_trip(carrier, size, before[k - 1].pour_at + 1, pour.order, taken)
          wait = Size.of(turn_at - early.pour_at) else continue
          trips.push(Trip { ..early, wait, pour_at: turn_at, free_at: early.free_at + wait })
        }
      }
    }

    if k == 0 or not before[k - 1].is_under_way { break }
    next_at = before[k - 1].pour_at
    ends_by -= planner.next_turn_after(before[k - 1]) - next_at
  }

  trips
}

// The loads that are out and those of `booked` that fit among them, followed by whatever is
// lacking.
fn plan_with(booked: [Trip], pour: Pour) -> List<Trip>? {
  line = try line_up(booked, pour)
  dry_at = line.chain.last()?.last_unit_at() else pour.dry_at
  line.chain + try planner.plan_rest(Order { ..pour.order, units: line.room }, line.diary, dry_at)
}

// Gives each load its turn at the pump. A load that's out waits for it, and a booking that
// wouldn't pour when it says is left out. It's none if a wait would cost another slab its booking.
fn line_up(booked: [Trip], pour: Pour) -> Line? {
  var line = Line { chain: [], diary: pour.diary, room: pour.room }, turn_at = 0
  for trip in (pour.loads + booked).sorted_by(each_trip => each_trip.pour_at) {
    wait = max(turn_at - trip.pour_at, 0)
    if trip.is_under_way {
      if wait > 0 and not hold_up(trip.truck, wait, edit line.diary) { return none }
      time_left = trip.load_at + working_life - (trip.pour_at + wait)
      units = Units.of(min(time_left.floor_div(ticks_per_unit) + 1, trip.units)) else continue
      load = Trip { ..trip, units, pour_at: trip.pour_at + wait }
      turn_at = planner.next_turn_after(load)
      if line.room > 0 { line.push(Trip { ..load, units: min(units, line.room) }) }
    } else if line.room > 0 and wait == 0 and (trip.wait == 0 or trip.pour_at == turn_at) {
      units = min(Int(trip.units), line.room)
      shrunk = Trip { ..trip, units, free_at: trip.free_at - (trip.units - units) * ticks_per_unit }
      if not line.diary.add(shrunk) { continue }
      turn_at = planner.next_turn_after(shrunk)
      line.push(shrunk)
    }
  }

  line
}

fn Line.push(edit self, trip: Trip) {
  @chain.push(trip)
  @room -= trip.units
}

// Keeps a truck that's out for longer, and says whether it can still keep its other bookings.
fn hold_up(truck: Int, wait: Int, edit diary: Diary) -> Bool {
  size = diary.trips.size
  for id, trip in diary.trips.filter((_, trip) => trip.truck == truck and trip.is_under_way) {
    diary.retime(id, trip.pour_at + wait, min(trip.free_at + wait, indefinitely))
  }

  diary.trips.size == size
}
