// Plans the rest of a pour that has begun, and finds spare trucks to bridge a pause that would
// leave a seam. A plan is a chain of all the loads still to be poured, whether they're out or to be
// booked.
import ../rules/diary { Diary, Trip, Units }
import ../rules/timing { allowed_gap, drum_units, indefinitely, ticks_per_unit, working_life }
import ./planner { Carrier, Need, seams_in }

// What's left of a begun pour, and what there is to plan it with. The slab has `room` for more, and
// had its last unit at `dry_at`. Its `loads` are out, and the `diary` has no other trips for it.
// The `spares` include trucks that are too far off for a full load.
pub data Remainder {
  need: Need,
  spares: List<Carrier>,
  diary: Diary,
  loads: List<Trip>,
  room: Int,
  dry_at: Int,
}

// Loads in the order that they'll pour, the diary with them in it, and the room that they leave.
data Line { chain: List<Trip>, diary: Diary, room: Int }

// A pause that would leave a seam, between the loads `before` it and the `late` one. A spare truck
// `may_start_late` if it takes the place of a booking that did.
data Gap { before: List<Trip>, late: Trip, may_start_late: Bool = false }

pub fn bookings_in(chain: [Trip]) -> List<Trip> { chain.filter(trip => not trip.is_under_way) }

fn units_in(trips: [Trip]) -> Int { trips.sum(trip => Int(trip.units)) }

// Books the rest after the loads that are out, unless keeping what was `booked` saves a seam.
pub fn plan_again(booked: [Trip], rest: Remainder) -> List<Trip>? {
  afresh = plan_with([], rest)
  if afresh is some(chain) and seams_in(chain, rest.dry_at) == 0 { return chain }

  ahead = booked.count(trip => rest.loads.any(load => trip.arrives_at() < load.arrives_at()))
  counts = List.filled_by(ahead, k => k + 1) + [booked.size]
  kept = counts.map(count => plan_with(booked[..count], rest))
  ([afresh] + kept)
    .filter_map(plan => plan)
    .min_by(chain => (seams_in(chain, rest.dry_at), units_in(bookings_in(chain))))
}

// A plan that has fewer seams than `chain`, if spare trucks can bridge one of its pauses.
pub fn bridge(chain: [Trip], rest: Remainder) -> List<Trip>? {
  for k, pause in planner.pauses_in(chain, rest.dry_at) {
    if pause <= allowed_gap { continue }
    gap = Gap { before: copy chain[..k], late: chain[k] }
    later = bookings_in(chain[k..])
    for tried in widened(gap, rest) + [gap] + narrowed(gap, rest) {
      for booked in ways_to_bridge(tried, rest) {
        // The planner can miss a chain as good as the later bookings.
        for trips in [booked, booked + copy later] {
          plan = plan_with(trips, rest) else continue
          if seams_in(plan, rest.dry_at) < seams_in(chain, rest.dry_at) { return plan }
        }
      }
    }
  }

  none
}

// The gap with one booking taken out, so that it can be moved. Only one that's next to a seam can
// go without making another.
fn widened(gap: Gap, rest: Remainder) -> List<Gap> {
  var gaps = List<Gap>()
  for k, pause in planner.pauses_in(gap.before, rest.dry_at) {
    (is_last, follows_seam) = (k == gap.before.size - 1, pause > allowed_gap)
    if gap.before[k].is_under_way or not (is_last or follows_seam) { continue }
    before = gap.before[..k] + gap.before[k + 1..]
    gaps.push(Gap { ..gap, before, may_start_late: is_last and follows_seam })
  }

  gaps
}

// The gap with one or more full loads put in, the fewest first. The planner has already tried that
// if the late load is only booked.
fn narrowed(gap: Gap, rest: Remainder) -> List<Gap> {
  if not gap.late.is_under_way { return [] }
  diary = line_up(bookings_in(gap.before), rest)?.diary else return []
  dry_at = gap.before.last()?.last_unit_at() else rest.dry_at

  // No more than this could be poured before the late load expires.
  units = min(rest.room - units_in(gap.before), working_life / ticks_per_unit)
  var gaps = List<Gap>()
  for chain in planner.chains_after(dry_at, Need { ..rest.need, units }, diary) {
    for k, pause in planner.pauses_in(chain, dry_at) {
      if pause > allowed_gap or gap.late.pour_at - chain[k].last_unit_at() <= allowed_gap { break }
      gaps.push(Gap { ..gap, before: gap.before + chain[..=k] })
    }
  }

  gaps.sorted_by(each_gap => each_gap.before.size)
}

// The bookings before a gap, with each spare trip that fits among them. Those that waste least come
// first, and then those that queue least, the fullest and the nearest.
fn ways_to_bridge(gap: Gap, rest: Remainder) -> List<List<Trip>> {
  booked = bookings_in(gap.before)
  taken = line_up(booked, rest)?.diary.trips.values() else return []
  ranked = spare_trips(gap, taken, rest).filter_map(trip => {
    line = try line_up(copy booked + [trip], rest)
    fitted = bookings_in(line.chain)
    if not fitted.any(other => (other.truck, other.load_at) == (trip.truck, trip.load_at)) {
      return none
    }

    queuing = fitted.sum(other => Int(other.wait))
    ((units_in(fitted) + line.room, queuing, -Int(trip.units), trip.drive()), trip)
  })

  ranked.sorted_by(((rank, _)) => rank).map(((_, trip)) => booked + [trip])
}

// For each truck and size of load, the earliest trip that ends near enough to the late load, or
// that fills the slab before it. A truck that's busy by then may go in at an earlier place instead,
// and make the loads behind it queue.
fn spare_trips(gap: Gap, taken: [Trip], rest: Remainder) -> List<Trip> {
  var trips = List<Trip>(), ends_by = gap.late.pour_at - allowed_gap, next = gap.late
  room = rest.room - units_in(gap.before)
  for place in reverse 0..=gap.before.size {
    previous = gap.before[..place].last()
    dry_at = previous?.last_unit_at() else rest.dry_at
    turn_at = previous.map(planner.next_turn_after) else dry_at
    latest = min(
      next.arrives_at() - 1,
      if gap.may_start_late { indefinitely } else { dry_at + allowed_gap },
    )
    for size in 1..=min(room, drum_units) {
      needed_from = if size == room { turn_at } else { ends_by - (size - 1) * ticks_per_unit }
      var dues: List<Int> = [max(needed_from, turn_at)]

      // If its bay is taken, it may be loaded sooner and queue.
      if needed_from <= turn_at and previous is some(load) { dues.push(load.arrives_at() + 1) }
      for due in dues.filter(each_due => each_due <= latest) {
        offers =
          rest.spares.map(carrier => planner.earliest_trip(carrier, size, due, rest.need, taken))
        trips.append(offers.filter(trip => trip.pour_at <= latest and trip.is_workable()))
      }
    }

    next = previous else break
    ends_by -= turn_at - next.pour_at
  }

  trips
}

// The loads that are out and those of `booked` that fit among them, followed by whatever is
// lacking.
fn plan_with(booked: [Trip], rest: Remainder) -> List<Trip>? {
  line = try line_up(booked, rest)
  dry_at = line.chain.last()?.last_unit_at() else rest.dry_at
  line.chain + try planner.plan_rest(Need { ..rest.need, units: line.room }, line.diary, dry_at)
}

// Gives each load its turn at the pump, and leaves out the bookings that can't then be kept. It's
// none if a truck that's out would queue for so long that another slab lost its booking.
fn line_up(booked: [Trip], rest: Remainder) -> Line? {
  var line = Line { chain: [], diary: rest.diary, room: rest.room }, turn_at = 0
  for trip in (rest.loads + booked).sorted_by(each_trip => each_trip.arrives_at()) {
    pour_at = max(turn_at, if trip.is_under_way { trip.pour_at } else { trip.arrives_at() })
    delay = pour_at - trip.pour_at
    if trip.is_under_way and delay > 0 and not hold_up(trip.truck, delay, edit line.diary) {
      return none
    }

    in_time = (trip.load_at + working_life - pour_at).floor_div(ticks_per_unit) + 1
    good = Units.of(min(in_time, trip.units)) else continue

    // As in the forecast, a load that's out keeps its whole turn, even if there's no room for it.
    if trip.is_under_way {
      turn_at = planner.next_turn_after(Trip { ..trip, units: good, pour_at })
    }

    units = Units.of(min(line.room, good)) else continue
    free_at = trip.free_at + delay - (trip.units - units) * ticks_per_unit
    load = Trip { ..trip, units, pour_at, free_at, wait: trip.wait + delay }
    if not trip.is_under_way and not line.diary.add(load) { continue }
    line.chain.push(load)
    line.room -= units
    turn_at = max(turn_at, planner.next_turn_after(load))
  }

  line
}

// Keeps a truck that's out for longer, and says whether it can still keep its other bookings.
fn hold_up(truck: Int, delay: Int, edit diary: Diary) -> Bool {
  size = diary.trips.size
  for id, trip in diary.trips.filter((_, trip) => trip.truck == truck and trip.is_under_way) {
    diary.retime(id, trip.pour_at + delay, min(trip.free_at + delay, indefinitely))
  }

  diary.trips.size == size
}
