// When the trucks that are out will really pour and get back, given the roads as they are now, and
// so how each pour will turn out.
import ../rules/diary { Trip, Units }
import ../rules/timing {
  allowed_gap, indefinitely, loading_time, ticks_per_tile, ticks_per_unit, washing_time,
  working_life,
}
import ./journey { arrival, direct_arrival }
import ./planner
import ./town { Town }
import ./truck { Truck }

// ## The trucks

// Brings the diary up to date, and returns the slabs that have a trip whose times changed.
pub fn update(edit town: Town) -> Set<Int> {
  retime(town.trucks.filter(truck => truck.job != :parked), edit town)
}

// The same for one slab, whose loads may have to queue for longer or less now that it's rebooked.
pub fn update_slab(slab: Int, edit town: Town) {
  _ = retime(town.trucks.filter(truck => town.site_of(truck)?.id == slab), edit town)
}

fn retime(out: [Truck], edit town: Town) -> Set<Int> {
  var changed = Set<Int>(), pump_free_at = Map<Int, Int>()
  stalled = town.sites.keys().filter(id => is_start_in_doubt(id, town))
  for truck in out.sorted_by(
    each_truck => (arrival(each_truck, town), direct_arrival(each_truck, town))
  ) {
    load = town.works.loads[truck.number]
    trip = town.works.diary.trips[load.trip]
    var pour_at = trip.pour_at
    if not load.is_written_off {
      ready_at = max(arrival(truck, town), town.order_of(load.slab).set_time() else 0)
      pour_at = max(ready_at, pump_free_at.get(load.slab) else 0)
      is_wanted = town.works.slabs.get(load.slab)?.is_finished() == false
      if not is_wanted or load.mixed_at + working_life < pour_at < indefinitely {
        town.works.write_off(truck.number)
      } else if pour_at < indefinitely {
        pour_at = max(pour_at, turn_after_bookings(truck, trip, town)) - head_start(truck, town)
        (timed, now) = (Trip { ..trip, pour_at }, town.now())
        done_at = load.next_unit_at(timed, now) + load.units_in_time(timed, now) * ticks_per_unit
        pump_free_at[load.slab] = done_at + ticks_per_tile
      }
    }

    // Until its pour can start, a truck may be kept waiting for as long as its load is good.
    waits_until = if stalled.has(load.slab) { load.mixed_at + working_life } else { 0 }
    leaves_at = max(pour_at, waits_until) + trip.units * ticks_per_unit
    free_at = min(back_at(truck, leaves_at, town) + washing_time, indefinitely)
    if (pour_at, free_at) != (trip.pour_at, trip.free_at) {
      if not town.works.retime(truck.number, pour_at, free_at) {
        panic("the forecast frees a truck before it can be done")
      }

      changed.add(load.slab)
    }
  }

  changed
}

// How long a truck had poured for, if it left the pump when its slab was cleared. Its pour counts
// as starting that much before it's back, so that each unit that's left is due at the right tick.
pub fn head_start(truck: Truck, town: Town) -> Int {
  if truck.job != :delivering { return 0 }
  load = town.works.loads[truck.number]
  (town.works.diary.trips[load.trip].units - load.units) * ticks_per_unit
}

// A load may have to wait for a spare truck that's still to be loaded. Bookings that were behind it
// don't count, since they're put back when it's late.
fn turn_after_bookings(truck: Truck, trip: Trip, town: Town) -> Int {
  if not town.slab(trip.slab).is_begun() { return 0 }
  due_at = min(arrival(truck, town), trip.pour_at + head_start(truck, town))
  ahead = town.works.diary.trips.values().filter(
    other => other.slab == trip.slab and not other.is_under_way and other.arrives_at() < due_at
  )
  ahead.map(planner.next_turn_after).max() else 0
}

fn is_start_in_doubt(slab: Int, town: Town) -> Bool {
  must_wait_to_begin(slab, town)
    or (not town.slab(slab).is_begun() and town.sites[slab].holdup is not none)
}

// When a truck reaches its plant again, where it `leaves_at` its site if it's still to go there.
fn back_at(truck: Truck, leaves_at: Int, town: Town) -> Int {
  home = town.plants[truck.plant].route
  if truck.job == :washing { return truck.since }
  if town.works.loads[truck.number].is_written_off {
    drive = truck.ticks_along(home) else return indefinitely

    // One that's waiting at its plant's gate turns in at the next tick.
    return max(turns_back_at(truck, town.now()) + drive, town.now() + 1)
  }

  gate = town.site_of(truck)?.gate() else return indefinitely
  leaves_at + (home.steps_from(gate) else return indefinitely) * ticks_per_tile
}

// When a truck whose load is written off is free to head for home.
fn turns_back_at(truck: Truck, now: Int) -> Int {
  match truck.job {
    :loading => truck.since + loading_time + 1
    :pouring => now + ticks_per_unit - (now - truck.since) % ticks_per_unit
    else => now
  }
}

// ## The pours

// The trips that are expected to add to a slab, in the order that they'll pour. Each is cut down to
// the units that it has still to place, and that the slab will have room for.
pub fn chain_for(slab: Int, town: Town) -> List<Trip> {
  var chain = List<Trip>(), room: Int = town.slab(slab).volume - town.slab(slab).units.size
  for trip in trips_to_come(slab, town) {
    if room <= 0 { break }
    chain.push(Trip { ..trip, units: min(trip.units, room) })
    room -= trip.units
  }

  chain
}

// The same, whether or not the slab will have room for them.
pub fn trips_to_come(slab: Int, town: Town) -> List<Trip> {
  town.works.diary.trips.values()
    .filter_map(trip => if trip.slab == slab { rest_of(trip, town) } else { none })
    .sorted_by(trip => trip.pour_at)
}

fn rest_of(trip: Trip, town: Town) -> Trip? {
  if not trip.is_under_way { return trip }
  load = town.works.loads[trip.truck]
  units = try Units.of(load.units_in_time(trip, town.now()))
  pour_at = load.next_unit_at(trip, town.now())
  truck = try town.trucks.first_where(each_truck => each_truck.number == trip.truck)
  Trip { ..trip, units, pour_at, wait: max(pour_at - arrival(truck, town), 0) }
}

// The longest pause that's still to come in a slab's pour.
pub fn worst_pause(slab: Int, town: Town) -> Int {
  chain = chain_for(slab, town)
  first = chain.first() else return 0
  planner.pauses_in(chain, town.slab(slab).last_placed_at() else first.pour_at).max() else 0
}

pub fn is_seam_ahead(slab: Int, town: Town) -> Bool { worst_pause(slab, town) > allowed_gap }

// A slab isn't begun with a seam ahead. Each minute that its first truck waits brings the later
// loads a minute closer.
pub fn must_wait_to_begin(slab: Int, town: Town) -> Bool {
  not town.slab(slab).is_begun() and is_seam_ahead(slab, town)
}

// A bare slab has none, since it isn't begun until they've gone.
pub fn seams_ahead(slab: Int, town: Town) -> Int {
  planner.seams_in(chain_for(slab, town), town.slab(slab).last_placed_at() else return 0)
}

// A pour whose rest can't be booked will run dry, which makes one more.
pub fn seams_to_come(slab: Int, town: Town) -> Int {
  seams_ahead(slab, town) + (if town.works.shortfall(slab) > 0 { 1 } else { 0 })
}

pub fn ends_at(slab: Int, town: Town) -> Int {
  if town.works.shortfall(slab) > 0 { return indefinitely }
  chain_for(slab, town).last()?.last_unit_at() else indefinitely
}
