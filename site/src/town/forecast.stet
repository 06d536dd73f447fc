// When the trucks that are out will really pour and get back, given the roads as they are now.
import ../rules/diary { Trip }
import ../rules/timing {
  allowed_gap, indefinitely, loading_time, ticks_per_tile, ticks_per_unit, washing_time,
  working_life,
}
import ./drivers
import ./planner
import ./town { Town }
import ./truck { Truck }

// Brings the diary up to date, and returns the slabs that have a trip whose times changed.
pub fn update(edit town: Town) -> Set<Int> {
  var changed = Set<Int>(), pump_free_at = Map<Int, Int>()
  out = town.trucks.filter(truck => truck.job != :parked)
  for truck in out.sorted_by(each_truck => arrival(each_truck, town)) {
    load = town.works.loads[truck.number]
    trip = town.works.diary.trips[load.trip]
    var pour_at = trip.pour_at
    if not load.is_written_off {
      pour_at = max(arrival(truck, town), pump_free_at.get(load.slab) else 0)
      if town.site_of(truck) is none or load.mixed_at + working_life < pour_at < indefinitely {
        town.works.write_off(truck.number)
      } else if pour_at < indefinitely {
        pump_free_at[load.slab] = pour_at + trip.units * ticks_per_unit + ticks_per_tile
      }
    }

    leaves_at = pour_at + trip.units * ticks_per_unit
    free_at = min(back_at(truck, leaves_at, town) + washing_time, indefinitely)
    if (pour_at, free_at) != (trip.pour_at, trip.free_at) {
      if not town.works.retime(truck.number, pour_at, free_at) {
        panic("the forecast frees a truck before it can be done")
      }

      changed.add(load.slab)
    }
  }

  changed
}

// When a truck reaches its site, if there's no queue.
fn arrival(truck: Truck, town: Town) -> Int {
  if truck.job == :pouring { return truck.since }
  route = drivers.route_of(truck, town) else return indefinitely
  drive = truck.ticks_along(route) else return indefinitely
  drive + (if truck.job == :loading { truck.since + loading_time } else { town.now() })
}

// When a truck reaches its plant again, where it `leaves_at` its site if it's still to go there.
fn back_at(truck: Truck, leaves_at: Int, town: Town) -> Int {
  home = town.plants[truck.plant].route
  if truck.job == :washing { return truck.since }
  if town.works.loads[truck.number].is_written_off {
    drive = truck.ticks_along(home) else return indefinitely

    // One that's at its plant's gate turns in at the next tick.
    return turns_back_at(truck, town.now()) + max(drive, 1)
  }

  gate = town.site_of(truck)?.gate() else return indefinitely
  leaves_at + (home.steps_from(gate) else return indefinitely) * ticks_per_tile
}

// When a truck whose load is written off is free to head for home.
fn turns_back_at(truck: Truck, now: Int) -> Int {
  match truck.job {
    :loading => truck.since + loading_time
    :pouring => now + ticks_per_unit - (now - truck.since) % ticks_per_unit
    else => now
  }
}

// The trips that are expected to add to a slab, in the order that they'll pour.
pub fn chain_for(slab: Int, town: Town) -> List<Trip> {
  town.works.diary.trips.values()
    .filter(trip => trip.slab == slab and is_expected(trip, town))
    .sorted_by(trip => trip.pour_at)
}

pub fn is_expected(trip: Trip, town: Town) -> Bool {
  if not trip.is_under_way { return true }
  trip.pour_at < indefinitely and town.works.loads[trip.truck].is_usable(town.now())
}

// The longest pause that's still to come in a slab's pour.
pub fn worst_pause(slab: Int, town: Town) -> Int {
  chain = chain_for(slab, town)
  first = chain.first() else return 0
  planner.pauses_in(chain, town.slab(slab).last_placed_at() else first.pour_at).max() else 0
}

pub fn is_seam_ahead(slab: Int, town: Town) -> Bool { worst_pause(slab, town) > allowed_gap }
