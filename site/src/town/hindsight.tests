// Finds what one more truck could do for a pour, by trying every trip that there is. It shares none
// of the dispatcher's planning, and only takes the diary's word for when the other loads will come.
import ../rules/diary { Trip }
import ../rules/timing { minute }
import ./town { Town }

// The `units` that a trip has left, and when it could place the first if the pump were free.
data Arrival { trip: Trip, units: Int, at: Int }

// A spare truck's trip that would finish a begun slab with fewer than `seams` in all.
pub fn better_trip(slab: Int, seams: Int, town: Town) -> Trip? {
  gate = try town.sites[slab].gate()
  trips = town.works.diary.trips.values()
  own = trips.filter_map(trip => if trip.slab == slab { arrival_of(trip, town) } else { none })
  taken =
    trips.filter(trip => trip.is_under_way or (trip.slab != slab and town.is_running(trip.slab)))
  last_at = try own.map(arrival => arrival.at).max()
  for truck in town.trucks {
    if town.order_of(slab).plant is some(only) and truck.plant != only { continue }
    tiles = town.plants[truck.plant].steps_to(gate, town.land) else continue
    in_the_way = taken.filter(trip => trip.plant == truck.plant)
    for load_at in town.now() + 1..last_at - (9 + tiles) * minute {
      for units in 1..=8 {
        pour_at = load_at + (9 + tiles) * minute
        free_at = pour_at + units * 6 + (tiles + 9) * minute
        trip = Trip {
          slab,
          plant: truck.plant,
          truck: truck.number,
          units,
          load_at,
          pour_at,
          free_at,
        }

        if in_the_way.any(other => other.clashes_with(trip)) { break }

        // It may take the place of the slab's own bookings.
        arrivals = own.filter(other => not other.trip.clashes_with(trip))
          + [Arrival { trip, units, at: pour_at }]
        if seams_with(arrivals, taken, slab, town) is some(left) and left < seams { return trip }
      }
    }
  }

  none
}

fn arrival_of(trip: Trip, town: Town) -> Arrival? {
  if not trip.is_under_way { return Arrival { trip, units: trip.units, at: trip.pour_at } }
  load = town.works.loads[trip.truck]
  at = max(trip.pour_at + (trip.units - load.units) * 6, town.now())
  if load.is_written_off or at > trip.load_at + 60 * minute { return none }
  Arrival { trip, units: load.units, at }
}

// Pours the loads a unit at a time, in the order that they come. It's none if they don't finish the
// slab, or if a truck queues into a time that it's booked for.
fn seams_with(arrivals: [Arrival], taken: [Trip], id: Int, town: Town) -> Int? {
  slab = town.slab(id)
  var seams = slab.seams(), placed: Int = slab.units.size, last = try slab.last_placed_at()
  var pump_free_at = 0
  for arrival in arrivals.sorted_by(each_arrival => each_arrival.at) {
    trip = arrival.trip
    var at = max(arrival.at, pump_free_at)
    if at > arrival.at {
      is_double_booked = (taken + arrivals.map(other => other.trip)).any(
        other => other.truck == trip.truck
          and trip.load_at < other.load_at < trip.free_at + at - arrival.at
      )
      if is_double_booked { return none }
    }

    for _ in 0..arrival.units {
      if placed == slab.volume or at > trip.load_at + 60 * minute { break }
      if at - last > 20 * minute { seams += 1 }
      (placed, last, at) = (placed + 1, at, at + 6)
    }

    pump_free_at = at + minute
  }

  if placed == slab.volume { seams } else { none }
}
