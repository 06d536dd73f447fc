// The dispatcher's diary, which has every trip that's booked or under way.
import ./timing { bay_time, drum_units, loading_time, ticks_per_unit, washing_time, working_life }

pub type Units = Int where 1 <= it <= drum_units

// A trip has its truck from `load_at` until `free_at`, when it's back in its stall and washed out.
// Where that saves a seam, it may be booked to `wait` in a queue before it pours.
pub data Trip {
  slab: Int,
  plant: Int,
  truck: Int,
  units: Units,
  load_at: Int,
  pour_at: Int,
  free_at: Int,
  wait: Size = 0,
  is_under_way: Bool = false,
}

// The first unit is placed at `pour_at`. The gap before the next load is counted from the last.
pub fn Trip.last_unit_at(self) -> Int { @pour_at + (@units - 1) * ticks_per_unit }

pub fn Trip.arrives_at(self) -> Int { @pour_at - @wait }

// How long the drive to the slab is booked to take. The drive back takes as long.
pub fn Trip.drive(self) -> Int { @arrives_at() - @load_at - loading_time }

// Whether a truck could keep to these times, and pour the whole load before it expires.
pub fn Trip.is_workable(self) -> Bool {
  claim result == has_time_for_each_leg(self)

  @drive() >= 0
    and @last_unit_at() - @load_at <= working_life
    and @free_at >= @pour_at + @units * ticks_per_unit + @drive() + washing_time
}

// This goes through a trip leg by leg, without the code's helpers, so that a slip in them is
// caught.
pub spec fn has_time_for_each_leg(trip: Trip) -> Bool {
  leaves_plant_at = trip.load_at + loading_time
  arrives_at = trip.pour_at - trip.wait
  leaves_slab_at = trip.pour_at + trip.units * ticks_per_unit
  back_at = leaves_slab_at + (arrives_at - leaves_plant_at)
  leaves_plant_at <= arrives_at
    and leaves_slab_at - ticks_per_unit <= trip.load_at + working_life
    and back_at + washing_time <= trip.free_at
}

pub fn Trip.clashes_with(self, other: Trip) -> Bool {
  // The diary's claims say that this finds every clash. Here it's claimed to find no others.
  spec is_truck_free =
    @truck != other.truck or @free_at <= other.load_at or other.free_at <= @load_at
  spec is_bay_free = @plant != other.plant or (@load_at - other.load_at).abs() >= bay_time
  claim if is_truck_free and is_bay_free { not result }

  (@truck == other.truck and @load_at < other.free_at and other.load_at < @free_at)
    or (@plant == other.plant and -bay_time < @load_at - other.load_at < bay_time)
}

pub type Diary { pub readonly trips: Map<Int, Trip> = Map(), next_id: Int = 0 }
  // A booking holds its truck for the loading, the drive, the pour, the drive back and the wash.
  claim every _, trip in @trips { trip.is_under_way or has_time_for_each_leg(trip) }
  // No truck is booked for two trips at once.
  claim every i, a in @trips {
    every j, b in @trips {
      i == j or a.truck != b.truck or a.free_at <= b.load_at or b.free_at <= a.load_at
    }
  }
  // No loading bay is booked for two trucks at once.
  claim every i, a in @trips {
    every j, b in @trips {
      i == j
        or a.plant != b.plant
        or a.load_at + bay_time <= b.load_at
        or b.load_at + bay_time <= a.load_at
    }
  }
  claim every id, _ in @trips { id < @next_id }
  // A trip keeps its slab, truck, load and loading time for as long as it's in the diary.
  claim every method {
    every id, trip in @trips {
      if (old @trips).get(id) is some(was) {
        trip == Trip {
          ..was,
          pour_at: trip.pour_at,
          free_at: trip.free_at,
          is_under_way: trip.is_under_way,
        }
      }
    }
  }

pub fn Diary.new() -> Diary { Diary {} }

// The units that have a truck and a loading time still to come.
pub fn Diary.units_booked(self, slab: Int, now: Int) -> Int {
  @trips.values()
    .sum(trip => if trip.slab == slab and not trip.is_under_way and trip.load_at >= now {
      Int(trip.units)
    } else {
      0
    })
}

// Books a trip that's still to set off, unless it isn't workable or its truck or bay is taken.
pub fn Diary.add(edit self, trip: Trip) -> Bool {
  spec is_free = every _, other in old @trips { not other.clashes_with(trip) }
  claim result == (is_free and has_time_for_each_leg(trip) and not trip.is_under_way)
  claim if result { @trips.get(old @next_id) == trip } else { identical(self, old self) }
  claim every id, other in old @trips { @trips.get(id) == other }

  if trip.is_under_way or not trip.is_workable() { return false }
  if @trips.any((_, other) => other.clashes_with(trip)) { return false }
  @trips[@next_id] = trip
  @next_id += 1
  true
}

pub fn Diary.set_off(edit self, id: Int) {
  if edit @trips.get(id) is some(trip) { trip.is_under_way = true }
}

pub fn Diary.remove(edit self, id: Int) { @trips.swap_remove(id) }

// Cancels the trips to a slab that haven't set off.
pub fn Diary.cancel(edit self, slab: Int) {
  claim every id, trip in old @trips { @trips.has(id) == (trip.slab != slab or trip.is_under_way) }

  @trips.retain((_, trip) => trip.slab != slab or trip.is_under_way)
}

pub fn Diary.cancel_at_plant(edit self, plant: Int) {
  @trips.retain((_, trip) => trip.plant != plant)
}

// Gives a trip that's under way new times. A truck that runs late loses the bookings that it can no
// longer keep.
pub fn Diary.retime(edit self, id: Int, pour_at: Int, free_at: Int) {
  require @trips.get(id)?.is_under_way == true
  spec late = (old @trips)[id]
  claim every other_id, other in old @trips {
    is_lost = other.truck == late.truck and other.load_at < free_at and late.load_at < other.free_at
    other_id == id or @trips.get(other_id) == (if is_lost { none } else { some(other) })
  }

  trip = Trip { ..@trips[id], pour_at, free_at }
  @trips.swap_remove(id)
  @trips.retain((_, other) => not other.clashes_with(trip))
  @trips[id] = trip
}
