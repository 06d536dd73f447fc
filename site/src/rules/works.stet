// All of the concrete in the world, and the bookings for more. Other modules decide where trucks
// drive and what to book, but can only mix, pour and return concrete through these methods. So the
// rules here hold whatever they do.
import ./diary { Diary, Trip }
import ./order { Order, keeps_to }
import ./slab { Slab }
import ./timing { indefinitely, loading_time, ticks_per_unit, washing_time, working_life }

// What's in one truck's drum. A load that's `written_off` is on its way back to the plant.
pub data Load { trip: Int, slab: Int, mixed_at: Int, units: Size, is_written_off: Bool = false }

pub fn Load.is_usable(self, now: Int) -> Bool {
  not @is_written_off and now - @mixed_at <= working_life
}

// When the next unit is due to be poured, where `trip` is the load's own.
pub fn Load.next_unit_at(self, trip: Trip, now: Int) -> Int {
  max(trip.pour_at + (trip.units - @units) * ticks_per_unit, now)
}

// How many of its units are due to be poured before they expire.
pub fn Load.units_in_time(self, trip: Trip, now: Int) -> Int {
  claim result == if @is_written_off { 0 } else { units_still_good(self, trip, now) }

  proof count_turns(@units, @next_unit_at(trip, now), @mixed_at + working_life)
  time_left = @mixed_at + working_life - @next_unit_at(trip, now)
  if @is_written_off or time_left < 0 { 0 } else { min(time_left / ticks_per_unit + 1, @units) }
}

// A slab and its order, as they were when it was broken up.
pub data Cleared { slab: Slab, order: Order }

// `fleet` has each truck's plant, and goes by the truck's number, as `loads` does. `broken_up` is
// what had been placed in slabs that are gone, and `cleared` has those that can be brought back.
// `interrupted` has the trips that those were counting on, and `orders` those that the player has
// given.
pub type Works {
  pub readonly now: Int,
  pub readonly diary: Diary,
  pub readonly fleet: Map<Int, Int> = Map(),
  pub readonly slabs: Map<Int, Slab> = Map(),
  pub readonly loads: Map<Int, Load> = Map(),
  pub readonly mixed: Int = 0,
  pub readonly returned: Int = 0,
  pub readonly cleared: Map<Int, Cleared> = Map(),
  pub readonly interrupted: Map<Int, Trip> = Map(),
  broken_up: Int = 0,
  orders: Map<Int, Order> = Map(),
}
  // Every unit that's been mixed is carried, placed or returned.
  claim @mixed == units_in_drums(@loads) + units_in_slabs(@slabs) + @broken_up + @returned
  // Every trip is for a truck that exists, and loads at that truck's own plant.
  claim every _, trip in @diary.trips { @fleet.get(trip.truck) == trip.plant }
  // A truck that's out is still in the diary, on the trip that its load was mixed for.
  claim every truck, load in @loads {
    @diary.trips.get(load.trip) is some(trip)
      and is_trip_of(truck, load, trip)
      and load.mixed_at <= @now
  }
  claim every id, trip in @diary.trips {
    not trip.is_under_way or @loads.get(trip.truck)?.trip == id
  }
  // However late a load runs, its truck stays booked through the pour and the wash.
  claim every _, load in @loads { load.is_written_off or holds_truck(@diary.trips[load.trip]) }
  // Every booking keeps to its slab's order, so a slab that's held has none.
  claim every _, trip in @diary.trips {
    trip.is_under_way or keeps_to(@order_of(trip.slab), trip.plant, trip.pour_at)
  }
  // A slab that's gone has no bookings, and nothing takes its number while it can be brought back.
  claim every _, trip in @diary.trips { trip.is_under_way or @slabs.has(trip.slab) }
  claim every id, _ in @cleared { not @slabs.has(id) }
  // Only `tick` moves the clock. This and the rest cover a method that's added later, and each
  // method that they leave out has claims of its own.
  claim every method except [tick] { @now == old @now }
  // A load's age counts from when it came into the drum, and nothing makes it any younger.
  claim every method {
    every truck, load in @loads {
      if (old @loads).get(truck) is some(was) {
        is_same_load(was, load)
      } else {
        load.mixed_at == @now
      }
    }
  }
  // A load that's written off stays so, unless that was only because its slab was cleared.
  claim every method except [recall] {
    every truck, load in @loads {
      load.is_written_off or (old @loads).get(truck)?.is_written_off != true
    }
  }
  claim every method except [break_up] {
    every id, trip in @interrupted { (old @interrupted).get(id) == trip }
  }
  // Concrete gets into a drum only by being mixed, and out only by being poured or washed out.
  claim every method except [mix, pour, write_off, recall, wash_out] { @loads == old @loads }
  claim every method except [mix] { @mixed == old @mixed }
  claim every method except [wash_out] { @returned == old @returned }
  // Only `pour` puts new concrete in a slab, so no pour can start without meeting its claims.
  claim every method except [add_slab, break_up, bring_back, pour] { @slabs == old @slabs }
  claim every method except [set_order, break_up, bring_back] { @orders == old @orders }
  // Nothing changes a slab while it's waiting to be brought back.
  claim every method except [break_up, bring_back, forget_cleared] { @cleared == old @cleared }

spec fn is_trip_of(truck: Int, load: Load, trip: Trip) -> Bool {
  trip.is_under_way
    and (trip.truck, trip.slab, trip.load_at) == (truck, load.slab, load.mixed_at)
    and load.units <= trip.units
}

// Once a truck is out, only the town knows how long its drives will take.
spec fn holds_truck(trip: Trip) -> Bool {
  trip.load_at + loading_time <= trip.pour_at
    and min(trip.pour_at + trip.units * ticks_per_unit + washing_time, indefinitely) <= trip.free_at
}

// A load can only shrink.
spec fn is_same_load(was: Load, load: Load) -> Bool {
  (load.trip, load.slab, load.mixed_at) == (was.trip, was.slab, was.mixed_at)
    and load.units <= was.units
}

// Whether two maps agree, apart from at one key.
spec fn is_same_apart_from<T: Equal + Copy>(
  changed: Int,
  was: Map<Int, T>,
  now: Map<Int, T>,
) -> Bool {
  every id: Int { id == changed or now.get(id) == was.get(id) }
}

spec fn units_in_drums(loads: Map<Int, Load>) -> Int { loads.values().sum(load => Int(load.units)) }

spec fn units_in_slabs(slabs: Map<Int, Slab>) -> Int {
  slabs.values().sum(slab => Int(slab.units.size))
}

pub fn Works.new(now: Int) -> Works { Works { now, diary: Diary.new() } }

pub fn Works.carried(self) -> Int {
  claim result == units_in_drums(@loads)

  @loads.values().sum(load => Int(load.units))
}

pub fn Works.placed(self) -> Int {
  claim result == units_in_slabs(@slabs) + @broken_up

  @slabs.values().sum(slab => Int(slab.units.size)) + @broken_up
}

pub fn Works.order_of(self, slab: Int) -> Order { @orders.get(slab) else Order {} }

// The units that will reach a slab before they expire, going by the diary.
pub fn Works.units_on_the_way(self, slab: Int) -> Int {
  @loads.values().sum(load => if load.slab == slab {
    load.units_in_time(@diary.trips[load.trip], @now)
  } else {
    0
  })
}

// The units that a slab still needs, and that are neither booked nor on their way. More than enough
// may be on the way, if a load that was held up gets through after another was sent in its place.
pub fn Works.shortfall(self, slab: Int) -> Int {
  claim result == max(@slabs[slab].volume - @slabs[slab].units.size - units_secured(self, slab), 0)

  lacking = @slabs[slab].volume - @slabs[slab].units.size
  max(lacking - @units_on_the_way(slab) - @diary.units_booked(slab, @now), 0)
}

pub fn Works.tick(edit self) {
  claim identical(self, Works { ..old self, now: @now }) and @now == old @now + 1

  @now += 1
}

// ## Trucks

pub fn Works.add_truck(edit self, truck: Int, plant: Int) {
  require not @fleet.has(truck)
  claim @fleet.get(truck) == plant and is_same_apart_from(truck, old @fleet, @fleet)

  @fleet[truck] = plant
}

// Takes away a plant's trucks and their bookings, unless any of them is out.
pub fn Works.remove_plant(edit self, plant: Int) -> Bool {
  claim result == every truck, _ in @loads { (old @fleet).get(truck) != plant }
  claim if result {
    every truck, home in old @fleet { @fleet.has(truck) == (home != plant) }
  } else {
    identical(self, old self)
  }

  if @loads.any((truck, _) => @fleet.get(truck) == plant) { return false }
  @diary.cancel_at_plant(plant)
  @fleet.retain((_, home) => home != plant)
  true
}

// ## Slabs

pub fn Works.add_slab(edit self, id: Int, volume: Size) {
  require not @slabs.has(id) and not @cleared.has(id)
  claim @slabs.get(id) is some(slab) and slab.volume == volume and slab.units.is_empty()
  claim is_same_apart_from(id, old @slabs, @slabs)

  @slabs[id] = Slab.new(volume)
}

// A slab that `is_kept` can be brought back.
pub fn Works.break_up(edit self, id: Int, is_kept: Bool = false) {
  claim not @slabs.has(id) and is_same_apart_from(id, old @slabs, @slabs)
  claim is_same_apart_from(id, old @orders, @orders)
  claim is_same_apart_from(id, old @cleared, @cleared)
  claim if is_kept and (old @slabs).has(id) {
    @cleared.get(id) == Cleared { slab: (old @slabs)[id], order: old @order_of(id) }
  } else {
    @cleared == old @cleared
  }

  // A load that was already on its way back can't be recalled.
  claim every trip_id, trip in @interrupted {
    (old @interrupted).get(trip_id) == trip
      or (is_kept
        and trip.slab == id
        and (old @diary).trips.get(trip_id) == trip
        and not (trip.is_under_way and @loads[trip.truck].is_written_off))
  }

  given = @order_of(id)
  slab = @slabs.swap_remove(id) else return
  @broken_up += slab.units.size
  if is_kept {
    @cleared[id] = Cleared { slab, order: given }
    for trip_id, trip in @diary.trips {
      is_lost = trip.is_under_way and @loads[trip.truck].is_written_off
      if trip.slab == id and not is_lost { @interrupted[trip_id] = trip }
    }
  }

  @diary.cancel(id)
  @orders.swap_remove(id)
}

pub fn Works.bring_back(edit self, id: Int) {
  require @cleared.has(id)
  spec kept = (old @cleared)[id]
  claim @slabs.get(id) == kept.slab and is_same_apart_from(id, old @slabs, @slabs)
  claim @order_of(id) == kept.order and is_same_apart_from(id, old @orders, @orders)
  claim not @cleared.has(id) and is_same_apart_from(id, old @cleared, @cleared)

  // Its concrete isn't counted twice.
  claim @placed() == old @placed()

  Cleared { slab, order } = @cleared.swap_remove(id) else panic("it wasn't kept")
  @broken_up -= slab.units.size
  @slabs[id] = slab
  @orders[id] = order
}

pub fn Works.forget_cleared(edit self) {
  claim @cleared.is_empty() and @interrupted.is_empty()

  (@cleared, @interrupted) = (Map(), Map())
}

// Until its first unit is placed, a slab can be given any order. After that, it can only be opened
// to any plant. It loses its bookings if the order rules one of them out.
pub fn Works.set_order(edit self, id: Int, wanted: Order) -> Bool {
  require @slabs.has(id)
  spec was = old @order_of(id)
  claim result
    == (@slabs[id].units.size == 0 or wanted == was or wanted == Order { ..was, plant: none })
  claim if result { @order_of(id) == wanted } else { identical(self, old self) }
  claim is_same_apart_from(id, old @orders, @orders)

  // No other slab loses a booking by it, and nor does a pour that has begun.
  claim every trip_id, trip in old @diary.trips {
    (trip.slab == id and @slabs[id].units.size == 0) or @diary.trips.get(trip_id) == trip
  }

  given = @order_of(id)
  is_narrowed = wanted.plant is not none and wanted.plant != given.plant
  if @slabs[id].is_begun() and (wanted.start != given.start or is_narrowed) { return false }

  is_ruled_out = @diary.trips.any(
    (_, trip) => trip.slab == id
      and not trip.is_under_way
      and not wanted.allows(trip.plant, trip.pour_at)
  )
  if is_ruled_out { @diary.cancel(id) }
  @orders[id] = wanted
  true
}

// ## Bookings

// Whether a trip can go in the diary, after the `earlier` ones of its chain.
spec fn can_be_booked(trip: Trip, earlier: [Trip], slab: Int, works: Works) -> Bool {
  trip.slab == slab
    and not trip.is_under_way
    and trip.load_at >= works.now
    and works.fleet.get(trip.truck) == trip.plant
    and keeps_to(works.order_of(slab), trip.plant, trip.pour_at)
    and diary.has_time_for_each_leg(trip)
    and every other in works.diary.trips.values() + earlier { not other.clashes_with(trip) }
}

// What a slab still needs, if none of the loads that are out were to get there.
spec fn units_unbooked(works: Works, slab: Int) -> Int {
  works.slabs[slab].volume
    - works.slabs[slab].units.size
    - works.diary.units_booked(slab, works.now)
}

// Books a whole chain of trips or none of it. It has to make up the slab's shortfall exactly,
// except that a slab which is begun may also be sent what it has room for in place of loads that
// are out.
pub fn Works.book(edit self, slab: Int, chain: [Trip]) -> Bool {
  require @slabs.has(slab)
  spec brought = chain.sum(trip => Int(trip.units))
  spec is_rescue = (old @slabs)[slab].units.size > 0
    and old @shortfall(slab) < brought <= units_unbooked(old self, slab)
  claim if result { @shortfall(slab) == 0 } else { identical(self, old self) }
  claim result
    == (every k in 0..chain.size { can_be_booked(chain[k], chain[..k], slab, old self) }
      and (brought == old @shortfall(slab) or is_rescue))
  claim every id, trip in old @diary.trips { @diary.trips.get(id) == trip }

  var draft = copy @diary
  for at, trip in chain {
    invariant every k in 0..at { can_be_booked(chain[k], chain[..k], slab, self) }
    invariant draft.trips.values() == @diary.trips.values() + chain[..at]
    invariant every id, booked in @diary.trips { draft.trips.get(id) == booked }
    invariant every _, booked in draft.trips { @fleet.get(booked.truck) == booked.plant }

    if trip.slab != slab or trip.load_at < @now or @fleet.get(trip.truck) != trip.plant {
      return false
    }

    if not @order_of(slab).allows(trip.plant, trip.pour_at) { return false }
    if not draft.add(trip) { return false }
  }

  booked = draft.units_booked(slab, @now)
  extra = booked - @diary.units_booked(slab, @now) - @shortfall(slab)
  has_room = booked <= @slabs[slab].volume - @slabs[slab].units.size
  if extra < 0 or (extra > 0 and not (@slabs[slab].is_begun() and has_room)) { return false }
  @diary = draft
  true
}

pub fn Works.cancel(edit self, slab: Int) { @diary.cancel(slab) }

// Gives new times to a truck that's out, unless they would free it before it can be done.
pub fn Works.retime(edit self, truck: Int, pour_at: Int, free_at: Int) -> Bool {
  require @loads.has(truck)
  spec id = (old @loads)[truck].trip
  spec wanted = Trip { ..(old @diary).trips[id], pour_at, free_at }
  claim result == (free_at > @now and (@loads[truck].is_written_off or holds_truck(wanted)))
  claim if result { @diary.trips.get(id) == wanted } else { identical(self, old self) }

  load = @loads[truck]
  washed_at = pour_at + @diary.trips[load.trip].units * ticks_per_unit + washing_time
  is_too_soon = pour_at < load.mixed_at + loading_time or free_at < min(washed_at, indefinitely)
  if free_at <= @now or (is_too_soon and not load.is_written_off) { return false }
  @diary.retime(load.trip, pour_at, free_at)
  true
}

// ## A load's life

// Mixes the load for a trip, if this is its loading time and its truck is washed out.
pub fn Works.mix(edit self, id: Int) -> Bool {
  require @diary.trips.has(id)
  spec booked = (old @diary).trips[id]
  claim result
    == (booked.load_at == old @now
      and not booked.is_under_way
      and not (old @loads).has(booked.truck))
  claim if not result { identical(self, old self) }
  claim if result {
    @mixed == old @mixed + booked.units
      and @loads.get(booked.truck)
        == Load { trip: id, slab: booked.slab, mixed_at: @now, units: booked.units }
  }

  claim is_same_apart_from(booked.truck, old @loads, @loads)

  // Nothing is mixed for a slab that's held, or at a plant that its order rules out.
  claim if result {
    ordered = @order_of(booked.slab)
    ordered.start != :held and (ordered.plant is none or ordered.plant == @fleet.get(booked.truck))
  }

  // A booking can be kept. Its truck is there to be loaded, unless it's overdue from its last trip.
  claim if booked.load_at == @now and not booked.is_under_way and not result {
    @diary.trips[@loads[booked.truck].trip].free_at <= @now
  }

  trip = @diary.trips[id]
  if trip.load_at != @now or trip.is_under_way or @loads.has(trip.truck) { return false }
  @loads[trip.truck] = Load { trip: id, slab: trip.slab, mixed_at: @now, units: trip.units }
  @mixed += trip.units
  @diary.set_off(id)
  true
}

// This says what "booked" means without the code's own helpers, so that a slip in them is caught.
spec fn units_secured(works: Works, slab: Int) -> Int {
  in_drums = works.loads.values().sum(load => if load.slab == slab and not load.is_written_off {
    units_still_good(load, works.diary.trips[load.trip], works.now)
  } else {
    0
  })

  to_be_loaded = works.diary.trips.values().sum(trip => {
    is_to_come = not trip.is_under_way and works.now <= trip.load_at
    if trip.slab == slab and is_to_come { Int(trip.units) } else { 0 }
  })

  in_drums + to_be_loaded
}

// How many of the units in a drum will still be good at their turns to be poured. The first has its
// turn when its trip says, or now if that's past.
spec fn units_still_good(load: Load, trip: Trip, now: Int) -> Int {
  first_at = max(trip.pour_at + (trip.units - load.units) * ticks_per_unit, now)
  range_list(0, load.units)
    .count(k => first_at + k * ticks_per_unit <= load.mixed_at + working_life)
}

// Counting the turns that come by a deadline is the same as dividing the time that's left.
proof fn count_turns(turns: Int, first_at: Int, deadline: Int) {
  require turns >= 0
  claim range_list(0, turns).count(k => first_at + k * ticks_per_unit <= deadline)
    == if deadline < first_at { 0 } else { min((deadline - first_at) / ticks_per_unit + 1, turns) }

  if turns > 0 { count_turns(turns - 1, first_at, deadline) }
}

// Moves one unit from a truck's drum to the slab that it was mixed for.
pub fn Works.pour(edit self, truck: Int) -> Bool {
  require @loads.has(truck)
  spec aboard = (old @loads)[truck]
  spec before = (old @slabs)[aboard.slab]

  // A pour starts only when its full volume is in drums and due before it expires, or has trucks
  // and loading times booked.
  claim if result and before.units.is_empty() {
    units_secured(old self, aboard.slab) >= before.volume
  }

  // No unit is placed while its slab is held, before its set time, or from a plant that's ruled
  // out.
  spec is_as_ordered = keeps_to(old @order_of(aboard.slab), (old @fleet)[truck], old @now)
  claim if result { is_as_ordered }

  // Good concrete is never turned away from a pour that needs it, if the order allows it.
  claim if (old @slabs).has(aboard.slab)
      and is_as_ordered
      and aboard.units > 0
      and not aboard.is_written_off
      and @now <= aboard.mixed_at + working_life
      and before.units.size < before.volume
      and (before.units.size > 0 or old @shortfall(aboard.slab) <= 0) {
    result
  }

  // The slab is told the unit's true load and age, and the true time.
  claim if result {
    @slabs[aboard.slab].units.size == before.units.size + 1
      and @slabs[aboard.slab].units[before.units.size].trip == aboard.trip
      and @slabs[aboard.slab].units[before.units.size].truck == truck
      and @slabs[aboard.slab].units[before.units.size].mixed_at == aboard.mixed_at
      and @slabs[aboard.slab].units[before.units.size].placed_at == @now
  }

  // What was in the slab stays as it was, and the unit comes out of this truck's drum.
  claim if result {
    @slabs[aboard.slab].volume == before.volume
      and @slabs[aboard.slab].units[..before.units.size] == before.units
  }

  claim if result {
    not aboard.is_written_off
      and @loads[truck] == Load { ..aboard, units: @loads[truck].units }
      and @loads[truck].units == aboard.units - 1
  }

  claim is_same_apart_from(aboard.slab, old @slabs, @slabs)
  claim is_same_apart_from(truck, old @loads, @loads)
  claim if not result { identical(self, old self) }

  load = @loads[truck]
  if not @slabs.has(load.slab) or load.units == 0 or load.is_written_off { return false }
  if not @order_of(load.slab).allows(@fleet[truck], @now) { return false }
  if not @slabs[load.slab].is_begun() and @shortfall(load.slab) > 0 { return false }
  if not @slabs[load.slab].place(load.trip, truck, load.mixed_at, @now) { return false }
  @loads[truck].units -= 1
  true
}

pub fn Works.write_off(edit self, truck: Int) {
  claim @loads.get(truck)
    == (old @loads).get(truck).map(load => Load { ..load, is_written_off: true })
  claim is_same_apart_from(truck, old @loads, @loads)

  if edit @loads.get(truck) is some(load) { load.is_written_off = true }
}

// Takes back the writing off of a load whose slab was cleared. Its truck is held for the pour
// again, and loses any booking that's in the way.
pub fn Works.recall(edit self, truck: Int) {
  require @loads.has(truck) and @interrupted.has(@loads[truck].trip)
  claim @loads.get(truck) == Load { ..(old @loads)[truck], is_written_off: false }
  claim is_same_apart_from(truck, old @loads, @loads)

  id = @loads[truck].trip
  pour_at = max(@interrupted[id].pour_at, @loads[truck].mixed_at + loading_time)
  washed_at = pour_at + @diary.trips[id].units * ticks_per_unit + washing_time
  @diary.retime(id, pour_at, min(washed_at, indefinitely))
  @loads[truck].is_written_off = false
  @interrupted.swap_remove(id)
}

// Ends a truck's trip, and returns whatever is left in its drum.
pub fn Works.wash_out(edit self, truck: Int) {
  claim not @loads.has(truck) and is_same_apart_from(truck, old @loads, @loads)
  claim @returned == old @returned + ((old @loads).get(truck)?.units else 0)

  load = @loads.swap_remove(truck) else return
  @returned += load.units
  @diary.remove(load.trip)
}
