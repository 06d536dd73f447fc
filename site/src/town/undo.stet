// Undoes the last tap or drag of Clear that broke up a slab.
import ../rules/diary { Trip }
import ./dispatcher
import ./forecast
import ./orders
import ./timetable
import ./town { Refusal, Town }

pub fn is_offered(town: Town) -> Bool { not town.cleared.is_empty() }

pub fn bring_back(edit town: Town) {
  if not is_offered(town) { return }
  if town.cleared.any((_, site) => not town.land.can_build(site.plot)) { fail Refusal.built_over }

  // The council may have just changed the land.
  dispatcher.review(edit town)
  town = resumed_sparing(town.sites.keys().filter(id => town.is_running(id)), town)
}

// Recalls each load that it can without harm to the `spared` slabs, which may have been booked its
// truck since. That's tried on copies of the town.
fn resumed_sparing(spared: [Int], town: Town) -> Town {
  (trucks, with_none) = (trucks_to_recall(town), resumed([], copy town))
  if trucks.is_empty() { return with_none }
  with_all = resumed(trucks, copy town)
  if are_no_worse(spared, with_all, with_none) { return with_all }

  var recalled = List<Int>()
  for truck in trucks {
    recalled.push(truck)
    if not are_no_worse(spared, resumed(recalled, copy town), copy with_none) { _ = recalled.pop() }
  }

  resumed(recalled, copy town)
}

// This looks ahead to the next forecast, which may hold a truck for longer.
fn are_no_worse(slabs: [Int], take town: Town, take other: Town) -> Bool {
  _ = forecast.update(edit town)
  _ = forecast.update(edit other)
  slabs.all(id => if other.works.shortfall(id) > 0 or forecast.is_seam_ahead(id, other) {
    orders.seams_to_come(id, town) <= orders.seams_to_come(id, other)
  } else {
    forecast.chain_for(id, town) == forecast.chain_for(id, other)
  })
}

// Those that were due first come first. One that's now too late is written off again by the
// forecast.
fn trucks_to_recall(town: Town) -> List<Int> {
  town.trucks
    .filter_map(truck => {
      load = try town.works.loads.get(truck.number)
      trip = try town.works.interrupted.get(load.trip)
      is_done = truck.job == :washing or (truck.job == :returning and load.units == 0)
      if is_done { none } else { (trip.pour_at, truck.number) }
    })
    .sorted()
    .map(((_, number)) => number)
}

// The town with the slabs back, each on its old bookings if it can still have them all.
fn resumed(recalled: [Int], take town: Town) -> Town {
  (slabs, had) = (town.cleared.keys().sorted(), copy town.works.interrupted)
  town.bring_back_cleared(recalled)
  _ = town.survey()
  for id in town.sites.keys().filter(each_id => comes_last(each_id, town)) { town.works.cancel(id) }

  chains = Map.of(slabs, id => (id, bookings_left(id, had, town)))
  for id, chain in chains {
    if not comes_last(id, town) { _ = timetable.book_as_before(id, chain, edit town) }
  }

  for id in slabs { forecast.update_slab(id, edit town) }
  for id in slabs.filter(each_id => town.is_running(each_id)) {
    if town.works.shortfall(id) > 0 or is_late(id, had, town) {
      dispatcher.book_rest(id, edit town)
    }
  }

  dispatcher.rebook(true, true, chains.filter((id, _) => comes_last(id, town)), edit town)
  town
}

// Such a slab only gets the trucks that the others leave.
fn comes_last(slab: Int, town: Town) -> Bool {
  not town.is_running(slab) and town.order_of(slab).set_time() is none
}

// The bookings that a slab `had`, less those whose loading times have passed or whose plants have
// gone.
fn bookings_left(slab: Int, had: Map<Int, Trip>, town: Town) -> List<Trip> {
  had.values()
    .filter(trip => trip.slab == slab and trip.load_at > town.now() and town.plants.has(trip.plant))
}

fn is_late(slab: Int, had: Map<Int, Trip>, town: Town) -> Bool {
  town.works.diary.trips.any(
    (id, trip) => trip.slab == slab and had.get(id) is some(was) and was.pour_at != trip.pour_at
  )
}
