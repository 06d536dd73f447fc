// Undoes the last tap or drag of Clear that broke up a slab.
import ../rules/diary { Trip }
import ./dispatcher
import ./forecast
import ./timetable
import ./town { Refusal, Town }

pub fn is_offered(town: Town) -> Bool { not town.cleared.is_empty() }

pub fn bring_back(edit town: Town) {
  if not is_offered(town) { return }
  if town.cleared.any((_, site) => not town.land.can_build(site.plot)) { fail Refusal.built_over }

  // The council may have just changed the land.
  dispatcher.review(edit town)
  town = resumed(trucks_to_recall(town), town)
}

// A load that can no longer be poured in time is written off again by the forecast.
fn trucks_to_recall(town: Town) -> List<Int> {
  town.trucks.filter_map(truck => {
    load = try town.works.loads.get(truck.number)
    is_of_use = match truck.job {
      :parked | :washing => false
      :returning => load.units > 0
      :loading | :delivering | :pouring => true
    }

    if is_of_use and town.works.interrupted.has(load.trip) { truck.number } else { none }
  })
}

// The town with the slabs back, each on its old bookings if it can still have them all.
fn resumed(recalled: [Int], take town: Town) -> Town {
  (slabs, had) = (town.cleared.keys().sorted(), copy town.works.interrupted)
  town.bring_back_cleared(recalled)
  _ = town.survey()
  for id in town.sites.keys().filter(each_id => comes_last(each_id, town)) { town.works.cancel(id) }

  chains = Map.of(slabs, id => (id, bookings_left(id, had, town)))
  for id, chain in chains {
    if not comes_last(id, town) { _ = timetable.book_as_before(id, chain, edit town) }
  }

  for id in slabs { forecast.update_slab(id, edit town) }
  for id in slabs.filter(each_id => town.is_running(each_id)) {
    if town.works.shortfall(id) > 0 or is_late(id, had, town) {
      dispatcher.book_rest(id, edit town)
    }
  }

  dispatcher.rebook(true, true, chains.filter((id, _) => comes_last(id, town)), edit town)
  town
}

// Such a slab only gets the trucks that the others leave.
fn comes_last(slab: Int, town: Town) -> Bool {
  not town.is_running(slab) and town.order_of(slab).set_time() is none
}

// The bookings that a slab `had`, less those whose loading times have passed or whose plants have
// gone.
fn bookings_left(slab: Int, had: Map<Int, Trip>, town: Town) -> List<Trip> {
  had.values()
    .filter(trip => trip.slab == slab and trip.load_at > town.now() and town.plants.has(trip.plant))
}

fn is_late(slab: Int, had: Map<Int, Trip>, town: Town) -> Bool {
  town.works.diary.trips.any(
    (id, trip) => trip.slab == slab and had.get(id) is some(was) and was.pour_at != trip.pour_at
  )
}
