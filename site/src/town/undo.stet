// Undoes the last tap or drag of Clear that broke up a slab.
import ../rules/diary { Trip }
import ./booking
import ./dispatcher { comes_last }
import ./forecast
import ./harm
import ./survey
import ./town { Refusal, Town }

pub fn is_offered(town: Town) -> Bool { not town.cleared.is_empty() }

pub fn bring_back(edit town: Town) {
  if not is_offered(town) { return }
  if town.cleared.any((_, site) => not town.land.can_build(site.plot)) { fail Refusal.built_over }
  town = town.as_if_never_cleared() else carried_on(town)
}

// Something has happened since the clear, so the slabs are fitted in among the pours as they are.
fn carried_on(take town: Town) -> Town {
  // The council may have just changed the land.
  dispatcher.review(edit town)
  running = town.sites.keys().filter(id => town.is_running(id))
  timed = town.sites.keys().filter(id => not running.has(id) and not comes_last(id, town))
  var chosen = resumed_sparing(running, town)

  // A set start that a card has given is put back only to save a seam.
  if harm.is_any_disturbed(timed, copy chosen, copy town) {
    polite = resumed_sparing(running + timed, town)
    begun = town.cleared.keys().filter(id => polite.slab(id).is_begun())
    if begun.all(id => forecast.seams_to_come(id, polite) <= forecast.seams_to_come(id, chosen)) {
      chosen = polite
    }
  }

  chosen
}

// Recalls each load that it can without harm to the `spared` slabs, which may have been booked its
// truck since. That's tried on copies of the town.
fn resumed_sparing(spared: [Int], town: Town) -> Town {
  (trucks, with_none) = (trucks_to_recall(town), resumed([], spared, copy town))
  if trucks.is_empty() { return with_none }
  with_all = resumed(trucks, spared, copy town)
  if not harm.is_any_disturbed(spared, with_all, with_none) { return with_all }

  var recalled = List<Int>()
  for truck in trucks {
    recalled.push(truck)
    if harm.is_any_disturbed(spared, resumed(recalled, spared, copy town), copy with_none) {
      _ = recalled.pop()
    }
  }

  resumed(recalled, spared, copy town)
}

// Those that were due first come first. One that's now too late is written off again by the
// forecast.
fn trucks_to_recall(town: Town) -> List<Int> {
  town.trucks
    .filter_map(truck => {
      load = try town.works.loads.get(truck.number)
      trip = try town.works.interrupted.get(load.trip)
      is_done = truck.job == :washing or (truck.job == :returning and load.units == 0)
      if is_done { none } else { (trip.pour_at, truck.number) }
    })
    .sorted()
    .map(((_, number)) => number)
}

// The town with the slabs back, each on its old bookings if it can still have them all. It takes
// them from any slab but those that are `spared`.
fn resumed(recalled: [Int], spared: [Int], take town: Town) -> Town {
  (slabs, had) = (town.cleared.keys().sorted(), copy town.works.interrupted)
  town.bring_back_cleared(recalled)
  _ = survey.update(edit town)
  for id in town.sites.keys().filter(each_id => comes_last(each_id, town)) { town.works.cancel(id) }

  chains = Map.of(slabs, id => (id, bookings_left(id, had, town)))
  for id, chain in chains {
    if comes_last(id, town) { continue }
    for trip in town.works.diary.trips.values() {
      is_in_the_way = not trip.is_under_way and chain.any(was => was.clashes_with(trip))
      if is_in_the_way and not spared.has(trip.slab) { town.works.cancel(trip.slab) }
    }

    _ = booking.book_as_before(id, chain, edit town)
  }

  for id in slabs { forecast.update_slab(id, edit town) }
  for id in slabs.filter(each_id => town.is_running(each_id)) {
    if town.works.shortfall(id) > 0 or is_late(id, had, town) { book_again(id, edit town) }
  }

  dispatcher.review_after_undo(chains.filter((id, _) => comes_last(id, town)), edit town)
  town
}

// A bare slab gives up its loads if it has lost the trucks that were to follow them.
fn book_again(slab: Int, edit town: Town) {
  was_booked = town.sites[slab].holdup is none
  booking.book_rest(slab, edit town)
  if was_booked and town.sites[slab].holdup == :trucks_busy and not town.slab(slab).is_begun() {
    for truck, _ in town.works.loads.filter((_, load) => load.slab == slab) {
      town.works.write_off(truck)
    }
  }

  forecast.update_slab(slab, edit town)
}

// The bookings that a slab `had`, less those whose loading times have passed or whose plants have
// gone.
fn bookings_left(slab: Int, had: Map<Int, Trip>, town: Town) -> List<Trip> {
  had.values()
    .filter(trip => trip.slab == slab and trip.load_at > town.now() and town.plants.has(trip.plant))
}

fn is_late(slab: Int, had: Map<Int, Trip>, town: Town) -> Bool {
  town.works.diary.trips.any(
    (id, trip) => trip.slab == slab and had.get(id) is some(was) and was.pour_at != trip.pour_at
  )
}
