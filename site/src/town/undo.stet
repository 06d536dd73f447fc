// A tap or drag of Clear that breaks up slabs, and the two ways to undo it. If nothing has happened
// since, the town is rewound to what it was. Otherwise the slabs are refitted among the pours as
// those are now.
import ../rules/diary { Trip }
import ./booking
import ./dispatcher { comes_last }
import ./forecast
import ./grid { Tile }
import ./harm
import ./survey
import ./town { Refusal, Town }

// One tap or drag. The slabs that it breaks up can be brought back, even if it's refused partway,
// unless the council was letting them grow over.
pub fn clear_along(path: [Tile], edit town: Town) {
  var before = copy town, is_first_slab = true
  end_offer(edit before)
  for tile in path {
    if town.site_at(tile) is some(id) and town.sites[id].retired_at is none {
      if is_first_slab {
        end_offer(edit town)
        town.before_clear = Frozen.of(before)
      }

      is_first_slab = false
      town.cleared[id] = town.sites[id]
      town.break_up(id, is_kept: true)
    } else {
      town.clear(tile)
    }
  }
}

pub fn is_offered(town: Town) -> Bool { not town.cleared.is_empty() }

fn end_offer(edit town: Town) {
  (town.cleared, town.before_clear) = (Map(), none)
  town.works.forget_cleared()
}

pub fn bring_back(edit town: Town) {
  if not is_offered(town) { return }
  if is_untouched(town) { rewind(edit town) } else { refit(edit town) }
}

// Whether the clock has stood still since the clear began, with no change to a road, a plant or an
// order, and no new slab.
fn is_untouched(town: Town) -> Bool {
  town.before_clear is some(before)
    and (before.now(), before.supply_changes, before.next_site)
      == (town.now(), town.supply_changes, town.next_site)
}

// ## The two ways

// Makes the town as if the clear had broken up no slab. Trees stay cleared, and so do slabs that
// were growing over.
fn rewind(edit town: Town) {
  var before = (town.before_clear.take() else panic("nothing was cleared")).into_owned()
  var ground = copy town.land
  for _, site in town.cleared { ground.build_on(site.plot) }
  before.swap_land(ground)
  before.holds_new_slabs = town.holds_new_slabs
  town = before
}

// Fits the slabs in again. They take nothing from a running pour, and put back a set start that a
// card has given only to save a seam.
pub fn refit(edit town: Town) {
  if town.cleared.any((_, site) => not town.land.can_build(site.plot)) { fail Refusal.built_over }

  // The council may have just changed the land.
  dispatcher.review(edit town)
  running = town.sites.keys().filter(id => town.is_running(id))
  timed = town.sites.keys().filter(id => not running.has(id) and not comes_last(id, town))
  ahead_of_starts = with_harmless_recalls(running, town)
  if not harm.is_any_disturbed(timed, copy ahead_of_starts, copy town) {
    town = ahead_of_starts
    return
  }

  behind_starts = with_harmless_recalls(running + timed, town)
  costs_a_seam = town.cleared.any(
    (id, _) => behind_starts.slab(id).is_begun()
      and forecast.seams_to_come(id, behind_starts) > forecast.seams_to_come(id, ahead_of_starts)
  )
  town = if costs_a_seam { ahead_of_starts } else { behind_starts }
}

// ## Refitting

// Brings the slabs back with each load that can be recalled without disturbing the `protected`
// slabs, which may have been booked its truck since. That's tried on copies of the town.
fn with_harmless_recalls(protected: [Int], town: Town) -> Town {
  (trucks, with_none) = (trucks_to_recall(town), with_slabs_back([], protected, copy town))
  if trucks.is_empty() { return with_none }
  with_all = with_slabs_back(trucks, protected, copy town)
  if not harm.is_any_disturbed(protected, with_all, with_none) { return with_all }

  var recalled = List<Int>()
  for truck in trucks {
    recalled.push(truck)
    trial = with_slabs_back(recalled, protected, copy town)
    if harm.is_any_disturbed(protected, trial, copy with_none) { _ = recalled.pop() }
  }

  with_slabs_back(recalled, protected, copy town)
}

// Those that were due first come first. One that's now too late is written off again by the
// forecast.
fn trucks_to_recall(town: Town) -> List<Int> {
  town.trucks
    .filter_map(truck => {
      load = try town.works.loads.get(truck.number)
      trip = try town.works.interrupted.get(load.trip)
      is_done = truck.job == :washing or (truck.job == :returning and load.units == 0)
      if is_done { none } else { (trip.pour_at, truck.number) }
    })
    .sorted()
    .map(((_, number)) => number)
}

// The town with the slabs back, each on its old bookings if it can still have them all. It takes
// them from any slab but those that are `protected`.
fn with_slabs_back(recalled: [Int], protected: [Int], take town: Town) -> Town {
  (slabs, old_trips) = (town.cleared.keys().sorted(), copy town.works.interrupted)
  recall(recalled, edit town)
  for site in town.cleared.values() { town.put_back(site) }
  end_offer(edit town)
  _ = survey.update(edit town)
  for id in town.sites.keys().filter(each_id => comes_last(each_id, town)) { town.works.cancel(id) }

  old_chains = Map.of(slabs, id => (id, bookings_left(id, old_trips, town)))
  for id, chain in old_chains {
    if not comes_last(id, town) { reclaim(id, chain, protected, edit town) }
  }

  for id in slabs { forecast.update_slab(id, edit town) }
  for id in slabs.filter(each_id => town.is_running(each_id)) {
    if town.works.shortfall(id) > 0 or is_late(id, old_trips, town) { book_again(id, edit town) }
  }

  dispatcher.review_after_undo(old_chains.filter((id, _) => comes_last(id, town)), edit town)
  town
}

// These trucks go on with their loads, and turn round if they were heading home.
fn recall(trucks: [Int], edit town: Town) {
  for edit truck in town.trucks {
    if not trucks.has(truck.number) { continue }
    town.works.recall(truck.number)
    if truck.job == :returning { truck.begin(:delivering, town.works.now) }
  }
}

// A slab's old bookings, less those whose loading times have passed or whose plants have gone.
fn bookings_left(slab: Int, old_trips: Map<Int, Trip>, town: Town) -> List<Trip> {
  old_trips.values()
    .filter(trip => trip.slab == slab and trip.load_at > town.now() and town.plants.has(trip.plant))
}

fn reclaim(slab: Int, chain: [Trip], protected: [Int], edit town: Town) {
  for trip in town.works.diary.trips.values() {
    is_in_the_way = not trip.is_under_way and chain.any(was => was.clashes_with(trip))
    if is_in_the_way and not protected.has(trip.slab) { town.works.cancel(trip.slab) }
  }

  _ = booking.book_as_before(slab, chain, edit town)
}

fn is_late(slab: Int, old_trips: Map<Int, Trip>, town: Town) -> Bool {
  town.works.diary.trips.any(
    (id, trip) => trip.slab == slab
      and old_trips.get(id) is some(was)
      and was.pour_at != trip.pour_at
  )
}

// A bare slab gives up its loads if it has lost the trucks that were to follow them.
fn book_again(slab: Int, edit town: Town) {
  was_booked = town.sites[slab].holdup is none
  booking.book_rest(slab, edit town)
  if was_booked and town.sites[slab].holdup == :trucks_busy and not town.slab(slab).is_begun() {
    for truck, _ in town.works.loads.filter((_, load) => load.slab == slab) {
      town.works.write_off(truck)
    }
  }

  forecast.update_slab(slab, edit town)
}
