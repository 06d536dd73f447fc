// Booking one slab, when trucks are scarce or it's booked already.
import ../rules/timing { hour, minute }
import ./dispatcher
import ./drivers
import ./player { pauses }
import ./samples { busy_town, one_street, plot, run_for, tile }

test "a pour that ran dry long ago waits for enough trucks, so as not to get two seams" {
  var town = one_street()
  _ = town.outline_slab(plot(6, 6, 3, 2), true)
  run_for(edit town, 14 * minute)
  town.works.cancel(1)
  for _ in 0..hour {
    town.works.tick()
    drivers.step(edit town)
  }

  // All but the first truck are taken for two hours.
  (slab, now) = (town.outline_slab(plot(8, 10, 4, 2), true), town.now())
  expect town.works.book(slab, List.filled_by(4, k => Trip {
    slab,
    plant: 0,
    truck: k + 2,
    units: 8,
    load_at: now + (5 + 4 * k) * minute,
    pour_at: now + hour / 2,
    free_at: now + 2 * hour,
  }))

  book_rest(1, edit town)
  expect pauses(1, town).size == 1 and pauses(1, town)[0] <= 20 * minute
}

type Road = Int where 0 <= it < 100
type Minutes = Int where 0 <= it <= 60

test "booking a pour again, at any time, never spoils a chain that has no seam" (
  closures: [(Road, Minutes); 4],
) {
  set_time_limit(3m)
  var town = busy_town()
  roads = town.land.tiles_with(:road)
  for (road, minutes) in closures {
    town.toggle_closure(roads[road])
    for _ in 0..minutes {
      run_for(edit town, minute)
      dispatcher.review(edit town)
      for id in town.sites.keys().filter(each_id => has_sound_chain(each_id, town)) {
        var tried = copy town
        book_rest(id, edit tried)
        expect has_sound_chain(id, tried)
      }
    }
  }
}

fn has_sound_chain(slab: Int, town: Town) -> Bool {
  town.is_running(slab)
    and town.works.shortfall(slab) == 0
    and not forecast.is_seam_ahead(slab, town)
}

test "trucks that are cut off from their plant aren't booked until they can get back" {
  var town = one_street()
  town.pave(tile(16, 5).path_to(tile(33, 5)))
  town.pave(tile(1, 5).path_to(tile(1, 23)) + tile(1, 23).path_to(tile(28, 23)))
  _ = town.outline_slab(plot(31, 6, 5, 2), true)
  run_for(edit town, 76 * minute)
  town.toggle_closure(tile(4, 5))
  (near, far) =
    (town.outline_slab(plot(2, 7, 2, 2), true), town.outline_slab(plot(26, 21, 2, 2), true))
  dispatcher.review(edit town)
  expect town.works.diary.trips.values().map(trip => trip.free_at) == List.filled(5, indefinitely)
  expect need_of(near, town).carriers.is_empty()
  expect town.sites[near].holdup == :trucks_busy and town.sites[far].holdup == :too_far

  town.toggle_closure(tile(4, 5))
  run_for(edit town, 2 * hour)
  expect town.slab(near).is_finished()
}
