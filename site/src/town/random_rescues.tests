// Roads are closed ahead of loads at random. The plain tests keep towns that once went wrong.
import ../rules/timing { minute }
import ./booking
import ./dispatcher
import ./forecast
import ./inspector { run_checked, run_to_the_end }
import ./plant
import ./random_play { Pick, choose, expect_no_needless_seam, make, play, roads_ahead_of }
import ./samples { busy_town }
import ./survey
import ./town { Town }

type Few = Int where 0 <= it <= 3
type Soon = Int where 0 <= it <= 10

// A road is closed ahead of a load, once the pours have had a `lead`. Soon after, a plant is placed
// by a road. With some slabs left out, there are trucks to spare.
data Trouble { left_out: Few, lead: Pick, closure: Pick, wait: Soon, lot: Pick? }

fn town_in(trouble: Trouble) -> Town {
  var town = busy_town()
  for k in 0..trouble.left_out { town.break_up((trouble.closure + k) % 4 + 1) }
  run_checked(edit town, (25 + trouble.lead / 2) * minute)
  ahead = roads_ahead_of(town.trucks.filter(truck => truck.job is :loading | :delivering), town)
  if choose(trouble.closure, ahead) is some(closed) {
    _ = town.toggle_closure(closed) catch _ {}
  }

  run_checked(edit town, trouble.wait * minute)
  if trouble.lot is some(pick) {
    lots = town.land.tiles_with(:bare)
      .map(plant.lot_around)
      .filter(
        lot => town.land.can_build(lot) and lot.border().any(beside => town.land.has_road(beside))
      )
    _ = town.build_plant(lots[pick % lots.size]) catch _ {}
  }

  town
}

test "a pour gets no seam that one spare truck could have prevented" (troubles: [Trouble; 4]) {
  set_time_limit(5m)
  for trouble in troubles {
    var town = town_in(trouble)
    expect_no_needless_seam(edit town)
  }
}

test "rescuing one slab leaves every other running pour its trucks and its times" (
  troubles: [Trouble; 4],
) {
  set_time_limit(3m)
  for trouble in troubles {
    var town = town_in(trouble)
    _ = survey.update(edit town)
    _ = forecast.update(edit town)
    running = town.sites.keys().filter(id => town.is_running(id))
    for id in town.sites.keys().filter(each_id => not running.has(each_id)) {
      town.works.cancel(id)
    }

    for id in running { booking.book_rest(id, edit town) }
    _ = forecast.update(edit town)
    for id in running {
      others = town.works.diary.trips.filter((_, trip) => trip.slab != id)
      _ = booking.save_seam(id, edit town)
      _ = forecast.update(edit town)
      expect town.works.diary.trips.filter((_, trip) => trip.slab != id) == others
    }
  }
}

test "a booking is put back by itself, if that closes the pause after it" {
  var town = town_in(Trouble { left_out: 0, lead: 18, closure: 0, wait: 0, lot: 48 })
  run_to_the_end(edit town)
  expect town.slab(2).is_finished() and town.slab(2).seams() == 0
}

test "a truck that's only free sooner is booked to queue, and fills the slab before a seam" {
  var town = town_in(Trouble { left_out: 0, lead: 116, closure: 148, wait: 0, lot: none })
  make(:block_truck(148), edit town)
  dispatcher.review(edit town)
  expect town.works.diary.trips.any((_, trip) => trip.slab == 2 and trip.wait > 0)
  expect_no_needless_seam(edit town)
}

test "a load that's booked between two seams is put back to join the rest, which leaves one" {
  var town = town_in(Trouble { left_out: 1, lead: 10, closure: 161, wait: 2, lot: none })
  play([(:outline(161, 3, 3), 2), (:toggle_gate(20), 5), (:pave(168, 35, 11), 2)], edit town)
  make(:toggle(196), edit town)
  expect_no_needless_seam(edit town)
  expect town.slab(1).is_finished() and town.slab(1).seams() == 1
}
