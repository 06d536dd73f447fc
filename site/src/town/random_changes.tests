// The player builds, clears and closes at random, and the inspector checks every tick.
import ../rules/timing { hour, minute }
import ./inspector { run_checked, run_on_time, run_to_the_end }
import ./random_play { Length, Minutes, Move, Pick, make, open_roads, play }
import ./samples { busy_town }

test "whatever the player does, trucks keep to open roads, and every pour that can be is finished" (
  moves: [(Move, Minutes); 10],
) {
  set_time_limit(3m)
  var town = busy_town()
  play(moves, edit town)
  open_roads(edit town)
  run_to_the_end(edit town)
}

test "whatever has happened, a slab that's begun after the last change gets no seam" (
  moves: [(Move, Minutes); 2],
  last: Move,
) {
  set_time_limit(3m)
  var town = busy_town()
  play(moves, edit town)
  _ = make(last, edit town) catch _ {}
  bare = town.sites.keys().filter(id => not town.slab(id).is_begun())
  run_to_the_end(edit town)
  expect bare.all(id => town.slab(id).seams() == 0)
}

test "whatever has happened, once the town is left alone its trucks are free when the diary says" (
  moves: [(Move, Minutes); 2],
  last: Move,
) {
  set_time_limit(3m)
  var town = busy_town()
  play(moves, edit town)
  _ = make(last, edit town) catch _ {}

  // The dispatcher takes a review to see what it can book, and a queue may shuffle by a minute.
  run_checked(edit town, 2 * minute)
  promised = copy town.works.diary.trips
  for _ in 0..2 * hour {
    run_checked(edit town, 1)
    for _, load in town.works.loads {
      if promised.get(load.trip) is some(trip) { expect town.now() <= trip.free_at + minute }
    }
  }
}

test "with no closures, wherever slabs go, each trip keeps to the very ticks that were booked" (
  slabs: [(Pick, Length, Length, Minutes); 6],
) {
  set_time_limit(3m)
  var town = busy_town()
  for (pick, width, height, minutes) in slabs {
    _ = make(:outline(pick, width, height), edit town) catch _ {}
    run_on_time(edit town, minutes * minute)
  }

  run_on_time(edit town, 6 * hour)
  expect town.works.placed() > 200 and town.works.returned == 0
  expect town.works.slabs.all((_, slab) => slab.seams() == 0)
}
