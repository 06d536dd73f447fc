import ../rules/timing { hour }
import ./inspector { run_checked, run_on_time, run_to_the_end }
import ./player { pauses }
import ./samples { busy_town, one_street, plot, run_for, tile }
import ./town { Refusal }

// A slab of 64 units at the end of the street, an hour into its pour.
fn pour_under_way() -> Town {
  var town = one_street()
  _ = town.outline_slab(plot(13, 6, 4, 4), true)
  run_for(edit town, hour)
  expect town.slab(1).is_begun()
  town
}

test "left alone, every load is poured at the very tick that was booked" {
  var town = one_street()
  slab = town.outline_slab(plot(13, 6, 4, 4), true)
  review(edit town)
  booked = forecast.chain_for(slab, town).map(trip => (trip.truck, trip.load_at, trip.pour_at))
  expect booked.size == 8

  run_for(edit town, 4 * hour)
  expect town.slab(slab)
      .bands()
      .map(band => (band.first.truck, band.first.mixed_at, band.first.placed_at))
    == booked
  expect town.slab(slab).seams() == 0 and town.works.returned == 0
  expect town.trucks.all(truck => truck.job == :parked) and town.works.diary.trips.is_empty()
}

test "a truck that pours at its plant's own gate is washed out by the time that was booked" {
  var town = Town.new(0)
  town.build_plant(plot(1, 1, 4, 4))
  _ = town.outline_slab(plot(3, 6, 2, 2), true)

  // It loads at tick 1, and then takes 9 minutes to load, 12 to pour and 9 to wash.
  run_for(edit town, 1 + 30 * minute)
  expect town.trucks[0].job == :parked
}

test "from the plant's gate outward, each trip keeps to the ticks that were booked" {
  set_time_limit(3m)
  for tiles in 0..=31 {
    var town = Town.new(0)
    town.build_plant(plot(1, 1, 4, 4))
    town.pave(tile(3, 5).path_to(tile(3 + tiles, 5)))

    // The slab touches only the end of the road, and can't be in the river.
    site = plot(3 + tiles, 6, 2, 8)
    if not town.land.can_build(site) { continue }
    slab = town.outline_slab(site, true)
    run_on_time(edit town, 5 * hour)
    expect town.slab(slab).is_finished() and town.slab(slab).seams() == 0
    expect town.slab(slab).units[0].placed_at == 1 + (9 + tiles) * minute
  }
}

test "slabs that share a plant take turns, and none gets a seam" {
  var town = one_street()
  slabs = [plot(13, 6, 4, 4), plot(6, 6, 3, 3), plot(8, 1, 6, 4), plot(2, 6, 3, 5)].map(
    each_plot => town.outline_slab(each_plot, true)
  )
  run_for(edit town, 12 * hour)
  expect slabs.all(id => town.slab(id).is_finished() and town.slab(id).seams() == 0)
  expect town.works.returned == 0
}

test "the opening town pours four slabs at once without a seam or a wasted load" {
  var town = busy_town()
  run_checked(edit town, 9 * hour)
  expect town.works.slabs.all((_, slab) => slab.is_finished() and slab.seams() == 0)
  expect town.works.mixed == 288 and town.works.placed() == 288
}

test "a short closure is made up for" {
  var town = pour_under_way()
  town.toggle_closure(tile(9, 5))
  run_for(edit town, 5 * minute)
  town.toggle_closure(tile(9, 5))
  run_for(edit town, 4 * hour)
  expect town.slab(1).is_finished() and town.slab(1).seams() == 0
}

test "a long closure wastes a load and leaves one seam, and the slab is still finished" {
  var town = pour_under_way()
  town.toggle_closure(tile(9, 5))
  run_for(edit town, 2 * hour)
  expect town.sites[1].holdup == :cut_off and town.works.returned > 0

  town.toggle_closure(tile(9, 5))
  review(edit town)
  expect forecast.is_seam_ahead(1, town)
  run_for(edit town, 4 * hour)
  expect town.slab(1).is_finished() and town.slab(1).seams() == 1
}

test "a new road round a closure saves the pour" {
  var town = pour_under_way()
  town.toggle_closure(tile(9, 5))
  run_for(edit town, 4 * minute)
  town.pave(tile(8, 4).path_to(tile(10, 4)))
  run_for(edit town, 4 * hour)
  expect town.slab(1).is_finished() and town.slab(1).seams() == 0
}

test "when a load is held up, those behind it are put back so that they won't queue" {
  var town = pour_under_way()
  town.toggle_closure(tile(9, 5))
  run_for(edit town, 10 * minute)
  town.toggle_closure(tile(9, 5))
  run_for(edit town, minute)
  chain = forecast.chain_for(1, town)
  expect chain.count(trip => not trip.is_under_way) >= 2
  for i in 1..chain.size {
    expect chain[i].is_under_way or chain[i].pour_at >= chain[i - 1].last_unit_at() + 5 * minute
  }
}

test "a load turns back at once if the only way round is too long for it" {
  var town = one_street()
  _ = town.outline_slab(plot(13, 6, 2, 2), true)
  run_for(edit town, 11 * minute)
  town.pave(tile(1, 5).path_to(tile(18, 23)))
  town.pave(tile(18, 23).path_to(tile(16, 5)))
  town.toggle_closure(tile(9, 5))
  run_for(edit town, minute)
  expect town.trucks[0].job == :returning and town.works.loads[1].units == 8
  expect forecast.chain_for(1, town).is_empty()
}

test "nothing is mixed for a slab that can't be booked, and its site says why" {
  var town = one_street()
  town.pave(tile(16, 5).path_to(tile(33, 22)))
  town.pave(tile(2, 20).path_to(tile(6, 20)))
  slabs = [plot(8, 10, 3, 3), plot(2, 17, 3, 3), plot(30, 19, 3, 3), plot(30, 12, 3, 7)].map(
    each_plot => town.outline_slab(each_plot, true)
  )
  run_for(edit town, hour)
  expect slabs.map(id => town.sites[id].holdup) == [:no_road, :cut_off, :too_far, :too_far]
  expect town.works.mixed == 0
}

test "whichever of its road, its way and its plant a slab lacks, it gives a true reason" (
  is_begun: Bool,
  has_road: Bool,
  is_closed: Bool,
  has_plant: Bool,
) {
  var town = one_street()
  _ = town.outline_slab(plot(16, 6, 2, 8), true)
  if is_begun { run_for(edit town, 30 * minute) }

  // A closure at the pump sends the trucks home, so that the plant can be cleared.
  town.toggle_closure(tile(16, 5))
  run_for(edit town, 2 * hour)
  if not is_closed { town.toggle_closure(tile(16, 5)) }
  if not has_road { town.clear(tile(16, 5)) }
  if not has_plant { town.clear(tile(1, 1)) }
  run_to_the_end(edit town)
  expect town.slab(1).is_finished() == (has_road and has_plant and not is_closed)
}

test "the loads for a slab that's broken up go back to the plant" {
  var town = pour_under_way()
  (placed, carried) = (town.works.placed(), town.works.carried())
  town.clear(tile(14, 7))
  run_for(edit town, hour)
  expect carried > 0 and town.works.returned == carried and town.works.placed() == placed
}

test "a plant that's cleared before its turn hands its trips to another" {
  var town = one_street()
  town.build_plant(plot(9, 1, 4, 4))
  slab = town.outline_slab(plot(13, 6, 4, 4), true)
  review(edit town)
  expect town.works.diary.trips.any((_, trip) => trip.plant == 1)

  town.clear(tile(10, 2))
  run_for(edit town, hour)
  expect town.clear(tile(2, 2)) fails Refusal.trucks_out
  run_for(edit town, 3 * hour)
  expect town.slab(slab).is_finished() and town.slab(slab).seams() == 0
}

test "a pump that's cut off while a truck is at it moves once that truck has finished" {
  var town = one_street()
  slab = town.outline_slab(plot(9, 6, 6, 3), true)
  run_for(edit town, 20 * minute)
  expect town.is_pouring_at(slab) and town.sites[slab].gate() == tile(11, 5)

  town.toggle_closure(tile(11, 5))
  run_for(edit town, minute)
  expect town.sites[slab].gate() == tile(11, 5)
  run_for(edit town, 4 * hour)
  expect town.sites[slab].gate() == tile(10, 5) and town.slab(slab).is_finished()
}

test "a slab is poured from its near end, if the road by its middle is too far round" {
  var town = one_street()
  town.pave(tile(16, 5).path_to(tile(12, 19)) + tile(12, 19).path_to(tile(12, 8)))
  slab = town.outline_slab(plot(10, 6, 2, 8), true)
  run_for(edit town, 4 * hour)
  expect town.slab(slab).is_finished()
}

test "a pour that's been left too far from its plant goes on from a nearer one" {
  var town = one_street()
  slab = town.outline_slab(plot(13, 6, 4, 4), true)
  run_for(edit town, hour)
  town.pave(tile(1, 5).path_to(tile(18, 23)) + tile(18, 23).path_to(tile(16, 5)))
  town.toggle_closure(tile(9, 5))
  run_for(edit town, hour)
  expect town.sites[slab].holdup == :too_far

  // The new plant's gate is by the slab's western side, and no road joins it to the street.
  town.build_plant(plot(9, 10, 4, 4))
  town.pave(town.plants[1].gate().path_to(tile(12, 9)))
  run_for(edit town, 4 * hour)
  expect town.slab(slab).is_finished()
}

type Length = Int where 2 <= it <= 8
type Row = Int where 15 <= it <= 22
type Minutes = Int where 0 <= it <= 60

test "whichever of a slab's roads is near enough to a plant, it's poured from that one" (
  width: Length,
  height: Length,
  turn: Row,
  far_turn: Row,
  open_for: Minutes,
) {
  set_time_limit(3m)
  var town = one_street()
  _ = town.outline_slab(plot(8, 6, width, height), true)

  // Once the street is closed, one road leads round to the slab's west side, and one to its north.
  for (x, y) in [(7, turn), (18, far_turn)] {
    town.pave(tile(1, 5).path_to(tile(1, y)) + tile(1, y).path_to(tile(x, y)))
    town.pave(tile(x, y).path_to(tile(x, 7)))
  }

  town.pave(tile(18, 7).path_to(tile(18, 5)) + [tile(17, 5)])
  run_checked(edit town, open_for * minute)
  town.toggle_closure(tile(5, 5))
  run_to_the_end(edit town)
}

test "a slab that's too far for a long pour says so, even while a truck is cut off" {
  var town = pour_under_way()
  town.pave(tile(1, 5).path_to(tile(1, 23)) + tile(1, 23).path_to(tile(17, 20)))
  far = town.outline_slab(plot(15, 13, 2, 8), true)
  town.toggle_closure(tile(9, 5))
  run_to_the_end(edit town)
  expect town.sites[far].holdup == :too_far
}

test "one plant keeps up a long pour that's 30 tiles away" {
  var town = one_street()
  town.pave(tile(16, 5).path_to(tile(33, 5)))
  slab = town.outline_slab(plot(32, 6, 4, 4), true)
  run_for(edit town, 5 * hour)
  expect town.slab(slab).is_finished() and town.slab(slab).seams() == 0
}

test "a pour that's sent 32 tiles round a closure slows down, and gets no more than one seam" {
  var town = one_street()
  slab = town.outline_slab(plot(10, 6, 8, 8), true)
  run_for(edit town, hour)
  town.pave(tile(0, 5).path_to(tile(0, 0)) + tile(0, 0).path_to(tile(16, 4)))
  town.toggle_closure(tile(6, 5))
  run_for(edit town, 14 * hour)
  expect town.slab(slab).is_finished()
  expect town.slab(slab).seams() <= 1
}

// ## Loads that won't be in time

// A slab of two loads, 14 tiles away. The first truck is past (6, 5), and the second is loading.
fn second_load_shut_in() -> Town {
  var town = one_street()
  town.pave(tile(16, 5).path_to(tile(17, 5)))
  _ = town.outline_slab(plot(17, 6, 2, 2), true)
  run_for(edit town, 17 * minute)
  town.toggle_closure(tile(6, 5))
  town
}

test "a pour doesn't start while a load that it needs is behind a barrier" {
  var town = second_load_shut_in()
  run_for(edit town, 15 * minute)
  expect town.trucks[0].is_at(tile(17, 5)) and not town.slab(1).is_begun()

  town.toggle_closure(tile(6, 5))
  run_for(edit town, hour)
  expect town.slab(1).is_finished() and town.slab(1).seams() == 0 and town.works.returned == 0
}

// The same slab, where the road closes just after the pour has begun.
fn last_load_shut_out() -> Town {
  var town = one_street()
  town.pave(tile(16, 5).path_to(tile(17, 5)))
  _ = town.outline_slab(plot(17, 6, 2, 2), true)
  run_for(edit town, 24 * minute)
  expect town.slab(1).is_begun()
  town.toggle_closure(tile(6, 5))
  town
}

test "what will expire before it's poured is booked again in time to follow on" {
  var town = last_load_shut_out()
  run_for(edit town, 33 * minute)
  town.toggle_closure(tile(6, 5))
  run_for(edit town, 3 * hour)
  expect town.slab(1).bands().map(band => (band.units, band.first.has_seam))
    == [(8, false), (5, true), (3, false)]
}

test "another plant sends a load in place of one that's behind a barrier" {
  var town = last_load_shut_out()
  town.build_plant(plot(10, 1, 4, 4))
  run_for(edit town, 3 * hour)
  expect town.slab(1).is_finished() and town.slab(1).seams() == 0
}

test "if the held-up load gets through after all, the slab takes just what it needs" {
  var town = last_load_shut_out()
  town.build_plant(plot(10, 1, 4, 4))
  run_checked(edit town, 8 * minute)
  town.toggle_closure(tile(6, 5))
  run_checked(edit town, minute)
  expect town.works.units_on_the_way(1) == town.works.carried() and town.works.mixed == 24
  expect forecast.chain_for(1, town).sum(trip => Int(trip.units)) == 16 - town.slab(1).units.size

  run_to_the_end(edit town)
  expect town.slab(1).is_finished() and town.slab(1).seams() == 0 and town.works.returned == 8
}

// ## Starting a pour

test "a first load goes back, if the next can't follow it without a seam" {
  var town = one_street()
  _ = town.outline_slab(plot(11, 6, 4, 4), true)
  town.pave(tile(0, 5).path_to(tile(0, 0)) + tile(0, 0).path_to(tile(16, 4)))

  // The road closes behind the first truck, and the way round is over 30 tiles.
  run_for(edit town, 14 * minute)
  town.toggle_closure(tile(6, 5))
  run_for(edit town, 6 * hour)
  expect town.slab(1).is_finished() and town.works.returned == 8
  expect town.slab(1).seams() == 0
}

test "a truck that's waiting for a pour to start isn't promised to other slabs meanwhile" {
  var town = one_street()
  _ = town.outline_slab(plot(11, 6, 4, 4), true)
  town.pave(tile(0, 5).path_to(tile(0, 0)) + tile(0, 0).path_to(tile(16, 4)))
  run_for(edit town, 14 * minute)
  town.toggle_closure(tile(6, 5))
  run_for(edit town, 2 * minute)
  trip = town.works.loads[1].trip
  run_for(edit town, town.works.diary.trips[trip].free_at - town.now())
  expect not town.works.diary.trips.has(trip)
}

test "a slab isn't begun when the rest of its trucks are hours away" {
  var town = busy_town()
  run_for(edit town, 18 * minute)
  expect town.is_running(2) and not town.slab(2).is_begun()
  town.toggle_closure(tile(5, 11))
  run_for(edit town, 12 * hour)
  expect town.slab(2).is_finished()
  expect town.slab(2).seams() == 0
}

// ## The reasons to rebook
// A closure gives several at once, so each of these tests sets up just one.

// Three loads for a slab that's eleven tiles away. The first is being mixed.
fn first_of_three() -> Town {
  var town = one_street()
  _ = town.outline_slab(plot(13, 6, 3, 2), true)
  run_for(edit town, minute)
  expect pauses(1, town) == [5 * minute, 5 * minute]
  town
}

// Books a slab's trips again by hand, `later` than they were, and with `extra_drive` each way.
fn tamper(slab: Int, edit town: Town, later: Int = 0, extra_drive: Int = 0) {
  chain = forecast.chain_for(slab, town).filter(trip => not trip.is_under_way).map(trip => Trip {
    ..trip,
    load_at: trip.load_at + later - extra_drive,
    pour_at: trip.pour_at + later,
    free_at: trip.free_at + later + extra_drive,
  })

  town.works.cancel(slab)
  expect town.works.book(slab, chain)
}

fn hold_up(truck: Int, edit town: Town, ticks: Int) { town.trucks[truck - 1].since += ticks }

fn pave_far_away(edit town: Town) { town.pave([tile(30, 20)]) }

test "when a truck is a little late, the loads behind it are put back within a minute" {
  var town = first_of_three()
  run_for(edit town, minute)
  hold_up(1, edit town, 3 * minute)
  run_for(edit town, minute)
  expect forecast.chain_for(1, town)[0].pour_at == 1 + 23 * minute
  expect pauses(1, town) == [5 * minute, 5 * minute]
}

test "a pour that has lost its bookings gets them back within a minute" {
  var town = pour_under_way()
  booked = forecast.chain_for(1, town).map(trip => trip.last_unit_at())
  town.works.cancel(1)
  run_for(edit town, minute)
  expect forecast.chain_for(1, town).map(trip => trip.last_unit_at()) == booked
}

test "trips that are booked for too long or too short a drive are booked again" {
  for extra_drive in [minute, -minute] {
    var town = first_of_three()
    tamper(1, edit town, extra_drive: extra_drive)
    run_for(edit town, minute)
    expect forecast.chain_for(1, town).all(trip => trip.drive() == 11 * minute)
  }
}

test "a seam that's ahead is planned away when the land changes, and a lesser pause is left" {
  for (pause, left) in [(20 * minute, 20 * minute), (20 * minute + 1, 5 * minute)] {
    var town = first_of_three()
    run_for(edit town, 20 * minute)
    expect town.slab(1).is_begun()
    tamper(1, edit town, later: pause - 5 * minute)
    run_for(edit town, minute)
    expect pauses(1, town)[1] == pause

    pave_far_away(edit town)
    review(edit town)
    expect pauses(1, town)[1] == left
  }
}

test "a seam that's ahead is planned away when another slab's truck is retimed" {
  var town = first_of_three()
  other = town.outline_slab(plot(6, 6, 2, 2), true)
  run_for(edit town, 5 * minute)
  truck = forecast.chain_for(other, town)[0].truck
  tamper(1, edit town, later: hour)
  hold_up(truck, edit town, minute)
  run_for(edit town, minute)
  expect pauses(1, town) == [5 * minute, 5 * minute]
}

test "a pour that's booked without a seam doesn't get one by being booked again" {
  var town = busy_town()
  run_for(edit town, 25)
  town.break_up(3)
  run_for(edit town, 21)
  town.toggle_closure(tile(8, 7))
  run_for(edit town, 52)
  town.toggle_closure(tile(8, 7))
  run_for(edit town, 19)
  town.break_up(4)
  run_for(edit town, 37)
  town.toggle_closure(tile(28, 11))

  // A load will expire partway, so its truck leaves early, and the rest is booked again.
  run_for(edit town, 10)
  expect town.works.shortfall(1) == 0 and not forecast.is_seam_ahead(1, town)
  run_for(edit town, 6 * hour)
  expect town.slab(1).is_finished() and town.slab(1).seams() == 0
}

// ## Slabs that are waiting

test "a new slab is booked at once, and unbooked if its road closes before anything is mixed" {
  var town = one_street()
  run_for(edit town, 7)
  slab = town.outline_slab(plot(13, 6, 3, 2), true)
  review(edit town)
  expect town.works.shortfall(slab) == 0

  town.toggle_closure(tile(9, 5))
  run_for(edit town, hour)
  expect town.works.mixed == 0 and town.sites[slab].holdup == :cut_off
}

test "a pour that's running late takes the trucks of one that hasn't begun" {
  var town = pour_under_way()
  run_for(edit town, 3 * minute)
  waiting = town.outline_slab(plot(8, 1, 6, 4), true)
  review(edit town)
  starts_at = forecast.chain_for(waiting, town)[0].pour_at
  loading = town.trucks.first_where(truck => truck.job == :loading) else panic("none is loading")
  hold_up(loading.number, edit town, 10 * minute)
  run_for(edit town, minute)
  expect pauses(1, town).filter(pause => pause != 5 * minute) == [15 * minute]
  expect forecast.chain_for(waiting, town)[0].pour_at > starts_at
}

test "a slab that's behind a long pour says that it's waiting for trucks" {
  var town = one_street()
  _ = town.outline_slab(plot(10, 6, 8, 8), true)
  waiting = town.outline_slab(plot(11, 1, 6, 4), true)
  run_for(edit town, hour)
  expect town.sites[waiting].holdup == :trucks_busy
}
