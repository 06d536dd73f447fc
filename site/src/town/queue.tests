// A load doesn't expire behind a fresher one, where letting it go first would save a seam.
import random
import ../rules/diary { Trip }
import ../rules/timing { indefinitely, minute }
import ./drivers
import ./grid { Side }
import ./inspector { run_checked, run_to, run_to_the_end }
import ./player { toggle }
import ./random_play { roads_ahead_of }
import ./samples { at, one_street, outline_anywhere, plot, quiet_morning, tile }
import ./survey

// Truck 1 has been sent the long way round to Ball court 2, and truck 2 is about to follow it.
fn ball_court_with_late_load() -> Town {
  var town = quiet_morning()
  run_to(edit town, at(10, 20))
  _ = town.outline_slab(plot(34, 12, 2, 7), true)
  run_to(edit town, at(10, 57))
  toggle(edit town, 5, 16)
  run_to(edit town, at(11, 14))
  town
}

fn seams(town: Town) -> List<Int> { [2, 3, 4].map(id => town.slab(id).seams()) }

test "opening a road again adds no seam, though a fresher load can then get there first" {
  var town = ball_court_with_late_load()
  toggle(edit town, 5, 16)
  run_to_the_end(edit town)
  expect town.works.slabs.all((_, slab) => slab.is_finished()) and seams(town) == [1, 0, 0]
  expect town.slab(2).units
      .count(unit => unit.truck == 1 and at(10, 46) <= unit.mixed_at < at(10, 47))
    == 8
  expect town.works.returned == 0
}

test "the fresher truck waits a tile short of the pump, and both pour when the board says" {
  var town = ball_court_with_late_load()
  toggle(edit town, 5, 16)
  foreseen = forecast.chain_for(2, town).map(trip => (trip.truck, trip.pour_at))
  expect foreseen == [(1, at(11, 25, 15)), (2, at(11, 38, 15))]

  run_to(edit town, at(11, 25))
  expect town.trucks[1].is_held_up and ticks_to_pump(town.trucks[1], town) == minute
  run_to_the_end(edit town)
  expect town.slab(2).bands()[12..].map(band => (band.first.truck, band.first.placed_at))
    == foreseen
}

test "a truck stops giving way if the older load is sent the long way round again" {
  var town = ball_court_with_late_load()
  toggle(edit town, 5, 16)
  run_to(edit town, at(11, 16))
  toggle(edit town, 14, 13)
  run_to(edit town, at(11, 24, 45))
  expect town.trucks[1].job == :pouring
}

test "no truck gives way if that would make it late for another pour, and give that one a seam" {
  var town = quiet_morning()
  for where_to in [plot(9, 12, 5, 3), plot(8, 4, 2, 3), plot(26, 9, 2, 5)] {
    _ = town.outline_slab(where_to, true)
  }

  run_to(edit town, at(10, 47))
  toggle(edit town, 9, 16)
  run_to(edit town, at(10, 57))
  toggle(edit town, 9, 16)
  expect is_losing_units(town.trucks[3], town)
    and not fresher_ahead_of(town.trucks[3], town).is_empty()
  run_to_the_end(edit town)
  expect town.slab(3).is_finished() and town.slab(3).seams() == 0
}

// The pump is at (11, 5). Truck 1 is held three tiles west of it, and truck 6 two tiles east.
test "a load that would all expire in the queue goes first too" {
  var town = one_street()
  town.build_plant(plot(14, 1, 4, 4))
  slab = town.outline_slab(plot(10, 6, 2, 3), true)
  _ = survey.update(edit town)
  chain = [(0, 2, 1, 8), (0, 1, 15, 8), (1, 6, 30, 5)].map(((plant, truck, load, tiles)) => Trip {
    slab,
    plant,
    truck,
    units: 8,
    load_at: load * minute,
    pour_at: (load + 9 + tiles) * minute,
    free_at: 999,
  })

  expect town.works.book(slab, chain)
  while town.now() < at(1, 1) {
    if town.now() == at(0, 20) {
      for x in [9, 12] { town.toggle_closure(tile(x, 5)) }
    }

    if town.now() == at(0, 45) {
      for x in [3, 16] { town.toggle_closure(tile(x, 5)) }
    }

    _ = survey.update(edit town)
    town.works.tick()
    drivers.step(edit town)
  }

  // The plants are shut, so there's no other load to be had.
  for x in [9, 12] { town.toggle_closure(tile(x, 5)) }
  run_to_the_end(edit town)
  expect town.slab(slab).is_finished()
  expect town.slab(slab).bands().map(band => band.first.truck) == [2, 1, 6]
}

// ## In any town
// Each pair of loads is played out twice: as the roads bring them, and with the fresher one picked
// up and put on the road behind the older. That needs nothing of the dispatcher's own.

fn ticks_to_pump(truck: Truck, town: Town) -> Int? {
  if truck.job is not :loading | :delivering { return none }
  loading = if truck.job == :loading { truck.since + 9 * minute - town.now() } else { 0 }
  loading + try truck.ticks_along(try journey.route_of(truck, town))
}

// Whether a fresher load will be at the pump first, and the older one is short of time.
fn is_in_the_way(fresher: Truck, older: Truck, town: Town) -> Bool {
  first = ticks_to_pump(fresher, town) else return false
  second = ticks_to_pump(older, town) else return false
  (ahead, behind) = (town.works.loads[fresher.number], town.works.loads[older.number])
  time_left = behind.mixed_at + working_life - town.now()
  (ahead.slab == behind.slab and town.slab(ahead.slab).is_begun())
    and (ahead.mixed_at > behind.mixed_at
      and not ahead.is_written_off
      and not behind.is_written_off)
    and first <= second <= time_left
    and time_left < first + 40 * minute
}

fn played_out(take town: Town) -> Town {
  run_to_the_end(edit town)
  town
}

// A pour that's never finished counts as having one more seam.
fn seams_and_end(slab: Int, town: Town) -> (Int, Int) {
  if not town.slab(slab).is_finished() { return (town.slab(slab).seams() + 1, indefinitely) }
  (town.slab(slab).seams(), town.slab(slab).last_placed_at() else 0)
}

fn units_poured(truck: Truck, was: Town, town: Town) -> Int {
  load = was.works.loads[truck.number]
  town.slab(load.slab).units.count(unit => unit.trip == load.trip)
}

// The `town` has been surveyed, but the dispatcher hasn't answered yet.
fn expect_no_gain_by_swapping(fresher: Truck, older: Truck, town: Town) {
  route = journey.route_of(older, town) else return
  behind = Side.all
      .map(side => older.next.beside(side))
      .first_where(
        road => town.land.is_open(road) and route.next_from(road, town.land) == older.next
      )
    else return
  var swapped = copy town
  for edit truck in swapped.trucks {
    if truck.number != fresher.number { continue }
    (truck.behind, truck.tile, truck.next) = (behind, behind, behind)
    (truck.job, truck.progress) = (:delivering, 0)
  }

  (really, instead) = (played_out(copy town), played_out(swapped))
  slab = town.works.loads[older.number].slab
  is_saved = seams_and_end(slab, instead).0 < seams_and_end(slab, really).0
    and units_poured(older, town, instead) > units_poured(older, town, really)
  is_harmless = town.sites.keys().filter(id => id != slab and town.is_running(id)).all(id => {
    (ours, theirs) = (seams_and_end(id, instead), seams_and_end(id, really))
    ours.0 <= theirs.0 and ours.1 <= theirs.1
  })

  expect not (is_saved and is_harmless)
}

fn expect_no_load_lost_in_a_queue(take town: Town) {
  _ = survey.update(edit town)
  town.note(:supply)
  for older in town.trucks.filter(truck => truck.job == :delivering) {
    for fresher in town.trucks.filter(truck => is_in_the_way(truck, older, town)) {
      expect_no_gain_by_swapping(fresher, older, town)
    }
  }
}

// What expires is hardest to make up for when a pour has little else to come.
fn has_a_last_load(truck: Truck, town: Town) -> Bool {
  truck.job is :loading | :delivering
    and town.works.diary.units_booked(town.works.loads[truck.number].slab, town.now()) <= 8
}

// A road is closed ahead of a load in a busy town, and opened again at each of several times.
fn expect_no_needless_expiry(seed: Int) {
  var rng = random.new(seed), town = quiet_morning()
  for _ in 0..3 { _ = outline_anywhere(edit town, edit rng) }
  run_checked(edit town, (20 + rng.below(50)) * minute)
  is_any_load = seed % 4 == 0
  ahead = roads_ahead_of(
    town.trucks.filter(
      truck => has_a_last_load(truck, town) or (is_any_load and truck.job == :delivering)
    ),
    town,
  )
  closed = rng.choice(ahead) else return
  town.toggle_closure(closed)
  expect_no_load_lost_in_a_queue(copy town)
  for _ in 0..24 {
    run_checked(edit town, 1 + rng.below(3 * minute))
    var opened = copy town
    opened.toggle_closure(closed)
    expect_no_load_lost_in_a_queue(opened)
  }
}

test "whenever a road closes or opens, no load expires behind a fresher one at the cost of a seam" (
  seed: u32,
) {
  set_time_limit(5m)
  for k in 0..4 { expect_no_needless_expiry(Int(seed) * 4 + k) }
}
