// These play the opening town roughly, and check it from outside at every tick.
import random { Rng }
import ../rules/order
import ../rules/timing { hour, minute }
import ./dispatcher
import ./forecast
import ./grid { Tile }
import ./hindsight
import ./inspector { run_checked, run_on_time, run_to_the_end }
import ./journey
import ./opening
import ./orders
import ./planner
import ./plant
import ./player { choose_plant, held_and_set_again }
import ./samples { busy_town, outline_anywhere, plot, tile }
import ./town { Town }

pub type X = Int where -1 <= it <= 36
pub type Y = Int where -1 <= it <= 24
pub type Length = Int where 1 <= it <= 6
pub type Pick = Int where 0 <= it < 200
type Minutes = Int where 0 <= it <= 45

// A Pick chooses one of the roads, since a random tile seldom has one.
pub type Move =
  | outline(Pick, Length, Length)
  | toggle(Pick)
  | dig_up(Pick)
  | pave(Pick, X, Y)
  | build_plant(X, Y)
  | clear(X, Y)
  | block_truck(Pick)
  | toggle_gate(Pick)
  | clear_plot(Pick)
  | open_roads

fn road(pick: Pick, town: Town) -> Tile {
  roads = town.land.tiles_with(:road) + town.land.tiles_with(:closed_road)
  roads[pick * 7 % roads.size]
}

fn choose<T: Copy>(pick: Pick, choices: [T]) -> T? {
  if choices.is_empty() { none } else { choices[pick % choices.size] }
}

pub fn make(move: Move, edit town: Town) {
  match move {
    :outline(pick, width, height) => {
      beside = road(pick, town)
      _ = town.outline_slab(plot(beside.x + 1, beside.y + 1, width, height), true)
    }
    :toggle(pick) => town.toggle_closure(road(pick, town))
    :dig_up(pick) => town.clear(road(pick, town))
    :pave(pick, x, y) => town.pave(road(pick, town).path_to(tile(x, y)))
    :build_plant(x, y) => town.build_plant(plant.lot_around(tile(x, y)))
    :clear(x, y) => town.clear(tile(x, y))
    :block_truck(pick) => {
      ahead = town.trucks
        .filter(truck => truck.is_on_road())
        .flat_map(truck => journey.route_of(truck, town)?.path_from(truck.next, town.land) else [])
      town.toggle_closure(choose(pick, ahead) else return)
    }
    :toggle_gate(pick) => {
      gates = town.plants.map((_, built) => built.gate())
        + town.sites.filter_map((_, site) => site.gate())
      town.toggle_closure(choose(pick, gates) else return)
    }
    :clear_plot(pick) => {
      plots = town.plants.map((_, built) => built.plot) + town.sites.map((_, site) => site.plot)
      town.clear((choose(pick, plots) else return).tiles()[0])
    }
    :open_roads => open_roads(edit town)
  }
}

fn open_roads(edit town: Town) {
  for closed in town.land.tiles_with(:closed_road) { town.toggle_closure(closed) }
}

fn play(moves: [(Move, Minutes)], edit town: Town) {
  for (move, minutes) in moves {
    _ = make(move, edit town) catch _ {}

    // The page has the dispatcher answer a player at once, but not the council.
    if minutes % 2 == 0 { dispatcher.review(edit town) }
    run_checked(edit town, minutes * minute)
  }
}

test "the opening town pours four slabs at once without a seam or a wasted load" {
  var town = busy_town()
  run_checked(edit town, 9 * hour)
  expect town.works.slabs.all((_, slab) => slab.is_finished() and slab.seams() == 0)
  expect town.works.mixed == 288 and town.works.placed() == 288
}

test "whatever the player does, trucks keep to open roads, and every pour that can be is finished" (
  moves: [(Move, Minutes); 10],
) {
  set_time_limit(3m)
  var town = busy_town()
  play(moves, edit town)
  open_roads(edit town)
  run_to_the_end(edit town)
}

test "whatever has happened, a slab that's begun after the last change gets no seam" (
  moves: [(Move, Minutes); 2],
  last: Move,
) {
  set_time_limit(3m)
  var town = busy_town()
  play(moves, edit town)
  _ = make(last, edit town) catch _ {}
  bare = town.sites.keys().filter(id => not town.slab(id).is_begun())
  run_to_the_end(edit town)
  expect bare.all(id => town.slab(id).seams() == 0)
}

test "whatever has happened, once the town is left alone its trucks are free when the diary says" (
  moves: [(Move, Minutes); 2],
  last: Move,
) {
  set_time_limit(3m)
  var town = busy_town()
  play(moves, edit town)
  _ = make(last, edit town) catch _ {}

  // The dispatcher takes a review to see what it can book, and a queue may shuffle by a minute.
  run_checked(edit town, 2 * minute)
  promised = copy town.works.diary.trips
  for _ in 0..2 * hour {
    run_checked(edit town, 1)
    for _, load in town.works.loads {
      if promised.get(load.trip) is some(trip) { expect town.now() <= trip.free_at + minute }
    }
  }
}

test "with no closures, wherever slabs go, each trip keeps to the very ticks that were booked" (
  slabs: [(Pick, Length, Length, Minutes); 6],
) {
  set_time_limit(3m)
  var town = busy_town()
  for (pick, width, height, minutes) in slabs {
    _ = make(:outline(pick, width, height), edit town) catch _ {}
    run_on_time(edit town, minutes * minute)
  }

  run_on_time(edit town, 6 * hour)
  expect town.works.placed() > 200 and town.works.returned == 0
  expect town.works.slabs.all((_, slab) => slab.seams() == 0)
}

// ## Rescues

pub type Few = Int where 0 <= it <= 3
pub type Soon = Int where 0 <= it <= 10

// A road is closed ahead of a load, once the pours have had a `lead`. Soon
// after, a plant is placed by a road. With some slabs left out, there are trucks to spare.
pub data Trouble { left_out: Few, lead: Pick, closure: Pick, wait: Soon, lot: Pick? }

pub fn town_in(trouble: Trouble) -> Town {
  var town = busy_town()
  for k in 0..trouble.left_out { town.break_up((trouble.closure + k) % 4 + 1) }
  run_checked(edit town, (25 + trouble.lead / 2) * minute)
  ahead = town.trucks
    .filter(truck => truck.job is :loading | :delivering)
    .flat_map(truck => journey.route_of(truck, town)?.path_from(truck.next, town.land) else [])
  if choose(trouble.closure, ahead) is some(closed) {
    _ = town.toggle_closure(closed) catch _ {}
  }

  run_checked(edit town, trouble.wait * minute)
  if trouble.lot is some(pick) {
    lots = town.land.tiles_with(:bare)
      .map(plant.lot_around)
      .filter(
        lot => town.land.can_build(lot) and lot.border().any(beside => town.land.has_road(beside))
      )
    _ = town.build_plant(lots[pick % lots.size]) catch _ {}
  }

  town
}

// The seams, both made and foreseen, of each slab that's begun and fully booked.
fn seams_in_sight(town: Town) -> Map<Int, Int> {
  booked =
    town.sites.keys().filter(id => town.slab(id).is_begun() and town.works.shortfall(id) == 0)
  Map.of(booked, id => {
    dry_at = town.slab(id).last_placed_at() else panic("it's bare")
    (id, town.slab(id).seams() + planner.seams_in(forecast.chain_for(id, town), dry_at))
  })
}

// A seam can come into sight late, when a bare slab's trucks are found to be waiting or a pump
// moves. After that, the pours have to turn out as well as was foreseen.
pub fn expect_no_needless_seam(edit town: Town) {
  dispatcher.review(edit town)
  expect_no_better_trip(town)
  while not town.pumps_to_move.is_empty() { run_checked(edit town, 1) }
  run_checked(edit town, 2 * minute - town.now() % minute)
  dispatcher.review(edit town)
  expect_no_better_trip(town)

  foreseen = seams_in_sight(town)
  run_to_the_end(edit town)
  expect foreseen.all((id, seams) => town.slab(id).seams() <= seams)
}

fn expect_no_better_trip(town: Town) {
  for id, seams in seams_in_sight(town) {
    if seams > town.slab(id).seams() { expect hindsight.better_trip(id, seams, town) is none }
  }
}

test "a pour gets no seam that one spare truck could have prevented" (troubles: [Trouble; 4]) {
  set_time_limit(5m)
  for trouble in troubles {
    var town = town_in(trouble)
    expect_no_needless_seam(edit town)
  }
}

test "a booking is put back by itself, if that closes the pause after it" {
  var town = town_in(Trouble { left_out: 0, lead: 18, closure: 0, wait: 0, lot: 48 })
  run_to_the_end(edit town)
  expect town.slab(2).is_finished() and town.slab(2).seams() == 0
}

test "a truck that's only free sooner is booked to queue, and fills the slab before a seam" {
  var town = town_in(Trouble { left_out: 0, lead: 116, closure: 148, wait: 0, lot: none })
  make(:block_truck(148), edit town)
  dispatcher.review(edit town)
  expect town.works.diary.trips.any((_, trip) => trip.slab == 2 and trip.wait > 0)
  expect_no_needless_seam(edit town)
}

test "a load that's booked between two seams is put back to join the rest, which leaves one" {
  var town = town_in(Trouble { left_out: 1, lead: 10, closure: 161, wait: 2, lot: none })
  play([(:outline(161, 3, 3), 2), (:toggle_gate(20), 5), (:pave(168, 35, 11), 2)], edit town)
  make(:toggle(196), edit town)
  expect_no_needless_seam(edit town)
  expect town.slab(1).is_finished() and town.slab(1).seams() == 1
}

// ## Orders

// Changes one setting of an unfinished slab, which is most often one that's about to begin.
pub fn reorder(edit town: Town, edit rng: Rng) {
  unfinished = town.sites.keys().filter(id => not town.slab(id).is_finished())
  due = unfinished.filter(id => town.is_running(id) and not town.slab(id).is_begun())
  id = rng.choice(unfinished + due + due) else return
  match rng.below(8) {
    0 => orders.set_start(id, :held, edit town)
    1 => orders.set_start(id, :soon, edit town)
    2..=4 => orders.set_start(id, :at(order.times_after(town.now())[rng.below(6)]), edit town)
    5 => orders.set_plant(id, none, edit town)
    else => orders.set_plant(id, rng.choice(town.plants.keys()), edit town)
  }
}

pub fn any_move(edit rng: Rng) -> Move {
  (pick, x, y) = (rng.below(200), rng.below(36), rng.below(24))
  match rng.below(10) {
    0..=2 => :block_truck(pick)
    3..=5 => :open_roads
    6 => :toggle_gate(pick)
    7 => :pave(pick, x, y)
    8 => :build_plant(x, y)
    else => :clear_plot(pick)
  }
}

// A town where orders have been changed again and again, among closures and new slabs.
fn town_with_orders(seed: Int) -> Town {
  var town = busy_town(), rng = random.new(seed)
  for _ in 0..30 {
    run_checked(edit town, rng.below(3) * rng.below(10 * minute))
    match rng.below(6) {
      0 => _ = outline_anywhere(edit town, edit rng)
      1 | 2 => _ = make(any_move(edit rng), edit town) catch _ {}
      else => _ = reorder(edit town, edit rng) catch _ {}
    }

    dispatcher.review(edit town)
  }

  town
}

// This looks at the slabs themselves. An order is fixed once its slab is begun, or else loosened.
pub fn expect_poured_as_ordered(town: Town) {
  for id, slab in town.works.slabs {
    given = town.order_of(id)
    expect slab.units.all(
      unit => given.start != :held
        and unit.placed_at >= (given.set_time() else 0)
        and (given.plant is none or given.plant == plant.of_truck(unit.truck))
    )
  }
}

fn expect_orders_met(seed: Int) {
  var town = town_with_orders(seed)
  bare = town.sites.keys().filter(id => not town.slab(id).is_begun())
  run_to_the_end(edit town)
  expect bare.all(id => town.slab(id).seams() == 0)

  open_roads(edit town)
  run_to_the_end(edit town)
  expect_poured_as_ordered(town)
}

test "however orders are changed, each pour that can be is finished as ordered, and begun soundly" (
  seed: u32,
) {
  set_time_limit(5m)
  expect_orders_met(seed)
}

fn expect_no_gain_from_holding(seed: Int) {
  town = town_with_orders(seed)
  for id in town.sites.keys().filter(each_id => not town.slab(each_id).is_begun()) {
    given = town.order_of(id)
    if (given.set_time() else 0) <= town.now() { continue }
    for only in town.plants.keys().filter(plant => given.plant != plant) {
      var changed = copy town
      choose_plant(edit changed, only, slab: id)
      afresh = forecast.chain_for(id, held_and_set_again(id, copy changed))
      expect afresh.is_empty() or changed.works.shortfall(id) == 0
      expect changed.is_running(id)
        or not planner.is_before(afresh, forecast.chain_for(id, changed))
    }
  }
}

test "among late pours too, a set start gains nothing by being held after a change of plant" (
  seed: u32,
) {
  set_time_limit(5m)
  expect_no_gain_from_holding(seed)
}

test "whether another plant could save a pour goes by where its pump is about to move" {
  for (seed, slab, could_be_saved) in [(606, 3, true), (3182, 4, false)] {
    var town = town_with_orders(seed), rng = random.new(seed)
    make(:block_truck(rng.below(200)), edit town)
    dispatcher.review(edit town)
    expect town.pumps_to_move == [slab]
    expect orders.could_any_plant_save(slab, town) == could_be_saved

    var opened = copy town
    orders.set_plant(slab, none, edit opened)
    run_to_the_end(edit town)
    run_to_the_end(edit opened)
    expect opened.slab(slab).is_finished() and opened.slab(slab).seams() == 0
    expect (town.slab(slab).is_finished() and town.slab(slab).seams() == 0) != could_be_saved
  }
}

// Most of the slabs are set for the next five hours, so that they compete for trucks.
pub fn town_with_set_times(edit rng: Rng) -> Town {
  var town = opening.new_town(0)
  for _ in 0..8 {
    id = outline_anywhere(edit town, edit rng) else continue
    if rng.below(2) == 0 { orders.set_plant(id, rng.below(2), edit town) }
    if rng.below(4) > 0 {
      orders.set_start(id, :at(order.times_after(town.now())[rng.below(20)]), edit town)
    }

    run_checked(edit town, rng.below(5 * minute))
  }

  dispatcher.review(edit town)
  town
}

// When each slab that has a set time was begun, or is booked to be.
pub fn starts_in(town: Town) -> Map<Int, Int> {
  var starts = Map<Int, Int>()
  for id in town.sites.keys().filter(each_id => town.order_of(each_id).set_time() is not none) {
    booked_at = forecast.chain_for(id, town).first()?.pour_at
    starts[id] = town.slab(id).units.first()?.placed_at else booked_at else continue
  }

  starts
}
