// The moves and the checks that the random tests share. They play the opening town roughly.
import random { Rng }
import ../rules/order
import ../rules/timing { minute }
import ./dispatcher
import ./forecast
import ./grid { Tile }
import ./hindsight
import ./inspector { run_checked, run_to_the_end }
import ./journey
import ./opening
import ./orders
import ./planner
import ./plant
import ./samples { outline_anywhere, plot, tile }
import ./town { Town }
import ./truck { Truck }

pub type X = Int where -1 <= it <= 36
pub type Y = Int where -1 <= it <= 24
pub type Length = Int where 1 <= it <= 6
pub type Pick = Int where 0 <= it < 200
pub type Minutes = Int where 0 <= it <= 45

// A Pick chooses one of the roads, since a random tile seldom has one.
pub type Move =
  | outline(Pick, Length, Length)
  | toggle(Pick)
  | dig_up(Pick)
  | pave(Pick, X, Y)
  | build_plant(X, Y)
  | clear(X, Y)
  | block_truck(Pick)
  | toggle_gate(Pick)
  | clear_plot(Pick)
  | open_roads

fn road(pick: Pick, town: Town) -> Tile {
  roads = town.land.tiles_with(:road) + town.land.tiles_with(:closed_road)
  roads[pick * 7 % roads.size]
}

pub fn choose<T: Copy>(pick: Pick, choices: [T]) -> T? {
  if choices.is_empty() { none } else { choices[pick % choices.size] }
}

// The tiles that these trucks have still to drive, as far as the first barrier.
pub fn roads_ahead_of(trucks: [Truck], town: Town) -> List<Tile> {
  trucks.flat_map(truck => journey.route_of(truck, town)?.path_from(truck.next, town.land) else [])
}

pub fn make(move: Move, edit town: Town) {
  match move {
    :outline(pick, width, height) => {
      beside = road(pick, town)
      _ = town.outline_slab(plot(beside.x + 1, beside.y + 1, width, height), true)
    }
    :toggle(pick) => town.toggle_closure(road(pick, town))
    :dig_up(pick) => town.clear(road(pick, town))
    :pave(pick, x, y) => town.pave(road(pick, town).path_to(tile(x, y)))
    :build_plant(x, y) => town.build_plant(plant.lot_around(tile(x, y)))
    :clear(x, y) => town.clear(tile(x, y))
    :block_truck(pick) => {
      ahead = roads_ahead_of(town.trucks.filter(truck => truck.is_on_road()), town)
      town.toggle_closure(choose(pick, ahead) else return)
    }
    :toggle_gate(pick) => {
      gates = town.plants.map((_, built) => built.gate())
        + town.sites.filter_map((_, site) => site.gate())
      town.toggle_closure(choose(pick, gates) else return)
    }
    :clear_plot(pick) => {
      plots = town.plants.map((_, built) => built.plot) + town.sites.map((_, site) => site.plot)
      town.clear((choose(pick, plots) else return).tiles()[0])
    }
    :open_roads => open_roads(edit town)
  }
}

pub fn open_roads(edit town: Town) {
  for closed in town.land.tiles_with(:closed_road) { town.toggle_closure(closed) }
}

pub fn play(moves: [(Move, Minutes)], edit town: Town) {
  for (move, minutes) in moves {
    _ = make(move, edit town) catch _ {}

    // The page has the dispatcher answer a player at once, but not the council.
    if minutes % 2 == 0 { dispatcher.review(edit town) }
    run_checked(edit town, minutes * minute)
  }
}

// Changes one setting of an unfinished slab, which is most often one that's about to begin.
pub fn reorder(edit town: Town, edit rng: Rng) {
  unfinished = town.sites.keys().filter(id => not town.slab(id).is_finished())
  due = unfinished.filter(id => town.is_running(id) and not town.slab(id).is_begun())
  id = rng.choice(unfinished + due + due) else return
  match rng.below(8) {
    0 => orders.set_start(id, :held, edit town)
    1 => orders.set_start(id, :soon, edit town)
    2..=4 => orders.set_start(id, :at(order.times_after(town.now())[rng.below(6)]), edit town)
    5 => orders.set_plant(id, none, edit town)
    else => orders.set_plant(id, rng.choice(town.plants.keys()), edit town)
  }
}

pub fn any_move(edit rng: Rng) -> Move {
  (pick, x, y) = (rng.below(200), rng.below(36), rng.below(24))
  match rng.below(10) {
    0..=2 => :block_truck(pick)
    3..=5 => :open_roads
    6 => :toggle_gate(pick)
    7 => :pave(pick, x, y)
    8 => :build_plant(x, y)
    else => :clear_plot(pick)
  }
}

// Most of the slabs are set for the next five hours, so that they compete for trucks.
pub fn town_with_set_times(edit rng: Rng) -> Town {
  var town = opening.new_town(0)
  for _ in 0..8 {
    id = outline_anywhere(edit town, edit rng) else continue
    if rng.below(2) == 0 { orders.set_plant(id, rng.below(2), edit town) }
    if rng.below(4) > 0 {
      orders.set_start(id, :at(order.times_after(town.now())[rng.below(20)]), edit town)
    }

    run_checked(edit town, rng.below(5 * minute))
  }

  dispatcher.review(edit town)
  town
}

// ## What has to come of it

// When each slab that has a set time was begun, or is booked to be.
pub fn starts_in(town: Town) -> Map<Int, Int> {
  var starts = Map<Int, Int>()
  for id in town.sites.keys().filter(each_id => town.order_of(each_id).set_time() is not none) {
    booked_at = forecast.chain_for(id, town).first()?.pour_at
    starts[id] = town.slab(id).units.first()?.placed_at else booked_at else continue
  }

  starts
}

// The seams, both made and foreseen, of each slab that's begun and fully booked.
fn seams_in_sight(town: Town) -> Map<Int, Int> {
  booked =
    town.sites.keys().filter(id => town.slab(id).is_begun() and town.works.shortfall(id) == 0)
  Map.of(booked, id => {
    dry_at = town.slab(id).last_placed_at() else panic("it's bare")
    (id, town.slab(id).seams() + planner.seams_in(forecast.chain_for(id, town), dry_at))
  })
}

// A seam can come into sight late, when a bare slab's trucks are found to be waiting or a pump
// moves. After that, the pours have to turn out as well as was foreseen.
pub fn expect_no_needless_seam(edit town: Town) {
  dispatcher.review(edit town)
  expect_no_better_trip(town)
  while not town.pumps_to_move.is_empty() { run_checked(edit town, 1) }
  run_checked(edit town, 2 * minute - town.now() % minute)
  dispatcher.review(edit town)
  expect_no_better_trip(town)

  foreseen = seams_in_sight(town)
  run_to_the_end(edit town)
  expect foreseen.all((id, seams) => town.slab(id).seams() <= seams)
}

fn expect_no_better_trip(town: Town) {
  for id, seams in seams_in_sight(town) {
    if seams > town.slab(id).seams() { expect hindsight.better_trip(id, seams, town) is none }
  }
}

// This looks at the slabs themselves. An order is fixed once its slab is begun, or else loosened.
pub fn expect_poured_as_ordered(town: Town) {
  for id, slab in town.works.slabs {
    given = town.order_of(id)
    expect slab.units.all(
      unit => given.start != :held
        and unit.placed_at >= (given.set_time() else 0)
        and (given.plant is none or given.plant == plant.of_truck(unit.truck))
    )
  }
}
