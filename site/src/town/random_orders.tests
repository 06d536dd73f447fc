// Orders are given and changed at random, among closures and new slabs.
import random
import ../rules/order
import ../rules/timing { hour, indefinitely, minute }
import ./booking
import ./dispatcher
import ./forecast
import ./inspector { run_checked, run_to, run_to_the_end }
import ./orders
import ./planner
import ./player { booked_start, choose_plant, held_and_set_again }
import ./random_play {
  any_move, expect_poured_as_ordered, make, open_roads, reorder, town_with_set_times,
}
import ./samples { busy_town, outline_anywhere, plot }
import ./town { Town }

// A town where orders have been changed again and again, among closures and new slabs.
fn town_with_orders(seed: Int) -> Town {
  var town = busy_town(), rng = random.new(seed)
  for _ in 0..30 {
    run_checked(edit town, rng.below(3) * rng.below(10 * minute))
    match rng.below(6) {
      0 => _ = outline_anywhere(edit town, edit rng)
      1 | 2 => _ = make(any_move(edit rng), edit town) catch _ {}
      else => _ = reorder(edit town, edit rng) catch _ {}
    }

    dispatcher.review(edit town)
  }

  town
}

fn expect_orders_met(seed: Int) {
  var town = town_with_orders(seed)
  bare = town.sites.keys().filter(id => not town.slab(id).is_begun())
  run_to_the_end(edit town)
  expect bare.all(id => town.slab(id).seams() == 0)

  open_roads(edit town)
  run_to_the_end(edit town)
  expect_poured_as_ordered(town)
}

test "however orders are changed, each pour that can be is finished as ordered, and begun soundly" (
  seed: u32,
) {
  set_time_limit(5m)
  expect_orders_met(seed)
}

// ## Choosing a plant

// A slab that was on hold is let go, with the other slabs' bookings and its pump just as they are.
fn start_if_ordered(slab: Int, given: order.Order, take town: Town) -> Int {
  expect town.works.set_order(slab, given)
  booking.book_pour(slab, edit town)
  booked_start(town, slab: slab)
}

fn expect_any_plant_soonest(seed: Int) {
  var rng = random.new(seed)
  var town = town_with_set_times(edit rng)
  _ = town.build_plant(plot(rng.below(32), rng.below(20), 4, 4)) catch _ {}
  town.holds_new_slabs = true
  for _ in 0..4 {
    run_checked(edit town, rng.below(60 * minute))
    id = outline_anywhere(edit town, edit rng) else return
    dispatcher.review(edit town)
    for start in [order.Start.soon, :at(order.times_after(town.now())[rng.below(8)])] {
      from_any = start_if_ordered(id, order.Order { start }, town)
      for only, _ in town.plants {
        expect from_any <= start_if_ordered(id, order.Order { start, plant: only }, town)
      }
    }
  }
}

test "with the same pump and trucks, any plant never books a later start than one plant would" (
  seed: u32,
) {
  set_time_limit(5m)
  expect_any_plant_soonest(seed)
}

fn is_about_to_begin(slab: Int, town: Town) -> Bool {
  town.is_running(slab)
    and not town.slab(slab).is_begun()
    and (town.order_of(slab).set_time() else 0) > town.now()
}

fn expect_no_wait_for_new_plant(slab: Int, only: Int?, take town: Town) {
  changed_at = town.now()
  choose_plant(edit town, only, slab: slab)
  afresh = booked_start(held_and_set_again(slab, copy town), slab: slab)
  if afresh == indefinitely { return }
  expect town.works.shortfall(slab) == 0 and town.sites[slab].holdup is none

  run_to(edit town, max(changed_at + hour, afresh))
  expect town.slab(slab).units.any(unit => unit.mixed_at <= changed_at or unit.placed_at <= afresh)
}

fn expect_plant_changes_answered(seed: Int) {
  var rng = random.new(seed)
  var town = town_with_set_times(edit rng)
  for _ in 0..20 {
    run_checked(edit town, rng.below(30 * minute))
    id = rng.choice(town.sites.keys().filter(each_id => is_about_to_begin(each_id, town)))
      else continue
    for only in [none, some(0), some(1)] {
      if only != town.order_of(id).plant { expect_no_wait_for_new_plant(id, only, town) }
    }
  }
}

test "after a change of plant, a set start is booked at once, and isn't kept waiting by a lost load" (
  seed: u32,
) {
  set_time_limit(5m)
  expect_plant_changes_answered(seed)
}

test "a pump that had stayed put for a set time moves, if the slab's new plant can then start sooner" {
  expect_plant_changes_answered(30)
}

fn expect_no_gain_from_holding(seed: Int) {
  town = town_with_orders(seed)
  for id in town.sites.keys().filter(each_id => not town.slab(each_id).is_begun()) {
    given = town.order_of(id)
    if (given.set_time() else 0) <= town.now() { continue }
    for only in town.plants.keys().filter(plant => given.plant != plant) {
      var changed = copy town
      choose_plant(edit changed, only, slab: id)
      afresh = forecast.chain_for(id, held_and_set_again(id, copy changed))
      expect afresh.is_empty() or changed.works.shortfall(id) == 0
      expect changed.is_running(id)
        or not planner.is_before(afresh, forecast.chain_for(id, changed))
    }
  }
}

test "among late pours too, a set start gains nothing by being held after a change of plant" (
  seed: u32,
) {
  set_time_limit(5m)
  expect_no_gain_from_holding(seed)
}

test "whether another plant could save a pour goes by where its pump is about to move" {
  for (seed, slab, could_be_saved) in [(606, 3, true), (3182, 4, false)] {
    var town = town_with_orders(seed), rng = random.new(seed)
    make(:block_truck(rng.below(200)), edit town)
    dispatcher.review(edit town)
    expect town.pumps_to_move == [slab]
    expect orders.could_any_plant_save(slab, town) == could_be_saved

    var opened = copy town
    orders.set_plant(slab, none, edit opened)
    run_to_the_end(edit town)
    run_to_the_end(edit opened)
    expect opened.slab(slab).is_finished() and opened.slab(slab).seams() == 0
    expect (town.slab(slab).is_finished() and town.slab(slab).seams() == 0) != could_be_saved
  }
}
