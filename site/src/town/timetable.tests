// A slab that's booked for a set time keeps its start, and no order makes a start needlessly late.
import random { Rng }
import ../rules/order
import ../rules/timing { hour, indefinitely, minute }
import ./dispatcher
import ./inspector { run_checked, run_to, run_to_the_end }
import ./orders
import ./player { booked_start, choose_plant, held_and_set_again }
import ./random_play { starts_in, town_with_set_times }
import ./samples { at, outline_anywhere, plot, quiet_afternoon, tile }

fn expect_starts_kept(seed: Int) {
  var rng = random.new(seed)
  var town = town_with_set_times(edit rng)
  var promised = starts_in(town)
  for _ in 0..12 {
    if rng.below(4) == 0 and rng.choice(town.sites.keys()) is some(id) {
      town.break_up(id)
    } else {
      town.holds_new_slabs = rng.below(5) == 0
      _ = outline_anywhere(edit town, edit rng)
    }

    run_checked(edit town, 1 + rng.below(30 * minute))
    starts = starts_in(town)
    expect promised.all((id, tick) => not town.sites.has(id) or starts[id] <= tick)
    promised = starts
  }

  run_to_the_end(edit town)
  expect promised.all((id, tick) => town.slab(id).units[0].placed_at == tick)
  expect town.works.slabs.all((_, slab) => slab.seams() == 0)
}

test "a slab with a set time starts no later than it's booked to, whatever is outlined or cleared" (
  seed: u32,
) {
  set_time_limit(5m)
  expect_starts_kept(seed)
}

test "a set start isn't put back when a pour that has trucks out is cleared" {
  expect_starts_kept(29)
}

test "a pump that's booked for a set time moves for a new road, and not for a new slab" {
  var town = quiet_afternoon()
  town.break_up(3)
  across = town.outline_slab(plot(17, 8, 3, 2), true)
  slab = town.outline_slab(plot(17, 3, 3, 4), true)
  orders.set_start(slab, :at(at(18, 0)), edit town)
  run_to(edit town, at(16, 0))
  booked = forecast.chain_for(slab, town)
  expect town.sites[slab].gate() == tile(19, 7) and town.slab(across).is_finished()

  // The road by its middle is free now, since the slab across the street is finished.
  _ = town.outline_slab(plot(6, 13, 2, 2), true)
  dispatcher.review(edit town)
  expect town.sites[slab].gate() == tile(19, 7) and forecast.chain_for(slab, town) == booked

  town.pave(tile(20, 6).path_to(tile(20, 4)))
  dispatcher.review(edit town)
  expect town.sites[slab].gate() != tile(19, 7) and starts_in(town)[slab] == at(18, 0)
}

test "a slab that's booked later than it asked moves up when trucks are freed" {
  var town = quiet_afternoon()
  (long, slab) =
    (town.outline_slab(plot(29, 13, 7, 3), true), town.outline_slab(plot(17, 3, 3, 4), true))
  for (id, tick) in [(long, at(15, 0)), (slab, at(16, 0))] {
    orders.set_plant(id, 0, edit town)
    orders.set_start(id, :at(tick), edit town)
  }

  run_to(edit town, at(14, 5))
  expect starts_in(town)[slab] > at(17, 0)
  town.break_up(long)
  dispatcher.review(edit town)
  expect starts_in(town)[slab] == at(16, 0)
}

// ## Choosing a plant

// A slab that was on hold is let go, with the other slabs' bookings and its pump just as they are.
fn start_if_ordered(slab: Int, given: order.Order, take town: Town) -> Int {
  expect town.works.set_order(slab, given)
  booking.book_pour(slab, edit town)
  booked_start(town, slab: slab)
}

fn expect_any_plant_soonest(seed: Int) {
  var rng = random.new(seed)
  var town = town_with_set_times(edit rng)
  _ = town.build_plant(plot(rng.below(32), rng.below(20), 4, 4)) catch _ {}
  town.holds_new_slabs = true
  for _ in 0..4 {
    run_checked(edit town, rng.below(60 * minute))
    id = outline_anywhere(edit town, edit rng) else return
    dispatcher.review(edit town)
    for start in [order.Start.soon, :at(order.times_after(town.now())[rng.below(8)])] {
      from_any = start_if_ordered(id, order.Order { start }, town)
      for only, _ in town.plants {
        expect from_any <= start_if_ordered(id, order.Order { start, plant: only }, town)
      }
    }
  }
}

test "with the same pump and trucks, any plant never books a later start than one plant would" (
  seed: u32,
) {
  set_time_limit(5m)
  expect_any_plant_soonest(seed)
}

fn is_about_to_begin(slab: Int, town: Town) -> Bool {
  town.is_running(slab)
    and not town.slab(slab).is_begun()
    and (town.order_of(slab).set_time() else 0) > town.now()
}

fn expect_no_wait_for_new_plant(slab: Int, only: Int?, take town: Town) {
  changed_at = town.now()
  choose_plant(edit town, only, slab: slab)
  afresh = booked_start(held_and_set_again(slab, copy town), slab: slab)
  if afresh == indefinitely { return }
  expect town.works.shortfall(slab) == 0 and town.sites[slab].holdup is none

  run_to(edit town, max(changed_at + hour, afresh))
  expect town.slab(slab).units.any(unit => unit.mixed_at <= changed_at or unit.placed_at <= afresh)
}

fn expect_plant_changes_answered(seed: Int) {
  var rng = random.new(seed)
  var town = town_with_set_times(edit rng)
  for _ in 0..20 {
    run_checked(edit town, rng.below(30 * minute))
    id = rng.choice(town.sites.keys().filter(each_id => is_about_to_begin(each_id, town)))
      else continue
    for only in [none, some(0), some(1)] {
      if only != town.order_of(id).plant { expect_no_wait_for_new_plant(id, only, town) }
    }
  }
}

test "after a change of plant, a set start is booked at once, and isn't kept waiting by a lost load" (
  seed: u32,
) {
  set_time_limit(5m)
  expect_plant_changes_answered(seed)
}

test "a pump that had stayed put for a set time moves, if the slab's new plant can then start sooner" {
  expect_plant_changes_answered(30)
}
