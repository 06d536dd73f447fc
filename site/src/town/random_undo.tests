// Slabs are cleared and brought back at random, among closures and orders.
import random { Rng }
import ../rules/timing { minute }
import ../rules/works
import ./dispatcher
import ./forecast
import ./inspector { run_checked, run_to_the_end }
import ./planner
import ./random_play {
  any_move, expect_no_needless_seam, expect_poured_as_ordered, make, reorder, starts_in,
  town_with_set_times,
}
import ./report
import ./samples { busy_town, outline_anywhere }
import ./town { Town }
import ./undo

// Clears one or two slabs, which are most often running, and returns their numbers.
fn clear_some(edit town: Town, edit rng: Rng) -> List<Int> {
  all = town.sites.keys()
  running = all.filter(id => town.is_running(id))
  picked = List
    .filled_by(1 + rng.below(4) / 3, _ => rng.choice(all + running + running))
    .filter_map(id => id)
  undo.clear_along(picked.map(id => town.sites[id].plot.tiles()[0]), edit town)
  dispatcher.review(edit town)
  town.cleared.keys()
}

// A town that's been played for a while, with orders and perhaps a closure.
fn town_to_clear(edit rng: Rng) -> Town {
  var town = busy_town()
  for _ in 0..8 {
    run_checked(edit town, rng.below(20 * minute))
    match rng.below(8) {
      0..=2 => _ = outline_anywhere(edit town, edit rng)
      3 => _ = make(any_move(edit rng), edit town) catch _ {}
      else => _ = reorder(edit town, edit rng) catch _ {}
    }

    dispatcher.review(edit town)
  }

  town
}

// The running pours that are fully booked with no seam ahead, and aren't about to be found late.
fn pours_on_time(town: Town) -> List<Int> {
  var checked = copy town
  retimed = forecast.update(edit checked)
  town.sites.keys().filter(
    id => town.is_running(id)
      and not retimed.has(id)
      and checked.works.shortfall(id) == 0
      and not forecast.is_seam_ahead(id, town)
  )
}

fn pour_times(slab: Int, town: Town) -> List<(Int, Int)> {
  forecast.chain_for(slab, town).map(trip => (trip.truck, trip.pour_at))
}

fn expect_refit_to_be_sound(seed: Int) {
  var rng = random.new(seed)
  var town = town_to_clear(edit rng)
  was = copy town
  slabs = clear_some(edit town, edit rng)
  for _ in 0..rng.below(4) {
    run_checked(edit town, rng.below(1 + rng.below(30 * minute)))
    match rng.below(4) {
      0 => _ = make(any_move(edit rng), edit town) catch _ {}
      1 => _ = reorder(edit town, edit rng) catch _ {}
      else => _ = outline_anywhere(edit town, edit rng)
    }

    dispatcher.review(edit town)
  }

  (before, others) = (copy town, pours_on_time(town))
  undo.refit(edit town) catch _ { return }

  expect slabs.all(id => town.slab(id) == was.slab(id) and town.order_of(id) == was.order_of(id))
  expect others.all(id => pour_times(id, town) == pour_times(id, before))

  bare = town.sites.keys().filter(id => not town.slab(id).is_begun())
  expect_no_needless_seam(edit town)
  expect bare.all(id => town.slab(id).seams() == 0)
  expect others.all(id => town.slab(id).seams() == before.slab(id).seams())
  expect slabs.all(id => town.slab(id).units[..was.slab(id).units.size] == was.slab(id).units)
  expect_poured_as_ordered(town)
}

test "whenever a slab is brought back, it's finished if it can be, and no running pour suffers" (
  seed: u32,
) {
  set_time_limit(5m)
  expect_refit_to_be_sound(seed)
}

fn expect_same_pours(town: Town, other: Town) {
  expect town.works.slabs == other.works.slabs and town.works.loads == other.works.loads
  expect town.works.diary.trips == other.works.diary.trips and town.trucks == other.trucks
}

fn expect_rewind_to_leave_no_trace(seed: Int) {
  var rng = random.new(seed)
  var town = town_to_clear(edit rng)

  // The dispatcher doesn't answer the council at once, so the last closure may be news to it.
  for _ in 0..rng.below(3) {
    run_checked(edit town, rng.below(10 * minute))
    _ = make(:block_truck(rng.below(200)), edit town) catch _ {}
  }

  var untouched = copy town
  _ = clear_some(edit town, edit rng)
  undo.bring_back(edit town)
  expect report.cards_in(town) == report.cards_in(untouched)
  for _ in 0..12 {
    expect_same_pours(town, untouched)
    run_checked(edit town, 15 * minute)
    run_checked(edit untouched, 15 * minute)
  }
}

test "whatever state a town is in, clearing slabs and undoing at once changes no pour" (seed: u32) {
  set_time_limit(5m)
  expect_rewind_to_leave_no_trace(seed)
}

fn expect_refit_to_restore_bookings(seed: Int) {
  var rng = random.new(seed)
  var town = town_to_clear(edit rng)
  (was, on_time) = (copy town, pours_on_time(town))
  slabs = clear_some(edit town, edit rng)
  is_promised = town.sites.keys().any(
    id => town.order_of(id).set_time() is not none and pour_times(id, town) != pour_times(id, was)
  )
  undo.refit(edit town)
  if is_promised or on_time != was.sites.keys().filter(id => was.is_running(id)) { return }
  for id in slabs {
    (chain, had) = (forecast.chain_for(id, town), forecast.chain_for(id, was))

    // At any change to the land, a waiting slab's pump may move, and a late set start may move up.
    is_sooner = was.order_of(id).set_time() is not none and planner.is_before(chain, had)
    is_moved = is_sooner or town.sites[id].gate() != was.sites[id].gate()
    if was.is_running(id) or (not had.is_empty() and not is_moved) { expect chain == had }
  }
}

test "an undo after a change gives back every booking, unless a pour is late or a set start has moved" (
  seed: u32,
) {
  set_time_limit(5m)
  expect_refit_to_restore_bookings(seed)
}

test "a recalled load doesn't cost its truck the bookings that come after it" {
  for seed in [0, 17] { expect_refit_to_restore_bookings(seed) }
}

// ## Set starts

fn is_too_late_to_finish(load: works.Load, town: Town) -> Bool {
  not load.is_written_off
    and load.units_in_time(town.works.diary.trips[load.trip], town.now()) < load.units
}

fn expect_starts_kept_through_refit(seed: Int) {
  var rng = random.new(seed)
  var town = town_with_set_times(edit rng)
  for _ in 0..6 {
    run_checked(edit town, rng.below(30 * minute))
    id = rng.choice(town.sites.keys()) else return
    if town.slab(id).is_begun() and town.is_running(id) { continue }
    undo.clear_along(town.sites[id].plot.tiles(), edit town)
    dispatcher.review(edit town)
    run_checked(edit town, rng.below(2) * rng.below(20 * minute))

    promised = starts_in(town)
    undo.refit(edit town)
    expect promised.all((other, tick) => starts_in(town)[other] <= tick)

    // A start is only promised while nothing is late.
    if town.works.loads.any((_, load) => is_too_late_to_finish(load, town)) { return }
    run_checked(edit town, 2 * minute)
    expect promised.all((other, tick) => starts_in(town)[other] <= tick)
  }

  promised = starts_in(town)
  run_to_the_end(edit town)
  expect promised.all((id, tick) => town.slab(id).units[0].placed_at <= tick)
}

test "a set start isn't put back when a bare or finished slab is brought back after a change" (
  seed: u32,
) {
  set_time_limit(5m)
  expect_starts_kept_through_refit(seed)
}

test "a bare slab that's brought back doesn't keep its loads waiting for trucks that it has lost" {
  for seed in [341, 371, 591] { expect_starts_kept_through_refit(seed) }
}
