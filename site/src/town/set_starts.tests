// A slab that's booked for a set time keeps its start, unless it can have a sooner one.
import random
import ../rules/timing { minute }
import ./dispatcher
import ./inspector { run_checked, run_to, run_to_the_end }
import ./orders
import ./random_play { starts_in, town_with_set_times }
import ./samples { at, outline_anywhere, plot, quiet_afternoon, tile }

fn expect_starts_kept(seed: Int) {
  var rng = random.new(seed)
  var town = town_with_set_times(edit rng)
  var promised = starts_in(town)
  for _ in 0..12 {
    if rng.below(4) == 0 and rng.choice(town.sites.keys()) is some(id) {
      town.break_up(id)
    } else {
      town.holds_new_slabs = rng.below(5) == 0
      _ = outline_anywhere(edit town, edit rng)
    }

    run_checked(edit town, 1 + rng.below(30 * minute))
    starts = starts_in(town)
    expect promised.all((id, tick) => not town.sites.has(id) or starts[id] <= tick)
    promised = starts
  }

  run_to_the_end(edit town)
  expect promised.all((id, tick) => town.slab(id).units[0].placed_at == tick)
  expect town.works.slabs.all((_, slab) => slab.seams() == 0)
}

test "a slab with a set time starts no later than it's booked to, whatever is outlined or cleared" (
  seed: u32,
) {
  set_time_limit(5m)
  expect_starts_kept(seed)
}

test "a set start isn't put back when a pour that has trucks out is cleared" {
  expect_starts_kept(29)
}

test "a pump that's booked for a set time moves for a new road, and not for a new slab" {
  var town = quiet_afternoon()
  town.break_up(3)
  across = town.outline_slab(plot(17, 8, 3, 2), true)
  slab = town.outline_slab(plot(17, 3, 3, 4), true)
  orders.set_start(slab, :at(at(18, 0)), edit town)
  run_to(edit town, at(16, 0))
  booked = forecast.chain_for(slab, town)
  expect town.sites[slab].gate() == tile(19, 7) and town.slab(across).is_finished()

  // The road by its middle is free now, since the slab across the street is finished.
  _ = town.outline_slab(plot(6, 13, 2, 2), true)
  dispatcher.review(edit town)
  expect town.sites[slab].gate() == tile(19, 7) and forecast.chain_for(slab, town) == booked

  town.pave(tile(20, 6).path_to(tile(20, 4)))
  dispatcher.review(edit town)
  expect town.sites[slab].gate() != tile(19, 7) and starts_in(town)[slab] == at(18, 0)
}

test "a slab that's booked later than it asked moves up when trucks are freed" {
  var town = quiet_afternoon()
  (long, slab) =
    (town.outline_slab(plot(29, 13, 7, 3), true), town.outline_slab(plot(17, 3, 3, 4), true))
  for (id, tick) in [(long, at(15, 0)), (slab, at(16, 0))] {
    orders.set_plant(id, 0, edit town)
    orders.set_start(id, :at(tick), edit town)
  }

  run_to(edit town, at(14, 5))
  expect starts_in(town)[slab] > at(17, 0)
  town.break_up(long)
  dispatcher.review(edit town)
  expect starts_in(town)[slab] == at(16, 0)
}
