// A load doesn't expire behind a fresher one, where letting it go first would save a seam.
import ./dispatcher
import ./inspector { run_to, run_to_the_end }
import ./samples { at, plot, quiet_morning, tile }
import ./town { Town }

// As on the page, the dispatcher answers at once.
fn toggle(edit town: Town, x: Int, y: Int) {
  town.toggle_closure(tile(x, y))
  dispatcher.review(edit town)
}

// Truck 1 has been sent the long way round to Ball court 2, and truck 2 is about to follow it.
fn ball_court_with_late_load() -> Town {
  var town = quiet_morning()
  run_to(edit town, at(10, 20))
  _ = town.outline_slab(plot(34, 12, 2, 7), true)
  run_to(edit town, at(10, 57))
  toggle(edit town, 5, 16)
  run_to(edit town, at(11, 14))
  town
}

fn seams(town: Town) -> List<Int> { [2, 3, 4].map(id => town.slab(id).seams()) }

test "opening a road again adds no seam, though a fresher load can then get there first" {
  var town = ball_court_with_late_load()
  toggle(edit town, 5, 16)
  run_to_the_end(edit town)
  expect town.works.slabs.all((_, slab) => slab.is_finished()) and seams(town) == [1, 0, 0]
  expect town.slab(2).units
      .count(unit => unit.truck == 1 and at(10, 46) <= unit.mixed_at < at(10, 47))
    == 8
  expect town.works.returned == 0
}
