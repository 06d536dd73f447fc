// The player orders pours, in the opening town at 14:00.
import ../rules/timing { hour }
import ./dispatcher
import ./grid { Plot }
import ./inspector { run_to, run_to_the_end }
import ./report
import ./samples { at, plot, quiet_afternoon }
import ./schedule

// The opening town has three slabs of its own.
const ours = 4

// As on the page, the dispatcher answers each of these at once.
fn outline(edit town: Town, where_to: Plot) -> Int {
  id = town.outline_slab(where_to, true) catch e { panic("{e.reason}") }
  dispatcher.review(edit town)
  id
}

fn choose_start(edit town: Town, start: Start, slab: Int = ours) {
  set_start(slab, start, edit town)
  dispatcher.review(edit town)
}

// It takes 48 units.
fn with_the_slab(is_held: Bool = false) -> Town {
  var town = quiet_afternoon()
  town.holds_new_slabs = is_held
  _ = outline(edit town, plot(17, 3, 3, 4))
  town
}

fn card(town: Town, slab: Int = ours) -> report.Pour {
  report.pours_in(town).first_where(pour => pour.id == slab) else panic("it has no card")
}

// Runs to the end, and returns the slab's units, its seams, and all the units that went back.
fn outcome(edit town: Town, slab: Int = ours) -> (Int, Int, Int) {
  run_to_the_end(edit town)
  (town.slab(slab).units.size, town.slab(slab).seams(), town.works.returned)
}

// The truck of each load, and when it placed its first unit.
fn loads(town: Town, slab: Int = ours) -> List<(Int, Int)> {
  town.slab(slab).bands().map(band => (band.first.truck, band.first.placed_at))
}

// ## On hold

test "a slab that begins held has nothing booked or mixed until it's let go" {
  var town = with_the_slab(is_held: true)
  mixed = town.works.mixed
  expect card(town).status == "On hold" and card(town).mood == :waiting
  expect schedule.rows_in(town).all(row => row.bars.is_empty())
  run_to(edit town, at(15, 0))
  expect town.works.mixed == mixed

  choose_start(edit town, :soon)
  expect card(town).status == "Booked to start at 15:23"
  expect outcome(edit town) == (48, 0, 0) and loads(town)[0] == (6, at(15, 23, 15))
}

test "only the player's slabs begin held, and they say so whatever else they lack" {
  var town = with_the_slab(is_held: true)
  councils = town.outline_slab(plot(23, 13, 4, 3), false)
  roadless = outline(edit town, plot(1, 0, 3, 3))
  expect card(town, slab: councils).status == "Booked to start at 14:17"
  expect card(town, slab: roadless).status == "On hold"

  choose_start(edit town, :soon, slab: roadless)
  expect card(town, slab: roadless).status == "Needs a road beside it"
}

test "a load that's mixed goes back when its slab is put on hold" {
  var town = with_the_slab()
  mixed = town.works.mixed
  run_to(edit town, at(14, 10))
  expect town.works.loads[6].mixed_at == at(14, 0, 15)

  choose_start(edit town, :held)
  expect card(town).status == "On hold"
  run_to(edit town, at(16, 0))
  expect town.works.mixed == mixed + 8 and town.sites[ours].returned == 8

  choose_start(edit town, :soon)
  expect outcome(edit town) == (48, 0, 8)
}

test "a slab can be held at any tick until its first unit is placed, and not after" {
  for tick in at(14, 0)..at(14, 23, 15) by 3 {
    var town = with_the_slab()
    run_to(edit town, tick)
    carried = town.works.carried()
    choose_start(edit town, :held)
    choose_start(edit town, :soon)
    expect outcome(edit town) == (48, 0, carried)
  }

  var begun = with_the_slab()
  run_to(edit begun, at(14, 23, 15))
  expect set_start(ours, :held, edit begun) fails Refusal.pour_begun
  expect outcome(edit begun) == (48, 0, 0)
}
