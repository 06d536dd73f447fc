// What a player does to a town, and reads from it. As on the page, the dispatcher answers each step
// at once.
import ../rules/order { Start }
import ../rules/timing { indefinitely }
import ./dispatcher
import ./forecast
import ./grid { Plot }
import ./inspector { run_to_the_end }
import ./orders
import ./report
import ./samples { plot, quiet_afternoon, tile }
import ./town { Town }
import ./undo

// The opening town has three slabs of its own, and two plants.
pub const ours = 4
pub const amber = 0
pub const cobalt = 1

// ## Steps

// Any setting that's given is then chosen, the plant first.
pub fn outline(edit town: Town, where_to: Plot, start: Start? = none, only: Int? = none) -> Int {
  id = town.outline_slab(where_to, true)
  dispatcher.review(edit town)
  if only is not none { choose_plant(edit town, only, slab: id) }
  if start is some(chosen) { choose_start(edit town, chosen, slab: id) }
  id
}

pub fn choose_start(edit town: Town, start: Start, slab: Int = ours) {
  orders.set_start(slab, start, edit town)
  dispatcher.review(edit town)
}

pub fn choose_plant(edit town: Town, only: Int?, slab: Int = ours) {
  orders.set_plant(slab, only, edit town)
  dispatcher.review(edit town)
}

pub fn held_and_set_again(slab: Int, take town: Town) -> Town {
  for start in [Start.held, town.order_of(slab).start] {
    choose_start(edit town, start, slab: slab)
  }

  town
}

pub fn toggle(edit town: Town, x: Int, y: Int) {
  town.toggle_closure(tile(x, y))
  dispatcher.review(edit town)
}

pub fn draw_road(edit town: Town, from: (Int, Int), to: (Int, Int)) {
  town.pave(tile(from.0, from.1).path_to(tile(to.0, to.1)))
  dispatcher.review(edit town)
}

pub fn place_plant(edit town: Town, lot: Plot) {
  town.build_plant(lot)
  dispatcher.review(edit town)
}

pub fn clear_between(edit town: Town, from: (Int, Int), to: (Int, Int)) {
  undo.clear_along(tile(from.0, from.1).path_to(tile(to.0, to.1)), edit town)
  dispatcher.review(edit town)
}

pub fn clear_at(edit town: Town, x: Int, y: Int) { clear_between(edit town, (x, y), (x, y)) }

// The opening town at 14:00, with a slab of ours that takes 48 units.
pub fn with_the_slab(start: Start? = none, only: Int? = none) -> Town {
  var town = quiet_afternoon()
  _ = outline(edit town, plot(17, 3, 3, 4), start: start, only: only)
  town
}

// ## Readings

pub fn card(town: Town, slab: Int = ours) -> report.Card {
  report.cards_in(town).first_where(each_card => each_card.id == slab) else panic("it has no card")
}

// A slab that isn't booked is put off indefinitely.
pub fn booked_start(town: Town, slab: Int = ours) -> Int {
  forecast.chain_for(slab, town).first()?.pour_at else indefinitely
}

// The pauses between the loads that are expected at a slab.
pub fn pauses(slab: Int, town: Town) -> List<Int> {
  chain = forecast.chain_for(slab, town)
  List.filled_by(chain.size - 1, k => chain[k + 1].pour_at - chain[k].last_unit_at())
}

// The truck of each load, and when it placed its first unit.
pub fn loads(town: Town, slab: Int = ours) -> List<(Int, Int)> {
  town.slab(slab).bands().map(band => (band.first.truck, band.first.placed_at))
}

// Runs to the end, and returns the slab's units, its seams, and the units that the whole town
// has had returned.
pub fn outcome(edit town: Town, slab: Int = ours) -> (Int, Int, Int) {
  run_to_the_end(edit town)
  (town.slab(slab).units.size, town.slab(slab).seams(), town.works.returned)
}
