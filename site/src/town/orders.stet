// The player's changes to a slab's order. The dispatcher answers each by its next review.
import ../rules/order { Order, Start }
import ../rules/timing { allowed_gap, working_life }
import ./dispatcher
import ./forecast
import ./planner
import ./town { Refusal, Town }

pub fn set_start(slab: Int, start: Start, edit town: Town) {
  if start == town.order_of(slab).start { return }
  if start is :at(tick) and not order.times_after(town.now()).has(tick) { fail Refusal.bad_time }
  change(slab, Order { ..town.order_of(slab), start }, edit town)
  if town.is_running(slab) { start_afresh_if_sooner(slab, edit town) }
}

// If `only` is none, any plant may serve the slab.
pub fn set_plant(slab: Int, only: Int?, edit town: Town) {
  if only == town.order_of(slab).plant { return }
  if only is some(id) and not town.plants.has(id) { fail Refusal.no_such_plant }
  change(slab, Order { ..town.order_of(slab), plant: only }, edit town)
  start_afresh_if_sooner(slab, edit town)
}

fn change(slab: Int, wanted: Order, edit town: Town) {
  is_put_off = match wanted.start {
    :soon => false
    :held => true
    :at(tick) => forecast.chain_for(slab, town).first() is some(first) and tick > first.pour_at
  }

  if not town.works.set_order(slab, wanted) { fail Refusal.pour_begun }
  for truck, _ in town.works.loads.filter((_, load) => load.slab == slab) {
    if is_put_off or not wanted.allows_plant(town.works.fleet[truck]) {
      town.works.write_off(truck)
    }
  }

  // A slab that has no load out is booked afresh, and not by what suited its old order.
  if not town.is_running(slab) { town.works.cancel(slab) }
  town.note(:supply)
}

// A slab that keeps a load it can't use has no place among the set starts. And since pumps and late
// pours are settled again at each change, even one with no load can gain by being held and set
// again. So that's tried for the player, on a copy of the town.
fn start_afresh_if_sooner(slab: Int, edit town: Town) {
  given = town.order_of(slab)
  if given.set_time() is none or town.slab(slab).is_begun() { return }
  dispatcher.review(edit town)
  if town.is_running(slab) and can_use_its_loads(slab, copy town) { return }

  loop {
    // A start that counts on those loads wouldn't be kept.
    chain = forecast.chain_for(slab, town)
    booked = if chain.any(trip => trip.is_under_way) { [] } else { chain }
    if booked.first()?.pour_at == given.set_time() { return }
    var afresh = copy town
    for wanted in [Order { ..given, start: :held }, given] {
      change(slab, wanted, edit afresh)
      dispatcher.review(edit afresh)
    }

    if not planner.is_before(forecast.chain_for(slab, afresh), booked) { return }
    town = afresh
  }
}

// Whether a bare slab is fully booked, and will go on to pour a load that's already mixed.
fn can_use_its_loads(slab: Int, take town: Town) -> Bool {
  if town.works.shortfall(slab) > 0 { return false }
  asked_at = town.now()
  while town.now() < asked_at + working_life {
    dispatcher.step(edit town)
    if town.slab(slab).units.any(unit => unit.mixed_at <= asked_at) { return true }
  }

  false
}

// Whether a begun slab would end with fewer seams if it were opened to any plant now. That's tried
// on a copy of the town, so the answer is just what the dispatcher would do.
pub fn could_any_plant_save(slab: Int, town: Town) -> Bool {
  if town.order_of(slab).plant is none { return false }
  dry_at = town.slab(slab).last_placed_at() else return false

  // Nothing can save a pause that's already too long, and a pour may be left that way for days.
  past_saving = if town.now() - dry_at > allowed_gap { 1 } else { 0 }
  if forecast.seams_to_come(slab, town) <= past_saving { return false }

  var trial = copy town
  set_plant(slab, none, edit trial) catch e { panic("any plant is refused: {e.reason}") }
  seams_in_the_end(slab, trial) < seams_in_the_end(slab, town)
}

// If the pump has to move, what can be done isn't known until its truck has finished.
fn seams_in_the_end(slab: Int, take town: Town) -> Int {
  dispatcher.review(edit town)
  while town.pumps_to_move.has(slab) { dispatcher.step(edit town) }
  town.slab(slab).seams() + forecast.seams_to_come(slab, town)
}
