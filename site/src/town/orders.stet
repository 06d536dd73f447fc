// The player's changes to a slab's order. The dispatcher answers each at its next review.
import ../rules/order { Order, Start }
import ./town { Refusal, Town }

pub fn set_start(slab: Int, start: Start, edit town: Town) {
  if start == town.order_of(slab).start { return }
  change(slab, Order { ..town.order_of(slab), start }, edit town)
}

// If `only` is none, any plant may serve the slab.
pub fn set_plant(slab: Int, only: Int?, edit town: Town) {
  if only == town.order_of(slab).plant { return }
  if only is some(id) and not town.plants.has(id) { fail Refusal.no_such_plant }
  change(slab, Order { ..town.order_of(slab), plant: only }, edit town)
}

fn change(slab: Int, wanted: Order, edit town: Town) {
  if not town.works.set_order(slab, wanted) { fail Refusal.pour_begun }
  for truck, _ in town.works.loads.filter((_, load) => load.slab == slab) {
    if wanted.start == :held or not wanted.allows_plant(town.works.fleet[truck]) {
      town.works.write_off(truck)
    }
  }

  town.unsettle()
}
