// The player's changes to a slab's order. The dispatcher answers each at its next review.
import ../rules/order { Order, Start }
import ./town { Refusal, Town }

pub fn set_start(slab: Int, start: Start, edit town: Town) {
  if start == town.order_of(slab).start { return }
  change(slab, Order { ..town.order_of(slab), start }, edit town)
  if start == :held { send_back(slab, edit town) }
}

fn change(slab: Int, wanted: Order, edit town: Town) {
  if not town.works.set_order(slab, wanted) { fail Refusal.pour_begun }
  town.unsettle()
}

// Writes off the loads that have been mixed for a slab.
fn send_back(slab: Int, edit town: Town) {
  for truck, _ in town.works.loads.filter((_, load) => load.slab == slab) {
    town.works.write_off(truck)
  }
}
