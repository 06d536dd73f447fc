// Books the slabs that are waiting for a set time. Other pours start round their bookings, and the
// planner may not find such a tight fit twice. So what was booked is kept unless there's better.
import ../rules/diary { Trip }
import ./booking { book_as_before, book_pour }
import ./forecast
import ./planner { is_before }
import ./town { Town }

// What's booked for each of these slabs that has a set time, in the same order.
pub fn bookings_of(waiting: [Int], town: Town) -> Map<Int, List<Trip>> {
  timed = waiting.filter(id => town.order_of(id).set_time() is not none)
  Map.of(timed, id => (id, forecast.chain_for(id, town)))
}

// Books the slabs again in turn, once what they were `promised` has been cancelled. It `is_binding`
// if nothing is late, and no road, plant or order has changed.
pub fn book(promised: Map<Int, List<Trip>>, is_binding: Bool, edit town: Town) {
  for id, chain in promised { book_soonest(id, chain, edit town) }
  if not is_binding
      or not promised.any((id, chain) => is_before(chain, forecast.chain_for(id, town))) {
    return
  }

  // One slab has moved up at another's cost. So they all go back, and each moves up as far as the
  // others leave it room to.
  for id, _ in promised { town.works.cancel(id) }
  for id, chain in promised { _ = book_as_before(id, chain, edit town) }
  for id, chain in promised { book_soonest(id, chain, edit town) }
}

fn book_soonest(slab: Int, was: [Trip], edit town: Town) {
  is_possible = book_as_before(slab, was, edit town)
  if is_possible and was[0].pour_at == town.order_of(slab).set_time() { return }

  book_pour(slab, edit town)
  if is_possible and not is_before(forecast.chain_for(slab, town), was) {
    _ = book_as_before(slab, was, edit town)
  }
}
