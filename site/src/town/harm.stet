// Whether helping one pour would harm others. Each judge compares a `town` that has been tried with
// how things would be `otherwise`.
//
// There are two, since the others are promised different things. A truck that gives way gets back
// later, so they may have to be booked again, and are only promised to turn out no worse. An undo
// is the player's own doing, and isn't to move what the other cards and the board have shown.
import ./forecast { chain_for, ends_at, seams_to_come }
import ./planner
import ./town { Town }

// For giving way. A running pour may get other trucks, but mustn't get a seam, end later or lose
// concrete that's on its way.
pub fn is_any_worse_off(slabs: [Int], town: Town, otherwise: Town) -> Bool {
  slabs.any(
    id => seams_to_come(id, town) > seams_to_come(id, otherwise)
      or ends_at(id, town) > ends_at(id, otherwise)
      or town.works.units_on_the_way(id) < otherwise.works.units_on_the_way(id)
  )
}

// For an undo. A waiting slab mustn't start later, and a pour that's on time keeps its very trips.
// One that's in trouble is booked again at each change anyway, so only its seams count.
pub fn is_any_disturbed(slabs: [Int], take town: Town, take otherwise: Town) -> Bool {
  // The next forecast may hold a recalled truck for longer.
  _ = forecast.update(edit town)
  _ = forecast.update(edit otherwise)
  slabs.any(id => {
    (chain, promised) = (chain_for(id, town), chain_for(id, otherwise))
    if not otherwise.is_running(id) { return planner.is_before(promised, chain) }
    if otherwise.works.shortfall(id) == 0 and not forecast.is_seam_ahead(id, otherwise) {
      return chain != promised
    }

    seams_to_come(id, town) > seams_to_come(id, otherwise)
  })
}
