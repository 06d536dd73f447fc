// Undoes the last tap or drag of Clear that broke up a slab.
import ./dispatcher
import ./town { Refusal, Town }

pub fn is_offered(town: Town) -> Bool { not town.cleared.is_empty() }

pub fn bring_back(edit town: Town) {
  if not is_offered(town) { return }
  if town.cleared.any((_, site) => not town.land.can_build(site.plot)) { fail Refusal.built_over }
  town.bring_back_cleared()
  dispatcher.review(edit town)
}
