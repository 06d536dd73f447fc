// Keeps the routes and the pumps up to date with the town.
import ./pump
import ./route { Route }
import ./town { Change, Town }

// Works them out again if the town has changed or a pump can now move, and says what changed.
pub fn update(edit town: Town) -> Change {
  if town.pumps_to_move.any(id => not town.is_pouring_at(id)) { town.note(:ground) }
  change = town.take_change()
  if change == :nothing { return change }

  // The dispatcher settles each queue afresh, by the new routes.
  for edit truck in town.trucks { truck.gives_way_to = none }
  for _, edit built in town.plants { built.route = Route.to(built.gate(), town.land) }
  for id in town.sites.keys() {
    if town.slab(id).is_finished() { continue }
    gate = pump.choose_gate(town.sites[id], town)
    town.sites[id].route = gate.map(goal => Route.to(goal, town.land))
    town.sites[id].approaches = pump.approaches_to(town.sites[id], town)
  }

  town.pumps_to_move = town.sites.keys()
    .filter(id => town.is_pouring_at(id) and pump.is_misplaced(town.sites[id], town))
  change
}
