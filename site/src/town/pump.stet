// Where each slab's pump stands. That's on one of the roads beside it, which is called its gate.
import ../rules/timing { indefinitely, ticks_per_tile }
import ./grid { Tile }
import ./planner
import ./site { Site }
import ./town { Town }

// The pump stays where it is while no road is better served, unless nothing has been mixed for it
// yet.
pub fn choose_gate(at: Site, town: Town) -> Tile? {
  if town.is_pouring_at(at.id) { return at.gate() }
  roads = best_roads(at, town)
  if at.gate() is some(gate) and roads.has(gate) {
    if town.is_running(at.id) or steps_from_plant(gate, at, town) is none { return gate }

    // Making way for another slab's pump would spoil the trips that are booked for a set time.
    is_timed = town.order_of(at.id).set_time() is not none
    if is_timed and at.approaches == approaches_to(at, town) { return gate }
  }

  roads.min_by(tile => awkwardness(tile, at, town))
}

pub fn is_misplaced(at: Site, town: Town) -> Bool {
  not best_roads(at, town).any(tile => tile == at.gate())
}

pub fn approaches_to(at: Site, town: Town) -> List<Int?> {
  at.plot.border().map(tile => steps_from_plant(tile, at, town))
}

fn steps_from_plant(tile: Tile, at: Site, town: Town) -> Int? {
  town.steps_to(tile, town.order_of(at.id))
}

// The roads beside a slab that trucks can serve best.
fn best_roads(at: Site, town: Town) -> List<Tile> {
  roads = at.plot.border().filter(tile => town.land.has_road(tile))
  least = roads.map(tile => remoteness(tile, at, town)).min()
  roads.filter(tile => remoteness(tile, at, town) == least)
}

// All drives that are short enough for any pour count the same, and so do all that are too long for
// a single load. It's worst to have no open way at all.
fn remoteness(road: Tile, at: Site, town: Town) -> Int {
  steps = steps_from_plant(road, at, town) else return indefinitely
  (steps * ticks_per_tile).clamp(planner.steady_drive, planner.longest_drive + 1)
}

// A good gate is near a plant and the middle of the slab, and isn't anyone else's.
fn awkwardness(gate: Tile, at: Site, town: Town) -> Int {
  is_shared = town.plants.any((_, built) => built.gate() == gate)
    or town.sites.any(
      (id, other) => id != at.id and other.gate() == gate and not town.slab(id).is_finished()
    )
  reach = ((gate.center() - at.plot.center()).length_squared() * 2).to_int_clamped(0, 999)
  reach + (steps_from_plant(gate, at, town) else 0) + (if is_shared { 20 } else { 0 })
}
