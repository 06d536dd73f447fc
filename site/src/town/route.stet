// The shortest way to one tile, from every road.
import ./grid { Side, Tile, columns, rows }
import ./land { Land }

// A closed road costs more than any detour. So a truck that has no other way still drives up to the
// barrier, and is close by when it's lifted.
const closure_cost = columns * rows

pub type Route { pub readonly goal: Tile, costs: Map<Tile, Int> }

pub fn Route.to(goal: Tile, land: Land) -> Route {
  var costs = Map<Tile, Int>(), improved = Deque<Tile>()
  if land.has_road(goal) {
    costs[goal] = 0
    improved.push_back(goal)
  }

  while improved.pop_front() is some(tile) {
    cost = costs[tile] + cost_to_enter(tile, land)
    for side in Side.all {
      neighbor = tile.beside(side)
      if not land.has_road(neighbor) or (costs.get(neighbor) is some(known) and known <= cost) {
        continue
      }

      costs[neighbor] = cost
      improved.push_back(neighbor)
    }
  }

  Route { goal, costs }
}

fn cost_to_enter(tile: Tile, land: Land) -> Int {
  if land.is_open(tile) { 1 } else { closure_cost }
}

// The number of tiles to drive, or none if there's no open way.
pub fn Route.steps_from(self, tile: Tile) -> Int? {
  cost = try @costs.get(tile)
  if cost < closure_cost { cost } else { none }
}

// The tile to head for, which may be closed. It's none at the goal, or if no road leads there.
pub fn Route.next_from(self, tile: Tile, land: Land) -> Tile? {
  cost = try @costs.get(tile)
  Side.all
    .map(side => tile.beside(side))
    .first_where(next => @costs.get(next) == cost - cost_to_enter(next, land))
}

// The tiles from `start` to the goal, or as far as the first barrier.
pub fn Route.path_from(self, start: Tile, land: Land) -> List<Tile> {
  var path: List<Tile> = [start]
  while @next_from(path[path.size - 1], land) is some(next) and land.is_open(next) {
    path.push(next)
  }

  path
}
