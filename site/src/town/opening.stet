// The town as it stands before anything is poured.
import shading { noise, random }
import ./grid { Plot, Tile }
import ./land
import ./plant
import ./town { Town }

// Each street runs from one (x, y) to another.
const streets: [(Int, Int, Int, Int); _] = [
  (2, 7, 33, 7),
  (5, 16, 33, 16),
  (5, 7, 5, 21),
  (14, 2, 14, 21),
  (5, 21, 14, 21),
  (28, 2, 28, 21),
]

const houses: [(Int, Int); _] = [
  (2, 5), (4, 5), (6, 5), (15, 1), (15, 3), (12, 1), (3, 17), (3, 19), (6, 22), (8, 22), (11, 22),
  (15, 20), (26, 2), (29, 2), (31, 5), (26, 19), (32, 17), (29, 20), (17, 17), (24, 5),
]

pub fn new_town(now: Int) -> Town {
  var town = Town.new(now)
  plant_trees(edit town)
  for (x1, y1, x2, y2) in streets {
    town.pave(Tile { x: x1, y: y1 }.path_to(Tile { x: x2, y: y2 }))
  }

  for (left, top) in houses { town.build_house(Plot { left, top, width: 2, height: 2 }) }

  for lot in [plant.lot_around(Tile { x: 2, y: 11 }), plant.lot_around(Tile { x: 30, y: 10 })] {
    town.build_plant(lot) catch e {
      panic("the opening town has no room for a plant: {e.reason}")
    }
  }

  town
}

// Trees grow in clumps, which thicken toward the edge of the map.
pub fn is_wooded(tile: Tile) -> Bool {
  to_edge = min(min(tile.x, grid.columns - 1 - tile.x), min(tile.y, grid.rows - 1 - tile.y))
  thickness = noise(tile.center() * 0.27 + 40) + F32((2 - to_edge).clamp(0, 4)) * 0.07
  not land.is_river(tile) and thickness + random(tile.x * 977 + tile.y) * 0.45 > 0.98
}

fn plant_trees(edit town: Town) {
  for tile in town.land.tiles_with(:bare) {
    if is_wooded(tile) { town.set_cover(tile, :tree) }
  }
}
