// What stands on each tile, and where the river runs.
import shading { Vec2, abs, sin }
import ./grid { Plot, Tile, columns, rows }

// A road over the river is a bridge. `built` is a house, a plant or a slab.
pub type Cover = bare | tree | built | road | closed_road

// `edition` goes up at each change, so that the land's picture can be kept until then.
pub type Land { covers: List<Cover>, pub readonly edition: Int = 0 }

pub fn Land.new() -> Land { Land { covers: List.filled(columns * rows, Cover.bare) } }

pub fn middle_of_river(y: F32) -> F32 { 21.4 + 1.3 * sin(y * 0.34 - 1.3) + 0.35 * sin(y * 0.8) }

// How far a point is from the water's edge. It's negative in the river.
pub fn distance_to_river(at: Vec2) -> F32 {
  abs(at.x - middle_of_river(at.y)) - 0.95 - 0.15 * sin(at.y * 0.55 + 1)
}

pub fn is_river(tile: Tile) -> Bool { distance_to_river(tile.center()) < 0.6 }

// Nothing can be built beyond the map, so it all counts as built on.
pub fn Land.at(self, tile: Tile) -> Cover {
  if tile.is_on_map() { @covers[tile.index()] } else { :built }
}

pub fn Land.has_road(self, tile: Tile) -> Bool { @at(tile) is :road | :closed_road }

pub fn Land.is_open(self, tile: Tile) -> Bool { @at(tile) == :road }

// Trees don't stand in the way, since they're felled.
pub fn Land.can_build(self, plot: Plot) -> Bool {
  plot.tiles().all(tile => @at(tile) is :bare | :tree and not is_river(tile))
}

pub fn Land.set(edit self, tile: Tile, cover: Cover) {
  require tile.is_on_map()

  @covers[tile.index()] = cover
  @edition += 1
}

pub fn Land.fill(edit self, plot: Plot, cover: Cover) {
  for tile in plot.tiles() { @set(tile, cover) }
}

// The trees round a plot are felled too, since they'd hang over it.
pub fn Land.build_on(edit self, plot: Plot) {
  for tile in plot.border() {
    if @at(tile) == :tree { @set(tile, :bare) }
  }

  @fill(plot, :built)
}

pub fn Land.tiles_with(self, cover: Cover) -> List<Tile> {
  List.filled_by(columns * rows, index => Tile.at_index(index)).filter(tile => @at(tile) == cover)
}
