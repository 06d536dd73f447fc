// The town is a grid of tiles, with x running east and y south. A tile is 1.0 wide in the picture.
import shading { Vec2, vec2 }

pub const columns = 36
pub const rows = 24

pub data Tile { x: Int, y: Int }

pub table Side | dx: Int | dy: Int {
  south        | 0       | 1
  east         | 1       | 0
  north        | 0       | -1
  west         | -1      | 0
}

pub fn Side.vector(self) -> Vec2 { vec2(F32(@dx), F32(@dy)) }

pub fn Tile.under(point: Vec2) -> Tile {
  Tile {
    x: point.x.floor().to_int_clamped(-999, 999),
    y: point.y.floor().to_int_clamped(-999, 999),
  }
}

pub fn Tile.at_index(index: Int) -> Tile { Tile { x: index % columns, y: index / columns } }

pub fn Tile.index(self) -> Int { @y * columns + @x }

pub fn Tile.is_on_map(self) -> Bool { 0 <= @x < columns and 0 <= @y < rows }

pub fn Tile.center(self) -> Vec2 { vec2(F32(@x) + 0.5, F32(@y) + 0.5) }

pub fn Tile.beside(self, side: Side) -> Tile { Tile { x: @x + side.dx, y: @y + side.dy } }

// The tiles from this one to `end`, along the longer leg first and then round one corner.
pub fn Tile.path_to(self, end: Tile) -> List<Tile> {
  is_wide = (end.x - @x).abs() >= (end.y - @y).abs()
  var path: List<Tile> = [self], at = self
  while at != end {
    if at.x != end.x and (is_wide or at.y == end.y) {
      at.x += (end.x - at.x).clamp(-1, 1)
    } else {
      at.y += (end.y - at.y).clamp(-1, 1)
    }

    path.push(at)
  }

  path
}

// A rectangle of tiles.
pub data Plot { left: Int, top: Int, width: Int, height: Int }

pub fn Plot.between(a: Tile, b: Tile) -> Plot {
  Plot {
    left: min(a.x, b.x),
    top: min(a.y, b.y),
    width: (a.x - b.x).abs() + 1,
    height: (a.y - b.y).abs() + 1,
  }
}

pub fn Plot.has(self, tile: Tile) -> Bool {
  @left <= tile.x < @left + @width and @top <= tile.y < @top + @height
}

pub fn Plot.tiles(self) -> List<Tile> {
  List.filled_by(@width * @height, k => Tile { x: @left + k % @width, y: @top + k / @width })
}

pub fn Plot.grown(self) -> Plot {
  Plot { left: @left - 1, top: @top - 1, width: @width + 2, height: @height + 2 }
}

// The tiles outside the plot that share an edge with it.
pub fn Plot.border(self) -> List<Tile> {
  @grown().tiles().filter(tile => not @has(tile) and Side.all.any(side => @has(tile.beside(side))))
}

pub fn Plot.size(self) -> Vec2 { vec2(F32(@width), F32(@height)) }

pub fn Plot.center(self) -> Vec2 { vec2(F32(@left), F32(@top)) + @size() / 2 }

expect Tile { x: 3, y: 1 }.path_to(Tile { x: 2, y: 3 }).map(tile => (tile.x, tile.y))
  == [(3, 1), (3, 2), (3, 3), (2, 3)]

expect Plot.between(Tile { x: 4, y: 2 }, Tile { x: 2, y: 3 }).border().size == 10
