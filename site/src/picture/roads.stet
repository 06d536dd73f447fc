// Each tile of road is a quad, whose shader bends it to meet its neighbors.
import shading { Quad, Rgba, Vec2, abs, fract, noise, sign, srgb, step, vec2 }
import ../town/grid { Tile }
import ../town/land { Land }
import ./sky { Sky }

const asphalt = srgb(0x585d68)
const curb = srgb(0xc9c4b4)
const line = srgb(0xf2ead0)
const warning = srgb(0xf08a2c)
const half_width: F32 = 0.41

// `neighbors` has a bit for each road in the three by three tiles around this one.
pub data Road { center: Vec2, neighbors: u32, is_closed: Bool }

pub fn roads_of(land: Land) -> List<Road> {
  (land.tiles_with(:road) + land.tiles_with(:closed_road)).map(tile => {
    var neighbors: u32 = 0
    for k in 0..9 {
      if land.has_road(Tile { x: tile.x + k % 3 - 1, y: tile.y + k / 3 - 1 }) {
        neighbors |= 1 << k
      }
    }

    Road { center: tile.center(), neighbors, is_closed: not land.is_open(tile) }
  })
}

pub fn Road.quad(self) -> Quad { Quad.square(@center, 0.5) }

pub fn Road.color_at(self, at: Vec2, sky: Sky) -> Rgba {
  from_middle = @distance_from_middle(at - @center)
  wear = noise(at * 1.3) * 0.12 + noise(at * 24) * 0.1 * sky.sharpness(0.04)
  var color = asphalt * (0.9 + wear)
  if @is_closed {
    color =
      color.mix(warning, sky.coverage((abs(fract((at.x + at.y) * 3) - 0.5) - 0.25) / 4) * 0.75)
  } else if @arms() == 2 {
    along = if @joins(-1, 0) or @joins(1, 0) { at.x } else { at.y }
    dash = max(from_middle - 0.016, (abs(fract(along * 2) - 0.5) - 0.24) / 2)
    color = color.mix(line, sky.coverage(dash) * 0.8)
  }

  color.mix(curb, sky.coverage(half_width - from_middle))
    .with_alpha(sky.coverage(from_middle - half_width - 0.05))
}

// Whether there's a road one tile away, where x and y are each -1.0, 0.0 or 1.0.
fn Road.joins(self, x: F32, y: F32) -> Bool {
  ((@neighbors >> (x + y * 3 + 4.5).to_int_clamped(0, 8)) & 1) == 1
}

fn Road.arms(self) -> Int { (@neighbors & 0b010_101_010).count_ones() }

// How far a point of the tile is from the line down the middle of the road.
fn Road.distance_from_middle(self, offset: Vec2) -> F32 {
  bend = vec2(if @joins(1, 0) { 1 } else { -1 }, if @joins(0, 1) { 1 } else { -1 })
  if @arms() == 2 and @joins(bend.x, 0) and @joins(0, bend.y) {
    beyond = (offset - bend * 0.5).length() - 0.5
    return if @joins(bend.x, bend.y) { max(beyond, 0) } else { abs(beyond) }
  }

  // Otherwise each quarter of the tile depends only on the roads that it touches.
  (corner, folded) = (offset.map(x => step(0, x) * 2 - 1), offset.abs())
  match (@joins(corner.x, 0), @joins(0, corner.y)) {
    (true, true) => if @joins(corner.x, corner.y) { 0 } else { 0.5 - (folded - 0.5).length() }
    (true, false) => folded.y
    (false, true) => folded.x
    (false, false) => folded.length()
  }
}
