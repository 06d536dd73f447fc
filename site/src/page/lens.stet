// Which part of the town the window shows.
import shading { Camera2d, Vec2, vec2 }
import extra/gestures { Motion, Placement }
import ../town/grid { Plot, columns, rows }

const closest_scale = 170.0

// The strip across the window that no control covers, in CSS pixels from the top.
pub data Clearing { top: F64, height: F64 }

// The window is `width` by `height` CSS pixels, and the placement's scale is pixels to a tile. The
// whole map is kept in the clearing until someone moves it.
pub type Lens {
  pub readonly width: F64 = 1.0,
  pub readonly height: F64 = 1.0,
  clearing: Clearing = Clearing { top: 0.0, height: 1.0 },
  place: Placement = Placement {},
  is_moved: Bool = false,
}

pub fn Lens.new() -> Lens { Lens {} }

pub fn Lens.resize(edit self, width: F64, height: F64, clearing: Clearing) {
  (@width, @height) = (max(width, 1.0), max(height, 1.0))
  @clearing = Clearing { ..clearing, height: max(clearing.height, 1.0) }
  if not @is_moved { @show_all() }
}

pub fn Lens.show_all(edit self) {
  @center_on(vec2(F32(columns), F32(rows)) / 2, @scale_to_fit())
  @place.y += @clearing.top + (@clearing.height - @height) / 2.0
  @is_moved = false
}

fn Lens.center_on(edit self, point: Vec2, scale: F64) {
  @place = Placement {
    x: @width / 2.0 - F64(point.x) * scale,
    y: @height / 2.0 - F64(point.y) * scale,
    scale,
  }

  @is_moved = true
}

// Pans and zooms, but keeps the middle of the window on the map.
pub fn Lens.follow(edit self, motion: Motion) {
  @place.follow(
    motion,
    min_scale: min(@scale_to_fit() * 0.85, closest_scale),
    max_scale: closest_scale,
  )
  middle = @point_under(@width / 2.0, @height / 2.0)
  @center_on(middle.max(Vec2.zero()).min(vec2(F32(columns), F32(rows))), @place.scale)
}

fn Lens.scale_to_fit(self) -> F64 { min(@width / F64(columns), @clearing.height / F64(rows)) }

pub fn Lens.point_under(self, x: F64, y: F64) -> Vec2 {
  (across, down) = @place.point_under(x, y)
  vec2(F32(across), F32(down))
}

pub fn Lens.pixel_of(self, point: Vec2) -> (F64, F64) {
  (@place.x + F64(point.x) * @place.scale, @place.y + F64(point.y) * @place.scale)
}

// Brings a point to the middle of the window, if it's outside.
pub fn Lens.keep_in_view(edit self, point: Vec2) {
  (x, y) = @pixel_of(point)
  if not (0.0 < x < @width and 0.0 < y < @height) { @center_on(point, @place.scale) }
}

// Zooms in on a plot, and leaves some of its surroundings in view.
pub fn Lens.show(edit self, plot: Plot) {
  scale = min(@width / F64(plot.width + 8), @height / F64(plot.height + 6))
  @center_on(plot.center(), min(scale, closest_scale))
}

pub fn Lens.camera(self) -> Camera2d {
  Camera2d {
    top_left: @point_under(0.0, 0.0),
    size: vec2(F32(@width), F32(@height)) / F32(@place.scale),
  }
}
