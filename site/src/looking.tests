// Helpers for tests that look at the picture. Places are in tiles, with the whole map in view.
import test_tabs { BrowserTab, TestColor, css, open_blank_tab, wait }

// Opens the page, and lets it run until 10:03. Drawing is slow without a real GPU, so it's off
// except in `draw`, and a test that won't look at the first picture can do without it.
pub fn open_town(is_drawn: Bool = true) -> BrowserTab {
  tab = open_blank_tab()
  tab.add_gpu()
  tab.resize(1420, 868)  // This leaves the map 30 pixels to a tile.
  tab.set_frame_rate(10)
  tab.set_gpu_drawing(false)
  tab.visit("/")
  wait(1s)
  if is_drawn { draw(tab) } else { wait(200ms) }
  tab
}

pub fn draw(tab: BrowserTab) {
  tab.set_gpu_drawing(true)
  wait(200ms)
  tab.set_gpu_drawing(false)
}

pub fn to_pixels(tab: BrowserTab, x: F64, y: F64) -> (F64, F64) {
  box = tab.bounding_box(css(".clearing"))
  (top, height) = (box.y.round(), box.height.round())
  scale = min(box.width / 36.0, height / 24.0)
  (box.width / 2.0 + (x - 18.0) * scale, top + height / 2.0 + (y - 12.0) * scale)
}

pub fn color_at(tab: BrowserTab, x: F64, y: F64) -> TestColor {
  (across, down) = to_pixels(tab, x, y)
  tab.color_at(css("canvas"), across, down)
}

pub fn point_at(tab: BrowserTab, x: F64, y: F64) {
  (across, down) = to_pixels(tab, x, y)
  tab.point_at(css("canvas"), across, down)
}

pub fn drag(tab: BrowserTab, from: (F64, F64), to: (F64, F64)) {
  point_at(tab, from.0, from.1)
  tab.pointer_down()
  point_at(tab, to.0, to.1)
  tab.pointer_up()
}

pub fn tap(tab: BrowserTab, x: F64, y: F64) { drag(tab, (x, y), (x, y)) }

pub fn is_grass(color: TestColor) -> Bool { color.g > color.r and Int(color.g) > Int(color.b) + 40 }

pub fn is_water(color: TestColor) -> Bool { Int(color.b) > Int(color.r) + 50 }

pub fn is_asphalt(color: TestColor) -> Bool { 50 < color.r < color.b < 130 }

pub fn is_amber(color: TestColor) -> Bool {
  color.r > 200 and 120 < color.g < 210 and color.b < 110
}

pub fn is_cobalt(color: TestColor) -> Bool { color.b > 180 and color.r < 90 }

// These are a tenth of a tile apart.
fn row_of_points(from: (F64, F64), to: (F64, F64)) -> List<(F64, F64)> {
  steps = (max((to.0 - from.0).abs(), (to.1 - from.1).abs()) * 10.0).to_int_clamped(1, 400)
  List.filled_by(steps + 1, step => {
    share = F64(step) / F64(steps)
    (from.0 + (to.0 - from.0) * share, from.1 + (to.1 - from.1) * share)
  })
}

// Whether any point along a line has a color that's looked for.
pub fn shows_along(
  tab: BrowserTab,
  from: (F64, F64),
  to: (F64, F64),
  is_wanted: fn(TestColor) -> Bool,
) -> Bool {
  for (x, y) in row_of_points(from, to) {
    if is_wanted(color_at(tab, x, y)) { return true }
  }

  false
}

pub fn is_concrete(color: TestColor) -> Bool {
  color.g > 95 and (Int(color.r) - Int(color.b)).abs() < 28
}

pub fn is_gravel(color: TestColor) -> Bool {
  color.r > color.g and Int(color.r) > Int(color.b) + 40
}

pub fn is_red(color: TestColor) -> Bool { color.r > 170 and color.g < 95 and color.b < 95 }

// The places where a line runs into a crack, or the rust beside one.
pub fn seams_along(tab: BrowserTab, from: (F64, F64), to: (F64, F64)) -> List<(F64, F64)> {
  var found = List<(F64, F64)>(), was_on_seam = false
  for at in row_of_points(from, to) {
    color = color_at(tab, at.0, at.1)
    is_on_seam = color.g < 100 or color.r > color.b + 30
    if is_on_seam and not was_on_seam { found.push(at) }
    was_on_seam = is_on_seam
  }

  found
}
