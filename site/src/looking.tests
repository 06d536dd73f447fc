// Helpers for tests that look at the picture. Places are in tiles, with the whole map in view.
import test_tabs { BrowserTab, TestColor, css, open_blank_tab, wait }

// Drawing is slow without a real GPU, so it's off except in `draw`.
pub fn open_town() -> BrowserTab {
  tab = open_blank_tab()
  tab.add_gpu()
  tab.resize(1080, 720)
  tab.set_frame_rate(10)
  tab.visit("/")
  draw(tab)
  tab
}

pub fn draw(tab: BrowserTab) {
  tab.set_gpu_drawing(true)
  wait(200ms)
  tab.set_gpu_drawing(false)
}

fn to_pixels(tab: BrowserTab, x: F64, y: F64) -> (F64, F64) {
  box = tab.bounding_box(css("canvas"))
  scale = min(box.width / 36.0, box.height / 24.0)
  (box.width / 2.0 + (x - 18.0) * scale, box.height / 2.0 + (y - 12.0) * scale)
}

pub fn color_at(tab: BrowserTab, x: F64, y: F64) -> TestColor {
  (across, down) = to_pixels(tab, x, y)
  tab.color_at(css("canvas"), across, down)
}

pub fn point_at(tab: BrowserTab, x: F64, y: F64) {
  (across, down) = to_pixels(tab, x, y)
  tab.point_at(css("canvas"), across, down)
}

pub fn drag(tab: BrowserTab, from: (F64, F64), to: (F64, F64)) {
  point_at(tab, from.0, from.1)
  tab.pointer_down()
  point_at(tab, to.0, to.1)
  tab.pointer_up()
}

pub fn is_grass(color: TestColor) -> Bool { color.g > color.r and Int(color.g) > Int(color.b) + 40 }

pub fn is_water(color: TestColor) -> Bool { Int(color.b) > Int(color.r) + 50 }

pub fn is_asphalt(color: TestColor) -> Bool { 50 < color.r < color.b < 130 }
