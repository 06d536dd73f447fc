// Helpers for tests that use the page's controls and read its panel.
import test_tabs { BoundingBox, BrowserTab, css, wait }
import ./looking { drag, open_town }

pub const start_field = ".settings .start > button"
pub const plant_field = ".settings .plant > button"

// ## Where tests start

// The clock is left paused at 10:03.
pub fn paused_town() -> BrowserTab {
  tab = open_town(is_drawn: false)
  tab.click("Pause")
  tab
}

pub fn paused_in_window(width: Int, height: Int) -> BrowserTab {
  tab = paused_town()
  tab.resize(width, height)
  wait(200ms)
  tab
}

// The council was dismissed as the page opened.
pub fn paused_at_14_00() -> BrowserTab {
  tab = open_town(is_drawn: false)
  dismiss_council(tab)
  hurry_to(tab, "14:00")
  tab
}

// The council is dismissed, and the clock is left paused at 14:00 with Clear in hand.
pub fn ready_to_clear() -> BrowserTab {
  tab = paused_at_14_00()
  tab.click("Clear")
  tab
}

// The slab is outlined at 14:00, and the clock is left paused.
pub fn slab_to_order(is_held: Bool = false) -> BrowserTab {
  tab = paused_at_14_00()
  if is_held { tab.click("Hold my new slabs") }
  tab.click("Slab")
  drag(tab, (17.5, 3.5), (19.5, 6.5))
  tab.click("Look")
  tab
}

// ## Steps

pub fn dismiss_council(tab: BrowserTab) { tab.click("Let the council order slabs and dig roads") }

pub fn wait_until(tab: BrowserTab, time: Str) {
  while not tab.has_text(css("time"), time) { wait(100ms) }
}

pub fn hurry_to(tab: BrowserTab, time: Str) {
  tab.click("Fast")
  wait_until(tab, time)
  tab.click("Pause")
}

pub fn press_all(tab: BrowserTab, keys: Str) {
  for key in keys.split(' ') { tab.press(key) }
}

pub fn tab_to(tab: BrowserTab, target: Str) {
  for _ in 0..40 {
    if not tab.is_focused(target) { tab.press("tab") }
  }

  expect tab.is_focused(target)
}

// Moves the aim to a tile with the arrows, and presses Enter.
pub fn enter_at(tile: (Int, Int), edit aim: (Int, Int), tab: BrowserTab) {
  for _ in 0..(tile.0 - aim.0).abs() {
    tab.press(if tile.0 < aim.0 { "left" } else { "right" })
  }

  for _ in 0..(tile.1 - aim.1).abs() {
    tab.press(if tile.1 < aim.1 { "up" } else { "down" })
  }

  tab.press("enter")
  aim = tile
}

pub fn middle_of(tile: (Int, Int)) -> (F64, F64) { (F64(tile.0) + 0.5, F64(tile.1) + 0.5) }

// A click or a tap at a place in the window, whatever is there.
pub fn press_at(tab: BrowserTab, at: (F64, F64), is_finger: Bool = false) {
  if is_finger {
    tab.finger_down(css("main"), at.0, at.1)
    tab.finger_up()
  } else {
    tab.point_at(css("main"), at.0, at.1)
    tab.pointer_down()
    tab.pointer_up()
  }
}

// ## Readings

pub fn slabs_listed(tab: BrowserTab) -> List<Text> { tab.texts(css(".pour .number-tag")).sorted() }

// Whether the first of these is all in view in the panel, above the council's switch, and none of
// its text is cut off.
pub fn is_in_view(tab: BrowserTab, selector: Str) -> Bool {
  (box, panel) = (tab.bounding_boxes(css(selector))[0], tab.bounding_box(css("aside")))
  panel.x <= box.x
    and box.x + box.width <= panel.x + panel.width
    and panel.y <= box.y
    and box.y + box.height <= tab.bounding_box(css(".council")).y
    and not tab.overflows_horizontally(css(selector))
}

// Where the whole town lies on the screen, going by the labels of the two slabs that are being
// poured, which are at (10.5, 20.8) and (17, 14.8).
pub fn town_on_screen(tab: BrowserTab) -> BoundingBox {
  (west, east) = (
    tab.bounding_box(css(".site-label", text: "2")),
    tab.bounding_box(css(".site-label", text: "3")),
  )
  (x, y) = (west.x + west.width / 2.0, west.y + west.height / 2.0)
  scale = (east.x + east.width / 2.0 - x) / 6.5
  BoundingBox {
    x: x - 10.5 * scale,
    y: y - 20.8 * scale,
    width: 36.0 * scale,
    height: 24.0 * scale,
  }
}
