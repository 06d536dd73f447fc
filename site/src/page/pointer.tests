// The tools are used by mouse and by finger.
import test_tabs { css }
import ../browsing { paused_in_window, paused_town }
import ../looking {
  color_at, drag, draw, is_asphalt, is_grass, is_gravel, is_red, is_water, open_town, point_at,
  shows_along, tap,
}

with test_tabs

test "dragging moves the map" {
  set_time_limit(5m)
  tab = open_town(is_drawn: false)
  drag(tab, (18.0, 9.0), (14.0, 9.0))
  draw(tab)
  expect is_water(color_at(tab, 18.0, 10.0))
}

test "a slab is measured as it's dragged out, and laid where it was shown" {
  set_time_limit(5m)
  tab = open_town(is_drawn: false)
  tab.click("Slab")
  point_at(tab, 7.5, 13.5)
  tab.pointer_down()
  point_at(tab, 11.5, 15.5)
  draw(tab)
  expect tab.texts(css(".hint")) == ["5 × 3 tiles is 60 m³, or 8 loads."]
  expect color_at(tab, 12.0, 14.5).r > 230 and is_grass(color_at(tab, 12.5, 14.5))

  tab.pointer_up()
  drag(tab, (11.5, 14.5), (13.5, 15.5))
  expect tab.is_visible("That needs clear, dry ground.")
  draw(tab)
  expect is_gravel(color_at(tab, 9.5, 14.5)) and is_grass(color_at(tab, 13.3, 14.5))
}

test "roads are drawn, closed and cleared, and a plant is placed" {
  set_time_limit(5m)
  tab = open_town(is_drawn: false)
  tab.press("3")
  drag(tab, (28.5, 14.5), (34.5, 14.5))
  tab.click("Close road")
  tap(tab, 31.5, 14.5)
  tab.click("Clear")
  tap(tab, 33.5, 14.5)
  tab.click("Plant")
  tap(tab, 10.0, 5.0)
  tab.click("Look")
  draw(tab)
  expect is_asphalt(color_at(tab, 29.5, 14.3)) and is_grass(color_at(tab, 33.5, 14.5))
  expect shows_along(tab, (31.1, 13.9), (31.1, 14.8), color => is_red(color))

  // The third plant is red.
  expect shows_along(tab, (9.12, 5.0), (9.12, 6.8), color => is_red(color))
}

test "Clear refuses a plant that has trucks out, and leaves a house without a word" {
  set_time_limit(5m)
  tab = paused_town()
  tab.click("Clear")
  tap(tab, 2.5, 11.5)
  expect tab.is_visible("That plant still has trucks out.") and tab.count(css(".lane")) == 10

  tap(tab, 17.5, 17.5)
  expect tab.count(css(".toast")) == 1 and not tab.is_visible("Undo clear")
  tab.click("Slab")
  drag(tab, (17.5, 17.5), (18.5, 18.5))
  expect tab.is_visible("That needs clear, dry ground.")
}

test "on a phone the controls fit, and a pinch zooms without using the tool" {
  set_time_limit(5m)
  tab = paused_in_window(390, 800)
  tools = tab.bounding_box(css(".tools"))
  expect tools.x >= 0.0 and tools.x + tools.width <= 390.0

  tab.click("Slab")
  before = tab.bounding_box(css(".site-label", text: "2"))
  tab.finger_down(css("canvas"), 90.0, 280.0)
  tab.finger_down(css("canvas"), 120.0, 295.0, finger: 2)
  tab.finger_move(css("canvas"), 140.0, 305.0, finger: 2)
  tab.finger_up(finger: 2)
  tab.finger_up()
  expect tab.bounding_box(css(".site-label", text: "2")).y > before.y + 20.0
  expect tab.count(css(".pour")) == 3 and tab.count(css(".toast")) == 0
}
