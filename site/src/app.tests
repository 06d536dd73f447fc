import test_tabs { css, open_tab, wait }
import ./looking {
  color_at, drag, draw, is_amber, is_asphalt, is_cobalt, is_concrete, is_gravel, is_red,
  shows_along, is_grass, is_water, open_town,
}

with test_tabs

test "the picture has meadows, a river and roads that bridge it" {
  set_time_limit(3m)
  tab = open_town()
  expect is_grass(color_at(tab, 18.5, 9.5))
  expect is_water(color_at(tab, 22.0, 10.0))
  expect is_asphalt(color_at(tab, 18.5, 7.3)) and is_asphalt(color_at(tab, 22.3, 7.3))
}

test "trees and houses stand up from the ground, and cast shadows" {
  set_time_limit(3m)
  tab = open_town()
  (crown, roof) = (color_at(tab, 2.4, 1.1), color_at(tab, 25.0, 5.6))
  expect crown.r > 200 and crown.b > crown.g  // This tree is in blossom.
  expect Int(roof.r) > Int(roof.g) + 60
  expect Int(color_at(tab, 24.15, 6.45).g) + 25 < color_at(tab, 23.6, 6.0).g
}

test "each plant and its trucks are in their own color, and the trucks move" {
  set_time_limit(3m)
  tab = open_town()
  expect is_amber(color_at(tab, 3.05, 9.95)) and is_cobalt(color_at(tab, 30.95, 11.45))
  expect shows_along(tab, (29.4, 9.3), (29.4, 10.2), color => is_cobalt(color))
  expect shows_along(tab, (10.3, 7.6), (11.6, 7.6), color => is_amber(color))
  expect not shows_along(tab, (6.8, 7.6), (9.0, 7.6), color => is_amber(color))
  wait(2s)
  draw(tab)
  expect shows_along(tab, (6.8, 7.6), (10.0, 7.6), color => is_amber(color))
}

test "a slab spreads over its gravel, under the pump's boom" {
  set_time_limit(3m)
  tab = open_town()
  expect is_concrete(color_at(tab, 8.8, 10.5)) and is_gravel(color_at(tab, 12.3, 10.5))
  expect shows_along(tab, (9.5, 8.8), (11.5, 8.8), color => is_red(color))
  wait(45s)
  draw(tab)
  expect is_concrete(color_at(tab, 12.3, 10.5))
}

test "dragging moves the map" {
  set_time_limit(3m)
  tab = open_town()
  drag(tab, (18.0, 9.0), (14.0, 9.0))
  draw(tab)
  expect is_water(color_at(tab, 18.0, 10.0))
}

test "a browser with no GPU is told so" {
  tab = open_tab("/")
  wait(100ms)
  expect tab.is_visible("This page needs WebGPU.")
}
