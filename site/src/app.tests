import test_tabs { css, open_tab, wait }
import ./looking {
  color_at, drag, draw, is_amber, is_asphalt, is_cobalt, is_concrete, is_gravel, is_red,
  shows_along, is_grass, is_water, open_town,
}

with test_tabs

test "the picture has meadows, a river and roads that bridge it" {
  set_time_limit(3m)
  tab = open_town()
  expect is_grass(color_at(tab, 10.0, 14.0))
  expect is_water(color_at(tab, 22.0, 10.0))
  expect is_asphalt(color_at(tab, 10.5, 7.3)) and is_asphalt(color_at(tab, 22.3, 7.3))
}

test "trees and houses stand up from the ground, and cast shadows" {
  set_time_limit(3m)
  tab = open_town()
  (crown, roof) = (color_at(tab, 2.4, 1.1), color_at(tab, 25.0, 5.6))
  expect crown.r > 200 and crown.b > crown.g  // This tree is in blossom.
  expect Int(roof.r) > Int(roof.g) + 60
  expect Int(color_at(tab, 24.15, 6.45).g) + 25 < color_at(tab, 23.6, 6.0).g
}

test "each plant and its trucks are in their own color, and the trucks move" {
  set_time_limit(3m)
  tab = open_town()
  expect is_amber(color_at(tab, 3.05, 9.95)) and is_cobalt(color_at(tab, 30.95, 11.45))

  // One truck is at the pump of the middle slab, and the next is on its way to the bridge.
  expect shows_along(tab, (14.75, 11.2), (14.75, 12.3), color => is_cobalt(color))
  expect shows_along(tab, (23.5, 7.15), (25.0, 7.15), color => is_cobalt(color))
  expect not shows_along(tab, (16.0, 7.15), (17.5, 7.15), color => is_cobalt(color))
  wait(3s)
  draw(tab)
  expect not shows_along(tab, (23.5, 7.15), (25.0, 7.15), color => is_cobalt(color))
  expect shows_along(tab, (16.0, 7.15), (17.5, 7.15), color => is_cobalt(color))
}

test "a slab spreads over its gravel, from the pump" {
  set_time_limit(3m)
  tab = open_town()
  expect is_concrete(color_at(tab, 17.0, 9.0)) and is_gravel(color_at(tab, 17.1, 12.9))
  expect shows_along(tab, (15.1, 11.2), (15.1, 11.8), color => is_red(color))
  wait(35s)
  draw(tab)
  expect is_concrete(color_at(tab, 17.1, 12.9)) and is_gravel(color_at(tab, 17.1, 14.6))
}

test "the first slab shows its bands, its one seam and its paw prints" {
  set_time_limit(3m)
  tab = open_town()

  // It took twelve loads, whose bands are dark and light by turns.
  shades = List.filled_by(57, k => Int(color_at(tab, 7.2 + F64(k) * 0.1, 11.8).g))
  is_light = shades.map(shade => shade > 205)
  expect List.filled_by(56, k => is_light[k] != is_light[k + 1]).count(changes => changes) == 11

  // The plants were shut after five loads, which is 5/12 of the way along.
  expect shows_along(tab, (9.1, 10.0), (9.9, 10.0), color => color.g < 110)
  expect not shows_along(tab, (10.0, 10.0), (12.7, 10.0), color => color.g < 140)
  expect shows_along(tab, (7.3, 11.0), (8.4, 8.5), color => color.g < 140)
}

test "dragging moves the map" {
  set_time_limit(3m)
  tab = open_town()
  drag(tab, (18.0, 9.0), (14.0, 9.0))
  draw(tab)
  expect is_water(color_at(tab, 18.0, 10.0))
}

test "a browser with no GPU is told so" {
  tab = open_tab("/")
  wait(100ms)
  expect tab.is_visible("This page needs WebGPU.")
}
