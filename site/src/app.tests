import test_tabs { css, open_tab, wait }
import ./looking { color_at, drag, draw, is_asphalt, is_grass, is_water, open_town }

with test_tabs

test "the picture has meadows, a river and roads that bridge it" {
  tab = open_town()
  expect is_grass(color_at(tab, 18.5, 9.5))
  expect is_water(color_at(tab, 22.0, 10.0))
  expect is_asphalt(color_at(tab, 18.5, 7.3)) and is_asphalt(color_at(tab, 22.3, 7.3))
}

test "trees and houses stand up from the ground, and cast shadows" {
  tab = open_town()
  (crown, roof) = (color_at(tab, 7.4, 10.1), color_at(tab, 25.0, 5.6))
  expect crown.r > 200 and crown.b > crown.g  // This tree is in blossom.
  expect Int(roof.r) > Int(roof.g) + 60
  expect Int(color_at(tab, 24.15, 6.45).g) + 25 < color_at(tab, 23.6, 6.0).g
}

test "dragging moves the map" {
  tab = open_town()
  drag(tab, (18.0, 9.0), (14.0, 9.0))
  draw(tab)
  expect is_water(color_at(tab, 18.0, 10.0))
}

test "a browser with no GPU is told so" {
  tab = open_tab("/")
  wait(100ms)
  expect tab.is_visible("This page needs WebGPU.")
}
