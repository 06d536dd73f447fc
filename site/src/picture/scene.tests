// These look at the pixels that Chromium draws.
import test_tabs { BrowserTab, css, wait }
import ../browsing { dismiss_council, paused_town }
import ../looking {
  color_at, draw, is_amber, is_asphalt, is_cobalt, is_concrete, is_grass, is_gravel, is_red,
  is_water, open_town, seams_along, shows_along, tap,
}

with test_tabs

test "the picture has meadows, a river and roads that bridge it" {
  set_time_limit(5m)
  tab = open_town()
  expect is_grass(color_at(tab, 10.0, 14.0))
  expect is_water(color_at(tab, 22.0, 10.0))
  expect shows_along(tab, (21.7, 23.7), (22.3, 23.7), color => color.r > 200)  // A duck.
  expect is_asphalt(color_at(tab, 10.5, 7.3)) and is_asphalt(color_at(tab, 22.3, 7.7))
  expect is_cobalt(color_at(tab, 22.3, 7.3))  // A dot of the way ahead of a loaded truck.
}

test "trees and houses stand up from the ground, and cast shadows" {
  set_time_limit(5m)
  tab = open_town()
  (crown, roof) = (color_at(tab, 2.4, 1.1), color_at(tab, 25.0, 5.6))
  expect crown.r > 200 and crown.b > crown.g  // This tree is in blossom.
  expect Int(roof.r) > Int(roof.g) + 60
  expect Int(color_at(tab, 24.15, 6.45).g) + 25 < color_at(tab, 23.6, 6.0).g
}

test "each plant and its trucks are in their own color, and the trucks move" {
  set_time_limit(5m)
  tab = open_town()
  expect is_amber(color_at(tab, 3.05, 9.95)) and is_cobalt(color_at(tab, 30.95, 11.45))

  // One truck is at the pump of the middle slab, and the next is on its way to the bridge.
  expect shows_along(tab, (14.75, 11.2), (14.75, 12.3), color => is_cobalt(color))
  expect shows_along(tab, (23.5, 7.15), (25.0, 7.15), color => is_cobalt(color))
  expect not shows_along(tab, (16.0, 7.15), (17.5, 7.15), color => is_cobalt(color))

  // Its gauge.
  expect shows_along(tab, (23.8, 6.75), (24.6, 6.75), color => color.g > 190 and color.r < 130)
  wait(3s)
  draw(tab)
  expect not shows_along(tab, (23.5, 7.15), (25.0, 7.15), color => is_cobalt(color))
  expect shows_along(tab, (16.0, 7.15), (17.5, 7.15), color => is_cobalt(color))
}

test "a slab spreads over its gravel, from the pump" {
  set_time_limit(20m)
  tab = open_town()
  expect is_concrete(color_at(tab, 17.0, 9.0)) and is_gravel(color_at(tab, 17.1, 12.9))
  expect shows_along(tab, (15.1, 11.2), (15.1, 11.8), color => is_red(color))

  // The crew.
  expect shows_along(tab, (15.5, 10.9), (18.5, 10.9), color => color.r > 235 and color.b < 90)
  expect color_at(tab, 17.0, 9.7).g < 150  // It's dark while it's wet.
  wait(35s)
  draw(tab)
  expect is_concrete(color_at(tab, 17.1, 12.9)) and is_gravel(color_at(tab, 17.1, 14.6))
}

test "the first slab shows its bands, its one seam and its paw prints" {
  set_time_limit(5m)
  tab = open_town()

  // It took twelve loads, whose bands are dark and light by turns.
  shades = List.filled_by(57, k => Int(color_at(tab, 7.2 + F64(k) * 0.1, 11.8).g))
  is_light = shades.map(shade => shade > 205)
  expect List.filled_by(56, k => is_light[k] != is_light[k + 1]).count(changes => changes) == 11

  // The plants were shut after five loads, which is 5/12 of the way along.
  expect shows_along(tab, (9.1, 10.0), (9.9, 10.0), color => color.g < 110)
  expect not shows_along(tab, (10.0, 10.0), (12.7, 10.0), color => color.g < 140)
  expect shows_along(tab, (7.4, 11.08), (7.8, 11.1), color => color.g < 150)

  // It has cured, and so has its market stalls.
  expect shows_along(tab, (7.6, 8.15), (8.3, 8.15), color => color.r > 220 and color.b < 110)
}

test "two closures leave two seams in a slab that runs south, and in one that runs west" {
  set_time_limit(10m)
  tab = open_town(is_drawn: false)
  dismiss_council(tab)
  tab.click("Close road")
  tab.click("Fast")

  // Both plants' gates are shut twice, for 40 minutes each time.
  for _ in 0..4 {
    for x in [5.5, 28.5] { tap(tab, x, 11.5) }
    wait(4s)
  }

  wait(9s)
  tab.click("Look")
  draw(tab)

  // Each slab takes 14 loads, and each load 0.48 tiles. The car park starts at y = 8.14.
  tap(tab, 17.0, 10.0)
  expect late_loads(tab) == ["9", "12"]
  expect are_near(seams_along(tab, (16.5, 8.2), (16.5, 14.7)).map(at => at.1), [11.98, 13.42])

  // The ball court starts at x = 13.86.
  tap(tab, 10.0, 19.0)
  expect late_loads(tab) == ["11", "14"]
  expect are_near(seams_along(tab, (13.7, 19.5), (7.2, 19.5)).map(at => at.0), [9.06, 7.62])
}

// The numbers of the loads that the open record marks with a seam.
fn late_loads(tab: BrowserTab) -> List<Text> {
  tab.texts(css(".record tbody tr"))
    .filter(row => row.contains("seam"))
    .map(row => Text(row.cut(' ').0))
}

fn are_near(found: [F64], expected: [F64]) -> Bool {
  found.size == expected.size
    and List.filled_by(found.size, k => (found[k] - expected[k]).abs()).all(off => off < 0.2)
}

test "the dog runs to its ball" {
  set_time_limit(5m)
  tab = open_town(is_drawn: false)
  tab.click("Ball")
  tap(tab, 10.5, 14.0)
  tab.click("Look")
  draw(tab)
  expect shows_along(tab, (10.5, 13.6), (10.5, 14.1), color => color.r > 190 and color.g > 210)
  expect not shows_along(tab, (10.2, 13.5), (10.2, 14.5), color => is_gravel(color))
  wait(4500ms)
  draw(tab)
  expect shows_along(tab, (10.2, 13.5), (10.2, 14.5), color => is_gravel(color))  // It's sandy.
}

test "the clock can be paused and hurried, and the lamps come on at night" {
  set_time_limit(20m)
  tab = paused_town()
  wait(5s)
  expect tab.texts(css("time")) == ["Day 1 10:03"]
  tab.click("Fast")
  wait(84s)
  tab.press("p")
  draw(tab)
  expect tab.texts(css("time")) == ["Day 2 00:03"]
  expect color_at(tab, 20.0, 21.0).g < 90 and color_at(tab, 28.2, 2.5).r > 60
}

test "the council's digger closes a road, which the player can't open" {
  set_time_limit(5m)
  tab = open_town(is_drawn: false)
  tab.click("Fast")
  wait(16s)
  draw(tab)
  expect tab.is_visible("The council has dug up a road until 13:22. Draw a way round!")
  expect shows_along(
    tab,
    (16.2, 16.3),
    (16.8, 16.3),
    color => color.r > 230 and color.g > 195 and color.b < 90,
  )
  tab.click("Close road")
  tap(tab, 16.5, 16.5)
  expect tab.is_visible("The council is still digging there. Draw a road round it.")
}
