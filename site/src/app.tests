import test_tabs { BoundingBox, BrowserTab, TestColor, becomes_true, css, open_tab, role, wait }
import ./browsing {
  dismiss_council, enter_at, hurry_to, is_in_view, middle_of, paused_at_14_00, paused_in_window,
  paused_town, plant_field, press_all, press_at, ready_to_clear, slab_to_order, slabs_listed,
  start_field, tab_to, town_on_screen, wait_until,
}
import ./looking {
  color_at, drag, draw, is_amber, is_asphalt, is_cobalt, is_concrete, is_gravel, is_red,
  shows_along, point_at, tap, is_grass, is_water, open_town, seams_along, to_pixels,
}
import ./town/tools { Tool }

with test_tabs

test "the picture has meadows, a river and roads that bridge it" {
  set_time_limit(5m)
  tab = open_town()
  expect is_grass(color_at(tab, 10.0, 14.0))
  expect is_water(color_at(tab, 22.0, 10.0))
  expect shows_along(tab, (21.7, 23.7), (22.3, 23.7), color => color.r > 200)  // A duck.
  expect is_asphalt(color_at(tab, 10.5, 7.3)) and is_asphalt(color_at(tab, 22.3, 7.7))
  expect is_cobalt(color_at(tab, 22.3, 7.3))  // A dot of the way ahead of a loaded truck.
}

test "trees and houses stand up from the ground, and cast shadows" {
  set_time_limit(5m)
  tab = open_town()
  (crown, roof) = (color_at(tab, 2.4, 1.1), color_at(tab, 25.0, 5.6))
  expect crown.r > 200 and crown.b > crown.g  // This tree is in blossom.
  expect Int(roof.r) > Int(roof.g) + 60
  expect Int(color_at(tab, 24.15, 6.45).g) + 25 < color_at(tab, 23.6, 6.0).g
}

test "each plant and its trucks are in their own color, and the trucks move" {
  set_time_limit(5m)
  tab = open_town()
  expect is_amber(color_at(tab, 3.05, 9.95)) and is_cobalt(color_at(tab, 30.95, 11.45))

  // One truck is at the pump of the middle slab, and the next is on its way to the bridge.
  expect shows_along(tab, (14.75, 11.2), (14.75, 12.3), color => is_cobalt(color))
  expect shows_along(tab, (23.5, 7.15), (25.0, 7.15), color => is_cobalt(color))
  expect not shows_along(tab, (16.0, 7.15), (17.5, 7.15), color => is_cobalt(color))

  // Its gauge.
  expect shows_along(tab, (23.8, 6.75), (24.6, 6.75), color => color.g > 190 and color.r < 130)
  wait(3s)
  draw(tab)
  expect not shows_along(tab, (23.5, 7.15), (25.0, 7.15), color => is_cobalt(color))
  expect shows_along(tab, (16.0, 7.15), (17.5, 7.15), color => is_cobalt(color))
}

test "a slab spreads over its gravel, from the pump" {
  set_time_limit(20m)
  tab = open_town()
  expect is_concrete(color_at(tab, 17.0, 9.0)) and is_gravel(color_at(tab, 17.1, 12.9))
  expect shows_along(tab, (15.1, 11.2), (15.1, 11.8), color => is_red(color))

  // The crew.
  expect shows_along(tab, (15.5, 10.9), (18.5, 10.9), color => color.r > 235 and color.b < 90)
  expect color_at(tab, 17.0, 9.7).g < 150  // It's dark while it's wet.
  wait(35s)
  draw(tab)
  expect is_concrete(color_at(tab, 17.1, 12.9)) and is_gravel(color_at(tab, 17.1, 14.6))
}

test "the first slab shows its bands, its one seam and its paw prints" {
  set_time_limit(5m)
  tab = open_town()

  // It took twelve loads, whose bands are dark and light by turns.
  shades = List.filled_by(57, k => Int(color_at(tab, 7.2 + F64(k) * 0.1, 11.8).g))
  is_light = shades.map(shade => shade > 205)
  expect List.filled_by(56, k => is_light[k] != is_light[k + 1]).count(changes => changes) == 11

  // The plants were shut after five loads, which is 5/12 of the way along.
  expect shows_along(tab, (9.1, 10.0), (9.9, 10.0), color => color.g < 110)
  expect not shows_along(tab, (10.0, 10.0), (12.7, 10.0), color => color.g < 140)
  expect shows_along(tab, (7.4, 11.08), (7.8, 11.1), color => color.g < 150)

  // It has cured, and so has its market stalls.
  expect shows_along(tab, (7.6, 8.15), (8.3, 8.15), color => color.r > 220 and color.b < 110)
}

test "two closures leave two seams in a slab that runs south, and in one that runs west" {
  set_time_limit(10m)
  tab = open_town(is_drawn: false)
  dismiss_council(tab)
  tab.click("Close road")
  tab.click("Fast")

  // Both plants' gates are shut twice, for 40 minutes each time.
  for _ in 0..4 {
    for x in [5.5, 28.5] { tap(tab, x, 11.5) }
    wait(4s)
  }

  wait(9s)
  tab.click("Look")
  draw(tab)

  // Each slab takes 14 loads, and each load 0.48 tiles. The car park starts at y = 8.14.
  tap(tab, 17.0, 10.0)
  expect late_loads(tab) == ["9", "12"]
  expect are_near(seams_along(tab, (16.5, 8.2), (16.5, 14.7)).map(at => at.1), [11.98, 13.42])

  // The ball court starts at x = 13.86.
  tap(tab, 10.0, 19.0)
  expect late_loads(tab) == ["11", "14"]
  expect are_near(seams_along(tab, (13.7, 19.5), (7.2, 19.5)).map(at => at.0), [9.06, 7.62])
}

// The numbers of the loads that the open record marks with a seam.
fn late_loads(tab: BrowserTab) -> List<Text> {
  tab.texts(css(".record tbody tr"))
    .filter(row => row.contains("seam"))
    .map(row => Text(row.cut(' ').0))
}

fn are_near(found: [F64], expected: [F64]) -> Bool {
  found.size == expected.size
    and List.filled_by(found.size, k => (found[k] - expected[k]).abs()).all(off => off < 0.2)
}

test "dragging moves the map" {
  set_time_limit(5m)
  tab = open_town(is_drawn: false)
  drag(tab, (18.0, 9.0), (14.0, 9.0))
  draw(tab)
  expect is_water(color_at(tab, 18.0, 10.0))
}

test "a slab is measured as it's dragged out, and laid where it was shown" {
  set_time_limit(5m)
  tab = open_town(is_drawn: false)
  tab.click("Slab")
  point_at(tab, 7.5, 13.5)
  tab.pointer_down()
  point_at(tab, 11.5, 15.5)
  draw(tab)
  expect tab.texts(css(".hint")) == ["5 × 3 tiles is 60 m³, or 8 loads."]
  expect color_at(tab, 12.0, 14.5).r > 230 and is_grass(color_at(tab, 12.5, 14.5))

  tab.pointer_up()
  drag(tab, (11.5, 14.5), (13.5, 15.5))
  expect tab.is_visible("That needs clear, dry ground.")
  draw(tab)
  expect is_gravel(color_at(tab, 9.5, 14.5)) and is_grass(color_at(tab, 13.3, 14.5))
}

test "roads are drawn, closed and cleared, and a plant is placed" {
  set_time_limit(5m)
  tab = open_town(is_drawn: false)
  tab.press("3")
  drag(tab, (28.5, 14.5), (34.5, 14.5))
  tab.click("Close road")
  tap(tab, 31.5, 14.5)
  tab.click("Clear")
  tap(tab, 33.5, 14.5)
  tab.click("Plant")
  tap(tab, 10.0, 5.0)
  tab.click("Look")
  draw(tab)
  expect is_asphalt(color_at(tab, 29.5, 14.3)) and is_grass(color_at(tab, 33.5, 14.5))
  expect shows_along(tab, (31.1, 13.9), (31.1, 14.8), color => is_red(color))

  // The third plant is red.
  expect shows_along(tab, (9.12, 5.0), (9.12, 6.8), color => is_red(color))
}

test "a slab can be outlined with the keyboard alone" {
  set_time_limit(5m)
  tab = open_town(is_drawn: false)
  tab.focus(css("canvas"))

  // The aim starts in the middle of the map, at (18, 12).
  press_all(tab, "2 enter right right right right right right enter right right down")
  expect tab.texts(css(".hint")) == ["3 × 2 tiles is 24 m³, or 3 loads."]
  tab.press("enter")
  expect tab.texts(css(".pour .volume")).has("0 / 24 m³")
}

test "Enter clears nothing unseen, and the map follows an aim that leaves it" {
  set_time_limit(5m)
  tab = open_town(is_drawn: false)

  // The aim is on a slab, with the start set, when the pointer takes over.
  press_all(tab, "7 enter enter")
  point_at(tab, 30.0, 20.0)
  press_all(tab, "enter enter")
  expect tab.count(css(".pour")) == 3
  tab.press("enter")
  expect tab.count(css(".pour")) == 2

  press_all(tab, "+ + + + + +")
  label_x = tab.bounding_box(css(".site-label")).x
  for _ in 0..10 { tab.press("left") }
  expect tab.bounding_box(css(".site-label")).x > label_x + 100.0
}

// Uses each tool by keys or by the pointer, and returns the panel and the colors at those places.
fn after_each_tool(is_by_keys: Bool) -> (List<Text>, List<TestColor>) {
  tab = open_town(is_drawn: false)
  tab.press("p")
  var aim = (18, 12)
  for tool in Tool.all {
    (from, to) = trial_of(tool) else continue
    tab.press("{Int(tool) + 1}")
    if not is_by_keys {
      drag(tab, middle_of(from), middle_of(to))
      continue
    }

    tab.press("enter")
    if tool.is_dragged { enter_at(from, edit aim, tab) }
    enter_at(to, edit aim, tab)
  }

  tab.press("escape")
  draw(tab)
  places = Tool.all.filter_map(trial_of).map(((_, to)) => middle_of(to))
  seen = (tab.texts(css("aside")), places.map(((x, y)) => color_at(tab, x, y - 0.15)))
  tab.close()
  seen
}

// The tiles where a use of each tool starts and ends. A slab's card does what Look does.
table trial_of(tool: Tool) -> ((Int, Int), (Int, Int))? {
  :look  => none
  :slab  => ((13, 13), (11, 14))
  :road  => ((10, 15), (9, 14))
  :plant => ((9, 4), (9, 4))
  :close => ((8, 16), (8, 16))
  :ball  => ((10, 13), (10, 13))
  :clear => ((10, 12), (10, 10))
}

test "every tool does by the keyboard what it does by the pointer" {
  set_time_limit(10m)
  expect after_each_tool(true) == after_each_tool(false)
}

test "the dog runs to its ball" {
  set_time_limit(5m)
  tab = open_town(is_drawn: false)
  tab.click("Ball")
  tap(tab, 10.5, 14.0)
  tab.click("Look")
  draw(tab)
  expect shows_along(tab, (10.5, 13.6), (10.5, 14.1), color => color.r > 190 and color.g > 210)
  expect not shows_along(tab, (10.2, 13.5), (10.2, 14.5), color => is_gravel(color))
  wait(4500ms)
  draw(tab)
  expect shows_along(tab, (10.2, 13.5), (10.2, 14.5), color => is_gravel(color))  // It's sandy.
}

test "the clock can be paused and hurried, and the lamps come on at night" {
  set_time_limit(20m)
  tab = paused_town()
  wait(5s)
  expect tab.texts(css("time")) == ["Day 1 10:03"]
  tab.click("Fast")
  wait(84s)
  tab.press("p")
  draw(tab)
  expect tab.texts(css("time")) == ["Day 2 00:03"]
  expect color_at(tab, 20.0, 21.0).g < 90 and color_at(tab, 28.2, 2.5).r > 60
}

test "the panel's ledger adds up, and it tells how each slab is going" {
  set_time_limit(5m)
  tab = paused_town()
  expect tab.texts(css(".ledger dd")) == ["240", "38", "202", "0"]
  expect tab.texts(css(".pour .volume")) == ["64 / 112 m³", "42 / 112 m³", "96 / 96 m³"]
  expect tab.texts(css(".outlook"))
    == ["Pouring until 11:31", "Pouring until 12:17", "1 seam, and 32 paw prints"]
  expect tab.count(css(".mood-scarred .load-poured")) == 12 and tab.count(css(".chain .seam")) == 1

  tab.click("Slab")
  drag(tab, (31.5, 20.5), (33.5, 22.0))
  expect tab.texts(css(".site-label.mood-waiting")) == ["4 Needs a road beside it"]
  label = tab.bounding_box(css(".site-label.mood-waiting"))
  (x, y) = to_pixels(tab, 32.5, 23.0)
  expect (label.x + label.width / 2.0 - x).abs() < 2.0 and label.y < y < label.y + label.height
}

test "tapping a slab opens its record, and the board shows the trucks that are stuck" {
  set_time_limit(5m)
  tab = open_town(is_drawn: false)
  tap(tab, 11.0, 10.0)
  expect tab.count(css(".record tbody tr")) == 12
  expect tab.texts(css(".record tbody tr"))[..2] == ["1 1 8 01:17 17 0", "2 2 8 01:32 17 5"]
  expect tab.texts(css(".record .late")) == ["seam 58"]

  expect tab.count(css(".lane")) == 10 and tab.count(css(".lane .leg-stuck")) == 0
  expect Set.of(tab.texts(css(".lane .leg-pour"))) == Set.of(["2", "3"])
  tab.click("Close road")
  tap(tab, 21.5, 7.5)
  tap(tab, 20.5, 16.5)

  // Of the eastern plant's trucks, one is at the pump and one is loading. A third was on its way,
  // but turned back at the first closure, and has an open road home.
  expect tab.count(css(".lane.plant-1 .leg-stuck")) == 2
    and tab.count(css(".lane.plant-0 .leg-stuck")) == 0
}

test "loads that are cut off come back, and the ledger and the slab's record count them" {
  set_time_limit(5m)
  tab = open_town(is_drawn: false)
  dismiss_council(tab)
  tap(tab, 17.0, 10.0)
  tab.click("Close road")
  tap(tab, 21.5, 7.5)
  tap(tab, 20.5, 16.5)
  tab.click("Fast")
  wait(30s)

  // Two full trucks were east of the river, and the three slabs hold 320 m³.
  expect tab.texts(css(".ledger dd")) == ["336", "0", "320", "16"]
  expect tab.has_text(css(".record"), " 16 m³ couldn't be poured, and went back.")
}

// The road is closed at 15:00, which sends the fourth of six loads the long way round.
fn slab_with_late_load() -> BrowserTab {
  tab = paused_at_14_00()
  tab.click("Slab")
  drag(tab, (23.5, 13.5), (26.5, 15.5))
  hurry_to(tab, "15:00")
  tab.click("Close road")
  tap(tab, 27.5, 16.5)
  tab
}

test "a plant that's placed while paused takes the seam off the card at once" {
  set_time_limit(5m)
  tab = slab_with_late_load()
  expect tab.texts(css(".mood-strained .outlook")) == ["Seam ahead: a pause of 45 min"]
  expect tab.count(css(".mood-strained .seam")) == 1

  tab.click("Plant")
  tap(tab, 24.0, 19.0)
  expect tab.texts(css(".mood-steady .outlook")) == ["Pouring until 16:13"]
  expect tab.count(css(".mood-steady .seam")) == 0 and tab.count(css(".load-booked.plant-2")) == 3
  expect tab.count(css(".lane.plant-2 .leg-pour")) == 3
}

test "a slab that has got a seam says so while it's still being poured" {
  set_time_limit(20m)
  tab = slab_with_late_load()
  hurry_to(tab, "15:45")
  expect tab.texts(css(".mood-scarred .outlook"))[0] == "1 seam so far. Pouring until 16:28"
  expect tab.count(css(".mood-steady")) == 0
}

// ## Orders

fn pick(tab: BrowserTab, field: Str, choice: Str) {
  tab.click(css(field))
  tab.click(role(:option, choice))
}

// What the first card says, and the two settings under it.
fn order_shown(tab: BrowserTab) -> List<Text> {
  tab.texts(css(".outlook"))[..1] + tab.texts(css(start_field)) + tab.texts(css(plant_field))
}

test "the card, the label and the board answer an order at once, while paused" {
  set_time_limit(5m)
  tab = slab_to_order(is_held: true)
  tap(tab, 18.0, 4.0)
  expect order_shown(tab) == ["On hold", "On hold", "Any plant"]
  expect tab.texts(css(".site-label")) == ["4 On hold"] and tab.count(css(".lane i")) == 0

  tab.click(css(start_field))
  choices = tab.texts(role(:option))
  expect choices[..3] == ["As soon as possible", "On hold", "14:15"]
  expect choices.size == 98 and choices.last() == "14:00 tomorrow"
  tab.click(role(:option, "14:15"))
  expect order_shown(tab) == ["Booked to start at 14:23, asked for 14:15", "14:15", "Any plant"]
  expect tab.count(css(".lane.plant-1 .leg-pour")) == 6 and tab.count(css(".only")) == 0

  pick(tab, plant_field, "Amber only")
  expect tab.count(css(".lane.plant-0 .leg-pour")) == 6 and tab.count(css(".lane.plant-1 i")) == 0
  pick(tab, start_field, "09:00 tomorrow")
  expect tab.texts(css(".site-label")) == ["4 Booked to start at 09:00 tomorrow"]
  expect tab.texts(css(".pour .only")) == ["Amber only"]

  tab.click("Clear")
  tap(tab, 2.5, 11.5)
  expect order_shown(tab) == ["Needs the Amber plant", "09:00 tomorrow", "Amber only"]
  expect tab.texts(css("time")) == ["Day 1 14:00"]
}

test "a begun pour can only be opened to any plant, and its card says when that would save it" {
  set_time_limit(20m)
  tab = slab_to_order()
  tap(tab, 18.0, 4.0)
  pick(tab, plant_field, "Cobalt only")
  expect tab.count(css(".settings small, .settings [aria-disabled=true]")) == 0

  // The focus stays where it is, though the start is fixed under it.
  tab.click("Fast")
  tab.focus(css(start_field))
  wait(3s)
  expect tab.is_focused(css(start_field)) and tab.is_disabled(css(start_field))
  expect tab.has_text(css(".settings"), "The pour has begun, so its start is fixed")

  hurry_to(tab, "14:50")
  tab.click("Close road")
  tap(tab, 22.5, 7.5)
  expect order_shown(tab) == ["Seam ahead: a pause of 23 min", "As soon as possible", "Cobalt only"]
  expect tab.texts(css(".advice")) == ["Another plant could save it"]

  tab.click(css(plant_field))
  expect tab.texts(css("[role=option][aria-disabled=true]")) == ["Amber only"]
  tab.click(role(:option, "Any plant"))
  expect order_shown(tab)[0].starts_with("Pouring until") and tab.count(css(".advice, .only")) == 0
  expect tab.texts(css(".settings small")) == ["The pour has begun, so its order is fixed."]

  hurry_to(tab, "17:00")
  expect tab.count(css(".record")) == 1 and tab.count(css(".settings")) == 0
}

fn give_orders_in_window(width: Int, height: Int) {
  for is_by_keys in [false, true] {
    tab = slab_to_order(is_held: true)
    tab.resize(width, height)
    tab.click("Play")
    if is_by_keys {
      tab_to(tab, css(".pour", showing: "On hold"))
      press_all(tab, "enter tab tab enter down enter")
    } else {
      tap(tab, 18.0, 4.0)
      expect is_in_view(tab, start_field)
      pick(tab, plant_field, "Amber only")
    }

    // Seven seconds is over a quarter of an hour.
    wait(7s)
    expect tab.is_focused(css(plant_field))
    if is_by_keys { press_all(tab, "shift+tab 1 8") } else { tab.click(css(start_field)) }
    row = tab.bounding_box(role(:option, "18:00"))
    wait(7s)
    expect tab.bounding_box(role(:option, "18:00")) == row
    if is_by_keys { tab.press("enter") } else { tab.click(role(:option, "18:00")) }

    wait(7s)
    expect tab.is_focused(css(start_field))
    expect order_shown(tab) == ["Booked to start at 18:00", "18:00", "Amber only"]
    expect is_in_view(tab, start_field) and is_in_view(tab, plant_field)

    // These are the longest choices.
    pick(tab, plant_field, "Cobalt only")
    pick(tab, start_field, "As soon as possible")
    expect is_in_view(tab, start_field) and is_in_view(tab, plant_field)
    tab.close()
  }
}

test "with the clock running, an order is given by pointer or by keys, in a wide window" {
  set_time_limit(40m)
  give_orders_in_window(1420, 720)
}

test "with the clock running, an order is given by pointer or by keys, on a phone" {
  set_time_limit(10m)
  give_orders_in_window(390, 844)
}

// ## Undoing Clear

test "a slab that's brought back has its card, its record and its seam as they were" {
  set_time_limit(10m)
  tab = ready_to_clear()
  tab.click("Look")
  tap(tab, 8.5, 9.5)
  draw(tab)
  (loads, seams) = (tab.texts(css(".record tbody tr")), seams_along(tab, (8.8, 10.0), (10.4, 10.0)))
  expect loads.size == 12 and not seams.is_empty() and not tab.is_visible("Undo clear")

  tab.click("Clear")
  tap(tab, 8.5, 9.5)
  hurry_to(tab, "16:00")
  draw(tab)
  expect slabs_listed(tab) == ["2", "3"] and is_grass(color_at(tab, 9.5, 10.0))

  tab.click("Undo clear")
  expect tab.texts(css(".pour"))[0] == "1 Market square 96 / 96 m³ 1 seam, and 32 paw prints"
  expect tab.texts(css(".record tbody tr")) == loads and not tab.is_visible("Undo clear")
  draw(tab)
  expect seams_along(tab, (8.8, 10.0), (10.4, 10.0)) == seams
}

test "the keys undo a whole drag, or the last tap that broke up a slab, and then do nothing" {
  set_time_limit(5m)
  tab = ready_to_clear()
  drag(tab, (8.5, 9.5), (16.5, 9.5))
  expect slabs_listed(tab) == ["2"]
  tab.press("meta+z")
  expect slabs_listed(tab) == ["1", "2", "3"]

  for (x, y) in [(8.5, 9.5), (8.5, 18.5), (2.5, 7.5)] { tap(tab, x, y) }
  tab.focus("Hold my new slabs")
  for _ in 0..2 {
    tab.press("ctrl+z")
    expect slabs_listed(tab) == ["2", "3"] and tab.count(css(".undo, .toast")) == 0
  }
}

test "the page says when something has been built there, and still offers to undo" {
  set_time_limit(5m)
  tab = ready_to_clear()
  tap(tab, 8.5, 9.5)
  tab.click("Road")
  drag(tab, (9.5, 7.5), (9.5, 9.5))
  tab.click("Undo clear")
  expect tab.is_visible("Something has been built there.") and slabs_listed(tab) == ["2", "3"]
  wait(100ms)
  tab.click("Undo clear")
  expect tab.count(css(".toast")) == 1
  wait(600ms)

  tab.click("Clear")
  for y in [8.5, 9.5] { tap(tab, 9.5, y) }
  tab.click("Undo clear")
  expect slabs_listed(tab) == ["1", "2", "3"]
}

test "the card, the label and the board of a pour answer an undo at once, while paused" {
  set_time_limit(10m)
  tab = slab_to_order()
  hurry_to(tab, "14:45")
  shown = tab.texts(css("aside, .site-label"))
  tab.click("Clear")
  tap(tab, 18.0, 4.0)
  expect tab.count(css(".site-label, .lane .leg-pour")) == 0

  tab.click("Undo clear")
  expect tab.texts(css(".pour"))[0] == "4 Café terrace yours 13 / 48 m³ Pouring until 15:51"
  expect tab.texts(css("aside, .site-label")) == shown and tab.count(css(".lane .leg-pour")) == 5
}

test "in any window, a clear is undone by pointer or by keys, and the map stays put" {
  set_time_limit(10m)
  tab = paused_town()
  var aim = (18, 12)
  for (width, height) in [(1420, 720), (390, 844), (360, 640)] {
    tab.resize(width, height)
    wait(200ms)
    town = town_on_screen(tab)
    for is_by_keys in [false, true] {
      if is_by_keys {
        press_all(tab, "7 enter")
        for _ in 0..2 { enter_at((8, 9), edit aim, tab) }
      } else {
        tab.click("Clear")
        tap(tab, 8.5, 9.5)
      }

      wait(200ms)
      button = tab.bounding_box("Undo clear")
      expect slabs_listed(tab) == ["2", "3"] and town_on_screen(tab) == town
      expect button.x + button.width <= F64(width) and not tab.overflows_horizontally("Undo clear")
      expect not button.overlaps(town) and not button.overlaps(tab.bounding_box(css(".clock")))

      if is_by_keys {
        tab_to(tab, "Undo clear")
        tab.press("enter")
      } else {
        tab.click("Undo clear")
      }

      wait(200ms)
      expect slabs_listed(tab) == ["1", "2", "3"] and town_on_screen(tab) == town
    }
  }
}

test "on a touch screen, a finger clears a slab and brings it back" {
  set_time_limit(5m)
  tab = paused_in_window(390, 844)
  tab.tap("Clear")
  (x, y) = to_pixels(tab, 8.5, 9.5)
  tab.finger_down(css("canvas"), x, y)
  tab.finger_up()
  expect slabs_listed(tab) == ["2", "3"]
  tab.tap("Undo clear")
  expect slabs_listed(tab) == ["1", "2", "3"]
}

// ## Double clicks

fn middle_of_box(box: BoundingBox) -> (F64, F64) {
  (box.x + box.width / 2.0, box.y + box.height / 2.0)
}

test "a double click on Undo clear leaves the plant behind it, and a click a second later doesn't" {
  set_time_limit(10m)
  for is_finger in [false, true] {
    tab = ready_to_clear()
    tap(tab, 8.5, 9.5)
    button = middle_of_box(tab.bounding_box("Undo clear"))
    tab.click("Look")
    point_at(tab, 2.5, 11.5)
    tab.pointer_down()
    tab.point_at(css("canvas"), button.0, button.1)
    tab.pointer_up()
    tab.click("Clear")

    press_at(tab, button, is_finger: is_finger)
    wait(100ms)
    press_at(tab, button, is_finger: is_finger)
    expect slabs_listed(tab) == ["1", "2", "3"] and tab.count(css(".lane")) == 10

    wait(1s)
    press_at(tab, button, is_finger: is_finger)
    expect tab.count(css(".lane")) == 5
    tab.close()
  }
}

// The Slab tool refuses any tap on the map with a toast, so that shows which taps get through.
fn taps_refused(tab: BrowserTab) -> Int { tab.count(css(".toast", showing: "from 2 to 8 tiles")) }

// The control at `box` goes when it's pressed, and leaves the map behind it.
fn expect_place_to_be_kept(tab: BrowserTab, box: BoundingBox, is_finger: Bool) {
  press_at(tab, middle_of_box(box), is_finger: is_finger)
  for corner in [(box.x + 1.0, box.y + 1.0), (box.x + box.width - 1.0, box.y + box.height - 1.0)] {
    wait(200ms)
    press_at(tab, corner, is_finger: is_finger)
    expect taps_refused(tab) == 0
  }

  // The map answers just below it at once, and in its place once the time is up.
  press_at(tab, (box.x + 1.0, box.y + box.height + 12.0), is_finger: is_finger)
  expect taps_refused(tab) == 1
  tab.click(css(".toast button"))
  wait(550ms)

  // A finger would go on to click the button of a toast that came up under it.
  press_at(tab, middle_of_box(box))
  expect taps_refused(tab) == 1
  tab.click(css(".toast button"))
  wait(550ms)
}

test "for half a second, no control that goes when it's pressed lets a tap through to the map" {
  set_time_limit(10m)
  tab = paused_in_window(390, 844)
  tab.click("Slab")
  drag(tab, (17.5, 3.5), (19.5, 6.5))
  tab.click("Look")
  tap(tab, 18.0, 4.0)
  for (is_finger, start) in [(false, "12:00"), (true, "12:15")] {
    tab.click("Clear")
    tap(tab, 8.5, 9.5)
    tab.click("Slab")
    expect_place_to_be_kept(tab, tab.bounding_box("Undo clear"), is_finger)
    expect slabs_listed(tab).has("1")

    tap(tab, 8.5, 14.5)
    expect_place_to_be_kept(tab, tab.bounding_box(css(".toast button")), is_finger)

    tab.click(css(start_field))
    expect_place_to_be_kept(tab, tab.bounding_box(role(:option, start)), is_finger)
    expect tab.texts(css(start_field)) == [start]
  }
}

// ## Finding a slab's record

fn expect_record_in_view(tab: BrowserTab, number: Str) {
  wait(100ms)
  expect tab.texts(css(".pour[aria-expanded=true] .number-tag")) == [number]
  expect is_in_view(tab, ".pour[aria-expanded=true]")
  expect is_in_view(tab, ".record thead") and is_in_view(tab, ".record tbody tr")
}

test "on a phone, a tap on a finished slab brings its record into view" {
  set_time_limit(5m)
  tab = paused_in_window(390, 844)
  press_at(tab, to_pixels(tab, 8.5, 9.5), is_finger: true)
  expect_record_in_view(tab, "1")
}

test "on a phone, so does a tap on its card at the foot of a long list" {
  set_time_limit(5m)
  tab = paused_in_window(390, 844)
  tab.click("Slab")
  for (from, to) in [
    ((17, 3), (19, 6)), ((9, 3), (12, 6)), ((25, 9), (27, 13)), ((6, 13), (13, 15)),
  ] {
    drag(tab, middle_of(from), middle_of(to))
  }

  expect tab.count(css(".pour")) == 7
  tab.scroll_by(css("aside"), 0.0, 2000.0)
  tab.tap(css(".pour", showing: "96 / 96"))
  expect_record_in_view(tab, "1")
}

test "in a wide window, the record isn't left behind the council's switch by five plants' trucks" {
  set_time_limit(5m)
  tab = paused_in_window(1420, 720)
  tab.click("Plant")
  for (x, y) in [(10.0, 5.0), (24.0, 19.0), (26.0, 11.0)] { tap(tab, x, y) }
  expect tab.count(css(".lane")) == 25

  tab.click("Look")
  tap(tab, 8.5, 9.5)
  expect_record_in_view(tab, "1")
}

// An unfinished slab has its order where a finished one has its first load.
fn expect_slab_in_view(tab: BrowserTab, number: Str) {
  if tab.count(css(".settings")) == 0 { return expect_record_in_view(tab, number) }
  wait(100ms)
  expect tab.texts(css(".pour[aria-expanded=true] .number-tag")) == [number]
  expect is_in_view(tab, ".pour[aria-expanded=true]") and is_in_view(tab, start_field)
}

test "wherever the panel is, any slab that's tapped comes into view, and the panel then stays put" {
  set_time_limit(10m)
  for (width, height) in [(390, 844), (1420, 600)] {
    tab = paused_in_window(width, height)
    for (number, x, y) in [("1", 8.5, 9.5), ("3", 16.5, 9.5)] {
      tab.scroll_by(css("aside"), 0.0, 2000.0)
      tab.click(css(".pour", showing: if number == "1" { "Market square" } else { "Car park" }))
      expect_slab_in_view(tab, number)

      // Its record is open already.
      tab.click("Show the whole town")
      for down in [-2000.0, 2000.0] {
        tab.scroll_by(css("aside"), 0.0, down)
        tap(tab, x, y)
        expect_slab_in_view(tab, number)
      }
    }

    // Car park 3 is finished at 12:17.
    dismiss_council(tab)
    tab.scroll_by(css("aside"), 0.0, -2000.0)
    hurry_to(tab, "12:30")
    expect tab.count(css(".settings")) == 0 and is_in_view(tab, "h1")
    tab.close()
  }
}

// ## The rest of the page

test "a slab's label gives the minutes of a pause, once that's over ten" {
  set_time_limit(5m)
  tab = paused_town()
  dismiss_council(tab)
  tab.click("Close road")
  tap(tab, 22.5, 7.5)
  tap(tab, 20.5, 16.5)
  tab.click("Play")
  for (time, car_park) in [("10:21", "3"), ("10:22", "3 11 min"), ("10:28", "3 17 min")] {
    wait_until(tab, time)
    expect tab.texts(css(".site-label")) == ["2", car_park]
  }
}

test "Clear refuses a plant that has trucks out, and leaves a house without a word" {
  set_time_limit(5m)
  tab = paused_town()
  tab.click("Clear")
  tap(tab, 2.5, 11.5)
  expect tab.is_visible("That plant still has trucks out.") and tab.count(css(".lane")) == 10

  tap(tab, 17.5, 17.5)
  expect tab.count(css(".toast")) == 1 and not tab.is_visible("Undo clear")
  tab.click("Slab")
  drag(tab, (17.5, 17.5), (18.5, 18.5))
  expect tab.is_visible("That needs clear, dry ground.")
}

test "a card opens its record and zooms in, and a tap on the map opens one and doesn't" {
  set_time_limit(5m)
  tab = paused_town()
  whole = town_on_screen(tab)
  tab.click(css(".pour", showing: "Car park"))
  wait(200ms)
  expect tab.texts(css(".pour[aria-expanded=true] .number-tag")) == ["3"]
  expect tab.count(css(".settings, .record")) == 2 and town_on_screen(tab).width > whole.width * 2.0

  tab.click(css(".pour", showing: "Car park"))
  wait(200ms)
  expect tab.count(css(".settings, .record")) == 0 and town_on_screen(tab) == whole

  tap(tab, 8.5, 9.5)
  expect_record_in_view(tab, "1")
  expect town_on_screen(tab) == whole
  tap(tab, 10.5, 14.5)
  expect tab.count(css(".record")) == 0
}

test "the keys zoom in and show the whole town again, and Escape puts a tool down" {
  set_time_limit(5m)
  tab = paused_town()
  whole = town_on_screen(tab)
  tab.focus(css("canvas"))
  press_all(tab, "+ +")
  wait(200ms)
  expect town_on_screen(tab).width > whole.width * 1.2
  tab.press("0")
  wait(200ms)
  expect town_on_screen(tab) == whole

  for (key, tool) in [("7", "Clear"), ("escape", "Look")] {
    tab.press(key)
    expect tab.texts(css(".tools [aria-pressed=true]")) == [tool]
  }
}

test "F and P each pick their speed, and go back to Play if it's picked already" {
  set_time_limit(5m)
  tab = open_town(is_drawn: false)
  tab.focus(css("canvas"))
  for (key, speed) in [
    ("f", "Fast"), ("f", "Play"), ("p", "Pause"), ("f", "Fast"), ("p", "Pause"), ("p", "Play"),
  ] {
    tab.press(key)
    expect tab.attribute(css(".clock [aria-pressed=true]"), "aria-label") == speed
  }
}

test "the page tells of paw prints, and ticks off the feat" {
  set_time_limit(5m)
  tab = open_town(is_drawn: false)
  expect tab.texts(css(".feats summary small")) == ["0 / 6"]
  tab.click("Ball")
  tap(tab, 14.5, 20.5)
  expect becomes_true(10s, () => tab.is_visible("Biscuit is in the wet concrete of Ball court 2!"))
  expect tab.texts(css(".feats summary small")) == ["1 / 6"]
}

test "the council's digger closes a road, which the player can't open" {
  set_time_limit(5m)
  tab = open_town(is_drawn: false)
  tab.click("Fast")
  wait(16s)
  draw(tab)
  expect tab.is_visible("The council has dug up a road until 13:22. Draw a way round!")
  expect shows_along(
    tab,
    (16.2, 16.3),
    (16.8, 16.3),
    color => color.r > 230 and color.g > 195 and color.b < 90,
  )
  tab.click("Close road")
  tap(tab, 16.5, 16.5)
  expect tab.is_visible("The council is still digging there. Draw a road round it.")
}

test "with the council dismissed, no more slabs are ordered" {
  set_time_limit(5m)
  tab = open_town(is_drawn: false)
  dismiss_council(tab)
  tab.click("Fast")
  wait(16s)
  expect tab.texts(css(".pour .volume")) == ["112 / 112 m³", "112 / 112 m³", "96 / 96 m³"]
}

test "a town with no slabs, or only an unpoured one, is drawn and says so" {
  set_time_limit(5m)
  tab = open_town(is_drawn: false)
  tab.click("Clear")
  for (x, y) in [(10.0, 10.0), (17.0, 10.0), (10.0, 19.0)] { tap(tab, x, y) }
  tab.click("Slab")
  draw(tab)
  expect is_grass(color_at(tab, 10.0, 10.0))
  expect tab.is_visible("There are none. Drag one out with the Slab tool.")

  drag(tab, (8.5, 10.5), (11.5, 13.5))
  draw(tab)
  expect is_gravel(color_at(tab, 10.1, 11.1))
}

test "the same town comes back after the GPU is lost" {
  set_time_limit(5m)
  tab = open_town(is_drawn: false)
  tab.click("Road")
  drag(tab, (28.5, 14.5), (34.5, 14.5))
  tab.lose_gpu(missing_for: 1s)
  wait(3s)
  draw(tab)
  expect is_asphalt(color_at(tab, 31.5, 14.3))
}

test "on a phone the controls fit, and a pinch zooms without using the tool" {
  set_time_limit(5m)
  tab = paused_in_window(390, 800)
  tools = tab.bounding_box(css(".tools"))
  expect tools.x >= 0.0 and tools.x + tools.width <= 390.0

  tab.click("Slab")
  before = tab.bounding_box(css(".site-label", text: "2"))
  tab.finger_down(css("canvas"), 90.0, 280.0)
  tab.finger_down(css("canvas"), 120.0, 295.0, finger: 2)
  tab.finger_move(css("canvas"), 140.0, 305.0, finger: 2)
  tab.finger_up(finger: 2)
  tab.finger_up()
  expect tab.bounding_box(css(".site-label", text: "2")).y > before.y + 20.0
  expect tab.count(css(".pour")) == 3 and tab.count(css(".toast")) == 0
}

test "with the whole town shown, the tiles at its top and bottom can be pointed at" {
  set_time_limit(5m)
  for (width, height) in [(1420, 720), (390, 844)] {
    tab = paused_in_window(width, height)
    tab.click("Show the whole town")
    wait(200ms)
    town = town_on_screen(tab)
    tab.click("Slab")
    wait(200ms)
    expect town_on_screen(tab) == town

    scale = town.width / 36.0
    for (x, y) in [(1.5, 0.5), (8.5, 0.5), (14.5, 20.5), (14.5, 22.5)] {
      tab.point_at(css("canvas"), town.x + x * scale, town.y + y * scale)
      tab.pointer_down()
      tab.point_at(css("canvas"), town.x + (x + 2.0) * scale, town.y + (y + 1.0) * scale)
      expect tab.texts(css(".hint")) == ["3 × 2 tiles is 24 m³, or 3 loads."]
      tab.point_at(css("canvas"), town.x + x * scale, town.y + y * scale)
      tab.pointer_up()
    }

    tab.close()
  }
}

test "in any window and with any tool, the whole town stays put, and clear of every control" {
  set_time_limit(5m)
  tab = paused_town()
  for (width, height) in [
    (1420, 720), (1920, 700), (1000, 600), (844, 390), (390, 844), (360, 640),
  ] {
    tab.resize(width, height)
    tab.press("1")
    wait(200ms)
    (town, map) = (town_on_screen(tab), tab.bounding_box(css("canvas")))
    expect town.x > -1.0 and town.x + town.width < map.width + 1.0
    expect town.y > 0.0 and town.y + town.height < map.height and town.height > map.height / 3.0

    // A tool that's picked by its key shows both lines of hints.
    for tool in Tool.all {
      tab.press("{Int(tool) + 1}")
      wait(200ms)
      controls = tab.bounding_boxes(css(".clock, .tools, .hint, .key-hint"))
      expect controls.size == (if tool == :look { 3 } else { 4 })
      expect town_on_screen(tab) == town and not controls.any(box => box.overlaps(town))
    }
  }
}

test "random clicks don't break the page" {
  set_time_limit(5m)
  open_town(is_drawn: false).run_random_steps(40)
}

test "a browser with no GPU is told so" {
  tab = open_tab("/")
  wait(100ms)
  expect tab.is_visible("This page needs WebGPU.")
}
