// "Undo clear" is pressed by mouse, by finger and by the keys.
import test_tabs { css, wait }
import ../browsing {
  enter_at, hurry_to, paused_in_window, paused_town, press_all, ready_to_clear, slab_to_order,
  slabs_listed, tab_to, town_on_screen,
}
import ../looking { color_at, drag, draw, is_grass, seams_along, tap, to_pixels }

with test_tabs

test "a slab that's brought back has its card, its record and its seam as they were" {
  set_time_limit(10m)
  tab = ready_to_clear()
  tab.click("Look")
  tap(tab, 8.5, 9.5)
  draw(tab)
  (loads, seams) = (tab.texts(css(".record tbody tr")), seams_along(tab, (8.8, 10.0), (10.4, 10.0)))
  expect loads.size == 12 and not seams.is_empty() and not tab.is_visible("Undo clear")

  tab.click("Clear")
  tap(tab, 8.5, 9.5)
  hurry_to(tab, "16:00")
  draw(tab)
  expect slabs_listed(tab) == ["2", "3"] and is_grass(color_at(tab, 9.5, 10.0))

  tab.click("Undo clear")
  expect tab.texts(css(".pour"))[0] == "1 Market square 96 / 96 m³ 1 seam, and 32 paw prints"
  expect tab.texts(css(".record tbody tr")) == loads and not tab.is_visible("Undo clear")
  draw(tab)
  expect seams_along(tab, (8.8, 10.0), (10.4, 10.0)) == seams
}

test "the keys undo a whole drag, or the last tap that broke up a slab, and then do nothing" {
  set_time_limit(5m)
  tab = ready_to_clear()
  drag(tab, (8.5, 9.5), (16.5, 9.5))
  expect slabs_listed(tab) == ["2"]
  tab.press("meta+z")
  expect slabs_listed(tab) == ["1", "2", "3"]

  for (x, y) in [(8.5, 9.5), (8.5, 18.5), (2.5, 7.5)] { tap(tab, x, y) }
  tab.focus("Hold my new slabs")
  for _ in 0..2 {
    tab.press("ctrl+z")
    expect slabs_listed(tab) == ["2", "3"] and tab.count(css(".undo, .toast")) == 0
  }
}

test "the page says when something has been built there, and still offers to undo" {
  set_time_limit(5m)
  tab = ready_to_clear()
  tap(tab, 8.5, 9.5)
  tab.click("Road")
  drag(tab, (9.5, 7.5), (9.5, 9.5))
  tab.click("Undo clear")
  expect tab.is_visible("Something has been built there.") and slabs_listed(tab) == ["2", "3"]
  wait(100ms)
  tab.click("Undo clear")
  expect tab.count(css(".toast")) == 1
  wait(600ms)

  tab.click("Clear")
  for y in [8.5, 9.5] { tap(tab, 9.5, y) }
  tab.click("Undo clear")
  expect slabs_listed(tab) == ["1", "2", "3"]
}

test "the card, the label and the board of a pour answer an undo at once, while paused" {
  set_time_limit(10m)
  tab = slab_to_order()
  hurry_to(tab, "14:45")
  shown = tab.texts(css("aside, .site-label"))
  tab.click("Clear")
  tap(tab, 18.0, 4.0)
  expect tab.count(css(".site-label, .lane .leg-pour")) == 0

  tab.click("Undo clear")
  expect tab.texts(css(".pour"))[0] == "4 Café terrace yours 13 / 48 m³ Pouring until 15:51"
  expect tab.texts(css("aside, .site-label")) == shown and tab.count(css(".lane .leg-pour")) == 5
}

test "in any window, a clear is undone by pointer or by keys, and the map stays put" {
  set_time_limit(10m)
  tab = paused_town()
  var aim = (18, 12)
  for (width, height) in [(1420, 720), (390, 844), (360, 640)] {
    tab.resize(width, height)
    wait(200ms)
    town = town_on_screen(tab)
    for is_by_keys in [false, true] {
      if is_by_keys {
        press_all(tab, "7 enter")
        for _ in 0..2 { enter_at((8, 9), edit aim, tab) }
      } else {
        tab.click("Clear")
        tap(tab, 8.5, 9.5)
      }

      wait(200ms)
      button = tab.bounding_box("Undo clear")
      expect slabs_listed(tab) == ["2", "3"] and town_on_screen(tab) == town
      expect button.x + button.width <= F64(width) and not tab.overflows_horizontally("Undo clear")
      expect not button.overlaps(town) and not button.overlaps(tab.bounding_box(css(".clock")))

      if is_by_keys {
        tab_to(tab, "Undo clear")
        tab.press("enter")
      } else {
        tab.click("Undo clear")
      }

      wait(200ms)
      expect slabs_listed(tab) == ["1", "2", "3"] and town_on_screen(tab) == town
    }
  }
}

test "on a touch screen, a finger clears a slab and brings it back" {
  set_time_limit(5m)
  tab = paused_in_window(390, 844)
  tab.tap("Clear")
  (x, y) = to_pixels(tab, 8.5, 9.5)
  tab.finger_down(css("canvas"), x, y)
  tab.finger_up()
  expect slabs_listed(tab) == ["2", "3"]
  tab.tap("Undo clear")
  expect slabs_listed(tab) == ["1", "2", "3"]
}
