// The second half of a double click doesn't reach the map.
import test_tabs { BoundingBox, BrowserTab, css, role, wait }
import ../browsing { paused_in_window, press_at, ready_to_clear, slabs_listed, start_field }
import ../looking { drag, point_at, tap }

with test_tabs

fn middle_of_box(box: BoundingBox) -> (F64, F64) {
  (box.x + box.width / 2.0, box.y + box.height / 2.0)
}

test "a double click on Undo clear leaves the plant behind it, and a click a second later doesn't" {
  set_time_limit(10m)
  for is_finger in [false, true] {
    tab = ready_to_clear()
    tap(tab, 8.5, 9.5)
    button = middle_of_box(tab.bounding_box("Undo clear"))
    tab.click("Look")
    point_at(tab, 2.5, 11.5)
    tab.pointer_down()
    tab.point_at(css("canvas"), button.0, button.1)
    tab.pointer_up()
    tab.click("Clear")

    press_at(tab, button, is_finger: is_finger)
    wait(100ms)
    press_at(tab, button, is_finger: is_finger)
    expect slabs_listed(tab) == ["1", "2", "3"] and tab.count(css(".lane")) == 10

    wait(1s)
    press_at(tab, button, is_finger: is_finger)
    expect tab.count(css(".lane")) == 5
    tab.close()
  }
}

// The Slab tool refuses any tap on the map with a toast, so that shows which taps get through.
fn taps_refused(tab: BrowserTab) -> Int { tab.count(css(".toast", showing: "from 2 to 8 tiles")) }

// The control at `box` goes when it's pressed, and leaves the map behind it.
fn expect_place_to_be_kept(tab: BrowserTab, box: BoundingBox, is_finger: Bool) {
  press_at(tab, middle_of_box(box), is_finger: is_finger)
  for corner in [(box.x + 1.0, box.y + 1.0), (box.x + box.width - 1.0, box.y + box.height - 1.0)] {
    wait(200ms)
    press_at(tab, corner, is_finger: is_finger)
    expect taps_refused(tab) == 0
  }

  // The map answers just below it at once, and in its place once the time is up.
  press_at(tab, (box.x + 1.0, box.y + box.height + 12.0), is_finger: is_finger)
  expect taps_refused(tab) == 1
  tab.click(css(".toast button"))
  wait(550ms)

  // A finger would go on to click the button of a toast that came up under it.
  press_at(tab, middle_of_box(box))
  expect taps_refused(tab) == 1
  tab.click(css(".toast button"))
  wait(550ms)
}

test "for half a second, no control that goes when it's pressed lets a tap through to the map" {
  set_time_limit(10m)
  tab = paused_in_window(390, 844)
  tab.click("Slab")
  drag(tab, (17.5, 3.5), (19.5, 6.5))
  tab.click("Look")
  tap(tab, 18.0, 4.0)
  for (is_finger, start) in [(false, "12:00"), (true, "12:15")] {
    tab.click("Clear")
    tap(tab, 8.5, 9.5)
    tab.click("Slab")
    expect_place_to_be_kept(tab, tab.bounding_box("Undo clear"), is_finger)
    expect slabs_listed(tab).has("1")

    tap(tab, 8.5, 14.5)
    expect_place_to_be_kept(tab, tab.bounding_box(css(".toast button")), is_finger)

    tab.click(css(start_field))
    expect_place_to_be_kept(tab, tab.bounding_box(role(:option, start)), is_finger)
    expect tab.texts(css(start_field)) == [start]
  }
}
