// The ledger, the cards, the labels, the board and the panel's switches are read back.
import test_tabs { BrowserTab, becomes_true, css, wait }
import ../browsing { dismiss_council, hurry_to, paused_at_14_00, paused_town, wait_until }
import ../looking { drag, open_town, tap, to_pixels }

with test_tabs

test "the panel's ledger adds up, and it tells how each slab is going" {
  set_time_limit(5m)
  tab = paused_town()
  expect tab.texts(css(".ledger dd")) == ["240", "38", "202", "0"]
  expect tab.texts(css(".pour .volume")) == ["64 / 112 m³", "42 / 112 m³", "96 / 96 m³"]
  expect tab.texts(css(".outlook"))
    == ["Pouring until 11:31", "Pouring until 12:17", "1 seam, and 32 paw prints"]
  expect tab.count(css(".mood-scarred .load-poured")) == 12 and tab.count(css(".chain .seam")) == 1

  tab.click("Slab")
  drag(tab, (31.5, 20.5), (33.5, 22.0))
  expect tab.texts(css(".site-label.mood-waiting")) == ["4 Needs a road beside it"]
  label = tab.bounding_box(css(".site-label.mood-waiting"))
  (x, y) = to_pixels(tab, 32.5, 23.0)
  expect (label.x + label.width / 2.0 - x).abs() < 2.0 and label.y < y < label.y + label.height
}

test "tapping a slab opens its record, and the board shows the trucks that are stuck" {
  set_time_limit(5m)
  tab = open_town(is_drawn: false)
  tap(tab, 11.0, 10.0)
  expect tab.count(css(".record tbody tr")) == 12
  expect tab.texts(css(".record tbody tr"))[..2] == ["1 1 8 01:17 17 0", "2 2 8 01:32 17 5"]
  expect tab.texts(css(".record .late")) == ["seam 58"]

  expect tab.count(css(".lane")) == 10 and tab.count(css(".lane .leg-stuck")) == 0
  expect Set.of(tab.texts(css(".lane .leg-pour"))) == Set.of(["2", "3"])
  tab.click("Close road")
  tap(tab, 21.5, 7.5)
  tap(tab, 20.5, 16.5)

  // Of the eastern plant's trucks, one is at the pump and one is loading. A third was on its way,
  // but turned back at the first closure, and has an open road home.
  expect tab.count(css(".lane.plant-1 .leg-stuck")) == 2
    and tab.count(css(".lane.plant-0 .leg-stuck")) == 0
}

test "loads that are cut off come back, and the ledger and the slab's record count them" {
  set_time_limit(5m)
  tab = open_town(is_drawn: false)
  dismiss_council(tab)
  tap(tab, 17.0, 10.0)
  tab.click("Close road")
  tap(tab, 21.5, 7.5)
  tap(tab, 20.5, 16.5)
  tab.click("Fast")
  wait(30s)

  // Two full trucks were east of the river, and the three slabs hold 320 m³.
  expect tab.texts(css(".ledger dd")) == ["336", "0", "320", "16"]
  expect tab.has_text(css(".record"), " 16 m³ couldn't be poured, and went back.")
}

// The road is closed at 15:00, which sends the fourth of six loads the long way round.
fn slab_with_late_load() -> BrowserTab {
  tab = paused_at_14_00()
  tab.click("Slab")
  drag(tab, (23.5, 13.5), (26.5, 15.5))
  hurry_to(tab, "15:00")
  tab.click("Close road")
  tap(tab, 27.5, 16.5)
  tab
}

test "a plant that's placed while paused takes the seam off the card at once" {
  set_time_limit(5m)
  tab = slab_with_late_load()
  expect tab.texts(css(".mood-strained .outlook")) == ["Seam ahead: a pause of 45 min"]
  expect tab.count(css(".mood-strained .seam")) == 1

  tab.click("Plant")
  tap(tab, 24.0, 19.0)
  expect tab.texts(css(".mood-steady .outlook")) == ["Pouring until 16:13"]
  expect tab.count(css(".mood-steady .seam")) == 0 and tab.count(css(".load-booked.plant-2")) == 3
  expect tab.count(css(".lane.plant-2 .leg-pour")) == 3
}

test "a slab that has got a seam says so while it's still being poured" {
  set_time_limit(20m)
  tab = slab_with_late_load()
  hurry_to(tab, "15:45")
  expect tab.texts(css(".mood-scarred .outlook"))[0] == "1 seam so far. Pouring until 16:28"
  expect tab.count(css(".mood-steady")) == 0
}

test "a slab's label gives the minutes of a pause, once that's over ten" {
  set_time_limit(5m)
  tab = paused_town()
  dismiss_council(tab)
  tab.click("Close road")
  tap(tab, 22.5, 7.5)
  tap(tab, 20.5, 16.5)
  tab.click("Play")
  for (time, car_park) in [("10:21", "3"), ("10:22", "3 11 min"), ("10:28", "3 17 min")] {
    wait_until(tab, time)
    expect tab.texts(css(".site-label")) == ["2", car_park]
  }
}

test "the page tells of paw prints, and ticks off the feat" {
  set_time_limit(5m)
  tab = open_town(is_drawn: false)
  expect tab.texts(css(".feats summary small")) == ["0 / 6"]
  tab.click("Ball")
  tap(tab, 14.5, 20.5)
  expect becomes_true(10s, () => tab.is_visible("Biscuit is in the wet concrete of Ball court 2!"))
  expect tab.texts(css(".feats summary small")) == ["1 / 6"]
}

test "with the council dismissed, no more slabs are ordered" {
  set_time_limit(5m)
  tab = open_town(is_drawn: false)
  dismiss_council(tab)
  tab.click("Fast")
  wait(16s)
  expect tab.texts(css(".pour .volume")) == ["112 / 112 m³", "112 / 112 m³", "96 / 96 m³"]
}
