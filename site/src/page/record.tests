// A slab's record opens when it's tapped, and comes into view.
import test_tabs { BrowserTab, css, wait }
import ../browsing {
  dismiss_council, hurry_to, is_in_view, middle_of, paused_in_window, paused_town, press_at,
  start_field, town_on_screen,
}
import ../looking { drag, tap, to_pixels }

with test_tabs

fn expect_record_in_view(tab: BrowserTab, number: Str) {
  wait(100ms)
  expect tab.texts(css(".pour[aria-expanded=true] .number-tag")) == [number]
  expect is_in_view(tab, ".pour[aria-expanded=true]")
  expect is_in_view(tab, ".record thead") and is_in_view(tab, ".record tbody tr")
}

test "a card opens its record and zooms in, and a tap on the map opens one and doesn't" {
  set_time_limit(5m)
  tab = paused_town()
  whole = town_on_screen(tab)
  tab.click(css(".pour", showing: "Car park"))
  wait(200ms)
  expect tab.texts(css(".pour[aria-expanded=true] .number-tag")) == ["3"]
  expect tab.count(css(".settings, .record")) == 2 and town_on_screen(tab).width > whole.width * 2.0

  tab.click(css(".pour", showing: "Car park"))
  wait(200ms)
  expect tab.count(css(".settings, .record")) == 0 and town_on_screen(tab) == whole

  tap(tab, 8.5, 9.5)
  expect_record_in_view(tab, "1")
  expect town_on_screen(tab) == whole
  tap(tab, 10.5, 14.5)
  expect tab.count(css(".record")) == 0
}

test "on a phone, a tap on a finished slab brings its record into view" {
  set_time_limit(5m)
  tab = paused_in_window(390, 844)
  press_at(tab, to_pixels(tab, 8.5, 9.5), is_finger: true)
  expect_record_in_view(tab, "1")
}

test "on a phone, so does a tap on its card at the foot of a long list" {
  set_time_limit(5m)
  tab = paused_in_window(390, 844)
  tab.click("Slab")
  for (from, to) in [
    ((17, 3), (19, 6)), ((9, 3), (12, 6)), ((25, 9), (27, 13)), ((6, 13), (13, 15)),
  ] {
    drag(tab, middle_of(from), middle_of(to))
  }

  expect tab.count(css(".pour")) == 7
  tab.scroll_by(css("aside"), 0.0, 2000.0)
  tab.tap(css(".pour", showing: "96 / 96"))
  expect_record_in_view(tab, "1")
}

test "in a wide window, the record isn't left behind the council's switch by five plants' trucks" {
  set_time_limit(5m)
  tab = paused_in_window(1420, 720)
  tab.click("Plant")
  for (x, y) in [(10.0, 5.0), (24.0, 19.0), (26.0, 11.0)] { tap(tab, x, y) }
  expect tab.count(css(".lane")) == 25

  tab.click("Look")
  tap(tab, 8.5, 9.5)
  expect_record_in_view(tab, "1")
}

// An unfinished slab has its order where a finished one has its first load.
fn expect_slab_in_view(tab: BrowserTab, number: Str) {
  if tab.count(css(".settings")) == 0 { return expect_record_in_view(tab, number) }
  wait(100ms)
  expect tab.texts(css(".pour[aria-expanded=true] .number-tag")) == [number]
  expect is_in_view(tab, ".pour[aria-expanded=true]") and is_in_view(tab, start_field)
}

test "wherever the panel is, any slab that's tapped comes into view, and the panel then stays put" {
  set_time_limit(10m)
  for (width, height) in [(390, 844), (1420, 600)] {
    tab = paused_in_window(width, height)
    for (number, x, y) in [("1", 8.5, 9.5), ("3", 16.5, 9.5)] {
      tab.scroll_by(css("aside"), 0.0, 2000.0)
      tab.click(css(".pour", showing: if number == "1" { "Market square" } else { "Car park" }))
      expect_slab_in_view(tab, number)

      // Its record is open already.
      tab.click("Show the whole town")
      for down in [-2000.0, 2000.0] {
        tab.scroll_by(css("aside"), 0.0, down)
        tap(tab, x, y)
        expect_slab_in_view(tab, number)
      }
    }

    // Car park 3 is finished at 12:17.
    dismiss_council(tab)
    tab.scroll_by(css("aside"), 0.0, -2000.0)
    hurry_to(tab, "12:30")
    expect tab.count(css(".settings")) == 0 and is_in_view(tab, "h1")
    tab.close()
  }
}
