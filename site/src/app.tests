// The page as a whole. Its parts have their tests in page/ and picture/.
import test_tabs { css, open_tab, wait }
import ./browsing { dismiss_council, wait_until }
import ./looking { color_at, drag, draw, is_asphalt, is_grass, is_gravel, open_town, point_at, tap }

with test_tabs

test "a first slab is poured as the README says, whether or not the player is quick to pause" {
  set_time_limit(10m)
  for time in ["10:03", "10:25"] {
    tab = open_town(is_drawn: false)
    wait_until(tab, time)
    tab.click("Pause")
    dismiss_council(tab)
    tab.click("Slab")
    point_at(tab, 17.5, 3.5)
    tab.pointer_down()
    point_at(tab, 19.5, 6.5)
    expect tab.texts(css(".hint")) == ["3 × 4 tiles is 48 m³, or 6 loads."]

    tab.pointer_up()
    card = css(".pour", showing: "yours")
    expect tab.has_text(card, "Booked to start at")
    tab.click("Fast")
    wait(30s)
    expect tab.has_text(card, "48 / 48 m³") and tab.has_text(card, "No seams")
    tab.close()
  }
}

test "a town with no slabs, or only an unpoured one, is drawn and says so" {
  set_time_limit(5m)
  tab = open_town(is_drawn: false)
  tab.click("Clear")
  for (x, y) in [(10.0, 10.0), (17.0, 10.0), (10.0, 19.0)] { tap(tab, x, y) }
  tab.click("Slab")
  draw(tab)
  expect is_grass(color_at(tab, 10.0, 10.0))
  expect tab.is_visible("There are none. Drag one out with the Slab tool.")

  drag(tab, (8.5, 10.5), (11.5, 13.5))
  draw(tab)
  expect is_gravel(color_at(tab, 10.1, 11.1))
}

test "the same town comes back after the GPU is lost" {
  set_time_limit(5m)
  tab = open_town(is_drawn: false)
  tab.click("Road")
  drag(tab, (28.5, 14.5), (34.5, 14.5))
  tab.lose_gpu(missing_for: 1s)
  wait(3s)
  draw(tab)
  expect is_asphalt(color_at(tab, 31.5, 14.3))
}

test "random clicks don't break the page" {
  set_time_limit(5m)
  open_town(is_drawn: false).run_random_steps(40)
}

test "a browser with no GPU is told so" {
  tab = open_tab("/")
  wait(100ms)
  expect tab.is_visible("This page needs WebGPU.")
}
