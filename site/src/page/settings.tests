// Orders are given in a slab's record.
import test_tabs { BrowserTab, css, role, wait }
import ../browsing {
  hurry_to, is_in_view, plant_field, press_all, slab_to_order, start_field, tab_to,
}
import ../looking { tap }

with test_tabs

fn pick(tab: BrowserTab, field: Str, choice: Str) {
  tab.click(css(field))
  tab.click(role(:option, choice))
}

// What the first card says, and the two settings under it.
fn order_shown(tab: BrowserTab) -> List<Text> {
  tab.texts(css(".outlook"))[..1] + tab.texts(css(start_field)) + tab.texts(css(plant_field))
}

test "the card, the label and the board answer an order at once, while paused" {
  set_time_limit(5m)
  tab = slab_to_order(is_held: true)
  tap(tab, 18.0, 4.0)
  expect order_shown(tab) == ["On hold", "On hold", "Any plant"]
  expect tab.texts(css(".site-label")) == ["4 On hold"] and tab.count(css(".lane i")) == 0

  tab.click(css(start_field))
  choices = tab.texts(role(:option))
  expect choices[..3] == ["As soon as possible", "On hold", "14:15"]
  expect choices.size == 98 and choices.last() == "14:00 tomorrow"
  tab.click(role(:option, "14:15"))
  expect order_shown(tab) == ["Booked to start at 14:23, asked for 14:15", "14:15", "Any plant"]
  expect tab.count(css(".lane.plant-1 .leg-pour")) == 6 and tab.count(css(".only")) == 0

  pick(tab, plant_field, "Amber only")
  expect tab.count(css(".lane.plant-0 .leg-pour")) == 6 and tab.count(css(".lane.plant-1 i")) == 0
  pick(tab, start_field, "09:00 tomorrow")
  expect tab.texts(css(".site-label")) == ["4 Booked to start at 09:00 tomorrow"]
  expect tab.texts(css(".pour .only")) == ["Amber only"]

  tab.click("Clear")
  tap(tab, 2.5, 11.5)
  expect order_shown(tab) == ["Needs the Amber plant", "09:00 tomorrow", "Amber only"]
  expect tab.texts(css("time")) == ["Day 1 14:00"]
}

test "a begun pour can only be opened to any plant, and its card says when that would save it" {
  set_time_limit(20m)
  tab = slab_to_order()
  tap(tab, 18.0, 4.0)
  pick(tab, plant_field, "Cobalt only")
  expect tab.count(css(".settings small, .settings [aria-disabled=true]")) == 0

  // The focus stays where it is, though the start is fixed under it.
  tab.click("Fast")
  tab.focus(css(start_field))
  wait(3s)
  expect tab.is_focused(css(start_field)) and tab.is_disabled(css(start_field))
  expect tab.has_text(css(".settings"), "The pour has begun, so its start is fixed")

  hurry_to(tab, "14:50")
  tab.click("Close road")
  tap(tab, 22.5, 7.5)
  expect order_shown(tab) == ["Seam ahead: a pause of 23 min", "As soon as possible", "Cobalt only"]
  expect tab.texts(css(".advice")) == ["Another plant could save it"]

  tab.click(css(plant_field))
  expect tab.texts(css("[role=option][aria-disabled=true]")) == ["Amber only"]
  tab.click(role(:option, "Any plant"))
  expect order_shown(tab)[0].starts_with("Pouring until") and tab.count(css(".advice, .only")) == 0
  expect tab.texts(css(".settings small")) == ["The pour has begun, so its order is fixed."]

  hurry_to(tab, "17:00")
  expect tab.count(css(".record")) == 1 and tab.count(css(".settings")) == 0
}

fn give_orders_in_window(width: Int, height: Int) {
  for is_by_keys in [false, true] {
    tab = slab_to_order(is_held: true)
    tab.resize(width, height)
    tab.click("Play")
    if is_by_keys {
      tab_to(tab, css(".pour", showing: "On hold"))
      press_all(tab, "enter tab tab enter down enter")
    } else {
      tap(tab, 18.0, 4.0)
      expect is_in_view(tab, start_field)
      pick(tab, plant_field, "Amber only")
    }

    // Seven seconds is over a quarter of an hour.
    wait(7s)
    expect tab.is_focused(css(plant_field))
    if is_by_keys { press_all(tab, "shift+tab 1 8") } else { tab.click(css(start_field)) }
    row = tab.bounding_box(role(:option, "18:00"))
    wait(7s)
    expect tab.bounding_box(role(:option, "18:00")) == row
    if is_by_keys { tab.press("enter") } else { tab.click(role(:option, "18:00")) }

    wait(7s)
    expect tab.is_focused(css(start_field))
    expect order_shown(tab) == ["Booked to start at 18:00", "18:00", "Amber only"]
    expect is_in_view(tab, start_field) and is_in_view(tab, plant_field)

    // These are the longest choices.
    pick(tab, plant_field, "Cobalt only")
    pick(tab, start_field, "As soon as possible")
    expect is_in_view(tab, start_field) and is_in_view(tab, plant_field)
    tab.close()
  }
}

test "with the clock running, an order is given by pointer or by keys, in a wide window" {
  set_time_limit(40m)
  give_orders_in_window(1420, 720)
}

test "with the clock running, an order is given by pointer or by keys, on a phone" {
  set_time_limit(10m)
  give_orders_in_window(390, 844)
}
