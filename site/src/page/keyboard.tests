// The tools, the view and the clock are worked by the keys.
import test_tabs { TestColor, css, wait }
import ../browsing { enter_at, middle_of, paused_town, press_all, town_on_screen }
import ../looking { color_at, drag, draw, open_town, point_at }
import ../town/tools { Tool }

with test_tabs

test "a slab can be outlined with the keyboard alone" {
  set_time_limit(5m)
  tab = open_town(is_drawn: false)
  tab.focus(css("canvas"))

  // The aim starts in the middle of the map, at (18, 12).
  press_all(tab, "2 enter right right right right right right enter right right down")
  expect tab.texts(css(".hint")) == ["3 × 2 tiles is 24 m³, or 3 loads."]
  tab.press("enter")
  expect tab.texts(css(".pour .volume")).has("0 / 24 m³")
}

test "Enter clears nothing unseen, and the map follows an aim that leaves it" {
  set_time_limit(5m)
  tab = open_town(is_drawn: false)

  // The aim is on a slab, with the start set, when the pointer takes over.
  press_all(tab, "7 enter enter")
  point_at(tab, 30.0, 20.0)
  press_all(tab, "enter enter")
  expect tab.count(css(".pour")) == 3
  tab.press("enter")
  expect tab.count(css(".pour")) == 2

  press_all(tab, "+ + + + + +")
  label_x = tab.bounding_box(css(".site-label")).x
  for _ in 0..10 { tab.press("left") }
  expect tab.bounding_box(css(".site-label")).x > label_x + 100.0
}

// Uses each tool by keys or by the pointer, and returns the panel and the colors at those places.
fn after_each_tool(is_by_keys: Bool) -> (List<Text>, List<TestColor>) {
  tab = open_town(is_drawn: false)
  tab.press("p")
  var aimed_at = (18, 12)
  for tool in Tool.all {
    (from, to) = trial_of(tool) else continue
    tab.press("{Int(tool) + 1}")
    if not is_by_keys {
      drag(tab, middle_of(from), middle_of(to))
      continue
    }

    tab.press("enter")
    if tool.is_dragged { enter_at(from, edit aimed_at, tab) }
    enter_at(to, edit aimed_at, tab)
  }

  tab.press("escape")
  draw(tab)
  places = Tool.all.filter_map(trial_of).map(((_, to)) => middle_of(to))
  seen = (tab.texts(css("aside")), places.map(((x, y)) => color_at(tab, x, y - 0.15)))
  tab.close()
  seen
}

// The tiles where a use of each tool starts and ends. A slab's card does what Look does.
table trial_of(tool: Tool) -> ((Int, Int), (Int, Int))? {
  :look  => none
  :slab  => ((13, 13), (11, 14))
  :road  => ((10, 15), (9, 14))
  :plant => ((9, 4), (9, 4))
  :close => ((8, 16), (8, 16))
  :ball  => ((10, 13), (10, 13))
  :clear => ((10, 12), (10, 10))
}

test "every tool does by the keyboard what it does by the pointer" {
  set_time_limit(10m)
  expect after_each_tool(true) == after_each_tool(false)
}

test "the keys zoom in and show the whole town again, and Escape puts a tool down" {
  set_time_limit(5m)
  tab = paused_town()
  whole = town_on_screen(tab)
  tab.focus(css("canvas"))
  press_all(tab, "+ +")
  wait(200ms)
  expect town_on_screen(tab).width > whole.width * 1.2
  tab.press("0")
  wait(200ms)
  expect town_on_screen(tab) == whole

  for (key, tool) in [("7", "Clear"), ("escape", "Look")] {
    tab.press(key)
    expect tab.texts(css(".tools [aria-pressed=true]")) == [tool]
  }
}

test "F and P each pick their speed, and go back to Play if it's picked already" {
  set_time_limit(5m)
  tab = open_town(is_drawn: false)
  tab.focus(css("canvas"))
  for (key, speed) in [
    ("f", "Fast"), ("f", "Play"), ("p", "Pause"), ("f", "Fast"), ("p", "Pause"), ("p", "Play"),
  ] {
    tab.press(key)
    expect tab.attribute(css(".clock [aria-pressed=true]"), "aria-label") == speed
  }
}
