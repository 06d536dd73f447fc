// The whole town fits between the controls, in any window.
import test_tabs { css, wait }
import ../browsing { paused_in_window, paused_town, town_on_screen }
import ../town/tools { Tool }

with test_tabs

test "with the whole town shown, the tiles at its top and bottom can be pointed at" {
  set_time_limit(5m)
  for (width, height) in [(1420, 720), (390, 844)] {
    tab = paused_in_window(width, height)
    tab.click("Show the whole town")
    wait(200ms)
    town = town_on_screen(tab)
    tab.click("Slab")
    wait(200ms)
    expect town_on_screen(tab) == town

    scale = town.width / 36.0
    for (x, y) in [(1.5, 0.5), (8.5, 0.5), (14.5, 20.5), (14.5, 22.5)] {
      tab.point_at(css("canvas"), town.x + x * scale, town.y + y * scale)
      tab.pointer_down()
      tab.point_at(css("canvas"), town.x + (x + 2.0) * scale, town.y + (y + 1.0) * scale)
      expect tab.texts(css(".hint")) == ["3 × 2 tiles is 24 m³, or 3 loads."]
      tab.point_at(css("canvas"), town.x + x * scale, town.y + y * scale)
      tab.pointer_up()
    }

    tab.close()
  }
}

test "in any window and with any tool, the whole town stays put, and clear of every control" {
  set_time_limit(5m)
  tab = paused_town()
  for (width, height) in [
    (1420, 720), (1920, 700), (1000, 600), (844, 390), (390, 844), (360, 640),
  ] {
    tab.resize(width, height)
    tab.press("1")
    wait(200ms)
    (town, map) = (town_on_screen(tab), tab.bounding_box(css("canvas")))
    expect town.x > -1.0 and town.x + town.width < map.width + 1.0
    expect town.y > 0.0 and town.y + town.height < map.height and town.height > map.height / 3.0

    // A tool that's picked by its key shows both lines of hints.
    for tool in Tool.all {
      tab.press("{Int(tool) + 1}")
      wait(200ms)
      controls = tab.bounding_boxes(css(".clock, .tools, .hint, .key-hint"))
      expect controls.size == (if tool == :look { 3 } else { 4 })
      expect town_on_screen(tab) == town and not controls.any(box => box.overlaps(town))
    }
  }
}
