import shading { vec2 }
import ../rules/timing { hour, minute }
import ./samples { plot, quiet_world, tile }
import ./tools { Stroke, Tool }

fn use(tool: Tool, edit world: World, x: F32, y: F32) {
  Stroke { tool, from: vec2(x, y), to: vec2(x, y) }.apply(edit world) catch e {
    panic("{e.reason}")
  }
}

fn headlines(edit world: World, ticks: Int) -> List<Text> {
  world.run(F32(ticks))
  world.take_news().map(item => item.text)
}

test "the world opens with no news, and nothing done" {
  var world = World.new(1)
  expect world.take_news().is_empty() and world.feats.is_empty()
}

test "closing both bridges is reported as a late truck and then a seam" {
  var world = quiet_world()
  use(:close, edit world, 21.5, 7.5)
  use(:close, edit world, 20.5, 16.5)
  told = headlines(edit world, 2 * hour)
  expect told.has("Truck 6 can't pour its load, and is taking it back.")
  expect told.count(text => text.starts_with("Car park 3 has a seam, after a pause of")) == 1
  expect world.feats == [:own_seam]
}

test "a ball that's thrown across a pour is a feat" {
  var world = quiet_world()
  use(:ball, edit world, 14.5, 20.5)
  expect headlines(edit world, 40 * minute).has("Biscuit is in the wet concrete of Ball court 2!")
  expect world.feats == [:paw_prints]
}

test "a giant slab can be poured without a seam" {
  var world = quiet_world()
  world.town.clear(tile(8, 9))
  _ = world.town.outline_slab(plot(6, 8, 8, 8), true)
  expect headlines(edit world, 12 * hour).has("Café terrace 4 is finished without a seam.")
  expect world.feats.has(:giant) and world.feats.has(:own_slab)
}

test "with five plants, five pours can run at once" {
  var world = quiet_world()
  for lot in [plot(8, 3, 4, 4), plot(24, 12, 4, 4), plot(6, 12, 4, 4)] {
    world.town.build_plant(lot)
  }

  for outline in [plot(10, 13, 4, 3), plot(24, 8, 4, 3), plot(31, 13, 4, 3)] {
    _ = world.town.outline_slab(outline, true)
  }

  expect not world.feats.has(:five_pours)
  world.run(F32(hour))
  expect world.feats.has(:five_pours)
}

test "a third plant that takes over from a closed bridge adds a third sand" {
  var world = quiet_world()
  use(:plant, edit world, 10, 5)
  use(:close, edit world, 21.5, 7.5)
  world.run(F32(2 * hour))
  expect world.feats.has(:three_sands)
}
