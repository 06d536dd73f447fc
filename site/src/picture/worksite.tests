import shading { Camera2d }
import ../town/dispatcher
import ../town/samples { one_street, plot, tile, world_of }
import ./solid { Solid, lean }

fn solids_at(id: Int, world: World, seconds: F32) -> List<Solid> {
  var stage = Stage {}
  sky = Sky.new(12, seconds, Camera2d { top_left: vec2(0, 0), size: vec2(36, 24) }, 0.01)
  add(edit stage, world.town.sites[id], world, sky)
  stage.solids
}

// The puddle and the drops. The concrete in the pump's hopper is flat, and so isn't among them.
fn splash_in(solids: [Solid]) -> List<Solid> {
  solids.filter(part => part.color == wet_concrete and part.finish == :dome)
}

// The place on the ground that the hose hangs over. The middle of the hose is 0.55 up.
fn under_hose(solids: [Solid]) -> Vec2 {
  hose = solids.first_where(part => part.color == rubber) else panic("there's no hose")
  hose.at - lean * 0.55
}

test "concrete splashes under the hose, at the front, just while a unit is going in" {
  var world = world_of(one_street()), splashing = 0
  ids = [plot(6, 6, 3, 2), plot(11, 6, 2, 3)].map(outline => world.town.outline_slab(outline, true))
  for tick in 0..1000 {
    if tick is 100 | 300 { world.town.toggle_closure(tile(4, 5)) }
    dispatcher.step(edit world.town)
    for id in ids {
      (slab, solids) = (world.town.slab(id), solids_at(id, world, F32(tick) / 10))
      splash = splash_in(solids)
      is_going_in = slab.last_placed_at() is some(last) and world.town.now() - last < 6
      expect splash.size == (if is_going_in { 6 } else { 0 })
      if not is_going_in { continue }

      splashing += 1
      nozzle = under_hose(solids)
      expect splash.all(part => (part.at - nozzle).length() < 0.31 and 0 < part.half.x < 0.2)
      expect splash.any(puddle => (puddle.at - nozzle).length() < 0.01 and puddle.half.x > 0.15)
      expect solids.any(
        stream => (stream.at - nozzle).length() < 0.01 and stream.base < 0.05 and stream.top >= 0.25
      )
      unit = Spread.of(world.town.sites[id]).share_at(nozzle) * F32(slab.volume)
      expect F32(slab.units.size) - 1.2 < unit < F32(slab.units.size) + 0.2
    }
  }

  expect splashing == 48 * 6
}

test "the drops fly outward, and the puddle stays" {
  var world = world_of(one_street())
  id = world.town.outline_slab(plot(6, 6, 3, 2), true)
  while not world.town.slab(id).is_begun() { dispatcher.step(edit world.town) }
  nozzle = under_hose(solids_at(id, world, 0))
  (before, after) = (splash_in(solids_at(id, world, 0)), splash_in(solids_at(id, world, 0.05)))
  expect List.filled_by(
    6,
    k => (after[k].at - nozzle).length() > (before[k].at - nozzle).length() + 0.01,
  ) == [false, true, true, true, true, true]
}
