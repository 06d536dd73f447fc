// These run the slabs' shader on the CPU, where it can be tried on many slabs.
import shading { Camera2d }
import ../rules/timing { hour, minute }
import ../town/samples { one_street, plot, run_for, tile, world_of }
import ../town/site { Site }

type Length = Int where 2 <= it <= 8
type Minutes = Int where 0 <= it <= 90

// A small slab, and then the one that's tried, whose id is `id`.
fn two_slabs(width: Int, height: Int, id: Int) -> World {
  var town = one_street()
  town.next_site = id - 1
  for outline in [plot(8, 3, 3, 2), plot(6, 6, width, height)] {
    _ = town.outline_slab(outline, true) catch e { panic("{e.reason}") }
  }

  world_of(town)
}

fn shut_plant(edit world: World, ticks: Int) {
  world.town.set_cover(tile(3, 5), :closed_road)
  run_for(edit world.town, ticks)
  world.town.set_cover(tile(3, 5), :road)
}

// The units that came after a pause of over 20 minutes.
fn late_units(slab: Slab) -> List<Int> {
  List
    .filled_by(slab.units.size, k => k)
    .filter(k => k > 0 and slab.units[k].placed_at - slab.units[k - 1].placed_at > 20 * minute)
}

// The point that's `along` tiles from where a pour starts, and `across` its width from -1.0 to 1.0.
// A pour runs the long way: east or south if its id is odd, and otherwise west or north.
fn point_on(site: Site, along: F32, across: F32) -> Vec2 {
  half = site.plot.size() / 2 - 0.14
  sign: F32 = if site.id % 2 == 1 { 1 } else { -1 }
  offset = if half.x >= half.y {
    vec2((along - half.x) * sign, across * half.y)
  } else {
    vec2(across * half.x, (along - half.y) * sign)
  }

  site.plot.center() + offset
}

fn is_crack(color: Rgba) -> Bool { color.g < 0.025 }

fn is_scar(color: Rgba) -> Bool { is_crack(color) or color.r > color.b * 1.35 }

// Looks along five lines on every slab, a hundredth of a tile at a time.
fn check_seams(world: World) {
  (surfaces, all_stripes) = surfaces_of(world)
  stripes = gpu.Buffer.of(all_stripes)
  sky = Sky.new(12, 0, Camera2d { top_left: vec2(0, 0), size: vec2(36, 24) }, 0.005)
  for k, site in world.town.sites.values() {
    for across in -2..=2 {
      check_line(
        site,
        world.town.slab(site.id),
        F32(across) * 0.45,
        at => surfaces[k].color_at(at, stripes, sky),
      )
    }
  }
}

fn check_line(site: Site, slab: Slab, across: F32, color_at: fn(Vec2) -> Rgba) {
  (spread, volume) = (Spread.of(site), F32(slab.volume))
  length = F32(max(site.plot.width, site.plot.height)) - 0.28
  points = List.filled_by(
    (length * 100).to_int_clamped(1, 800),
    step => point_on(site, F32(step) / 100, across),
  )
  seams = late_units(slab).map(unit => F32(unit) / volume)

  // There's no crack or rust away from a seam. The last unit may still be spreading.
  for at in points[3..points.size - 3] {
    share = spread.share_at(at)
    if share < F32(slab.units.size - 1) / volume - 0.1 / length and is_scar(color_at(at)) {
      expect seams.any(seam => abs(share - seam) * length < 0.26)
    }
  }

  // Each seam is a crack with rust on both sides. It's off straight by as much as the front's
  // lumps, and its bow, which grows with the slab's width.
  leeway = 0.22 + 0.058 * F32(min(site.plot.width, site.plot.height))
  for seam in seams.filter(share => share < F32(slab.units.size - 1) / volume - 0.2 / length) {
    step = points.find_where(at => spread.share_at(at) >= seam) else panic("it's off the slab")
    expect abs(F32(step) / 100 - seam * length) < leeway
    expect is_scar(color_at(points[step - 1])) and is_scar(color_at(points[step]))
    expect points[max(step - 5, 0)..min(step + 5, points.size)].any(at => is_crack(color_at(at)))
  }
}

test "several seams are each drawn in their place, whichever way the slab is poured" {
  for (width, height) in [(7, 4), (4, 7)] {
    for id in [2, 3] {
      var world = two_slabs(width, height, id)
      for _ in 0..3 {
        run_for(edit world.town, hour)
        shut_plant(edit world, hour)
      }

      run_for(edit world.town, 4 * hour)
      expect world.town.slab(id).is_finished() and late_units(world.town.slab(id)).size == 3
      check_seams(world)
    }
  }
}

test "on a slab of any shape, wet or dry, a seam is drawn at each long pause and nowhere else" (
  width: Length,
  height: Length,
  id: u8,
  closures: [(Minutes, Minutes); 4],
) {
  set_time_limit(3m)
  var world = two_slabs(width, height, Int(id) + 2)
  for (open_for, shut_for) in closures {
    run_for(edit world.town, (20 + open_for) * minute)
    check_seams(world)
    shut_plant(edit world, shut_for * minute)
  }

  run_for(edit world.town, 12 * hour)
  expect world.town.works.slabs.all((_, slab) => slab.is_finished())
  check_seams(world)
}
