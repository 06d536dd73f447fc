// Draws the town: first its shadows and lamplight, and then everything that they fall on.
import browser
import gpu
import graphics { Frame, RenderPass, Texture }
import shading { Camera2d, black, rgba, saturate, transparent }
import ../rules/timing { day, hour }
import ../town/tools { Stroke }
import ../town/world { World, ticks_a_second }
import ./animals
import ./concrete
import ./fleet { Fleet }
import ./ground
import ./marks
import ./rig
import ./roads { Road }
import ./scenery
import ./sky { Light, Sky }
import ./solid { Solid, lean }
import ./stage { Lamp, Stage }
import ./uses
import ./worksite
import ./yard

// What's kept from one frame to the next. `edition` is that of the land that the roads and the
// scenery were made from, and `time` is the world's at the last frame.
pub type Scene {
  edition: Int = -1,
  roads: List<Road> = [],
  scenery: Stage = Stage {},
  fleet: Fleet = Fleet.new(),
  time: F64,
}

pub fn Scene.new(world: World) -> Scene { Scene { time: world.time() } }

// Catches up with the world. It has to be called before each `draw`.
pub fn Scene.follow(edit self, world: World) {
  if @edition != world.town.land.edition {
    @edition = world.town.land.edition
    @roads = roads.roads_of(world.town.land)
    @scenery = scenery.stage_for(world.town)
  }

  @fleet.follow(world.town, world.fraction, F32(world.time() - @time))
  @time = world.time()
}

fn Scene.stage_for(self, world: World, sky: Sky, stroke: Stroke?) -> Stage {
  town = world.town
  var stage = copy @scenery
  for id, plant in town.plants {
    is_mixing = town.trucks.any(truck => truck.plant == id and rig.is_filling(truck, town.now()))
    yard.add(edit stage, plant, is_mixing, sky)
  }

  for _, site in town.sites {
    var on_slab = Stage {}
    worksite.add(edit on_slab, site, world, sky)
    animals.add_prints(edit on_slab, site)
    uses.add(edit on_slab, site, world, sky)
    stage.append_faded(on_slab, saturate(1 - site.overgrowth(world.time()) * 3))
  }

  animals.add(edit stage, world, sky)
  @fleet.add_to(edit stage, town, sky)
  marks.add_routes(edit stage, town)
  if stroke is some(aimed) { marks.add_preview(edit stage, aimed, town) }
  stage.solids.sort_by(solid => solid.order)
  stage
}

// The sky's seconds wrap round each week of the town's, before an F32 gets too coarse for them.
fn sky_for(world: World, view: Camera2d, rows_of_pixels: Int) -> Sky {
  hours = (F32(world.town.now() % day) + world.fraction) / F32(hour)
  seconds = (F32(world.town.now() % (7 * day)) + world.fraction) / ticks_a_second
  Sky.new(hours, seconds, view, view.size.y / F32(rows_of_pixels))
}

pub fn Scene.draw(self, canvas: HTMLCanvasElement, world: World, view: Camera2d, stroke: Stroke?) {
  var frame = Frame.new(canvas)
  sky = sky_for(world, view, frame.height)
  stage = @stage_for(world, sky, stroke)
  shade = draw_shade(edit frame, stage.casters, sky)
  light = Light { sky, shade, lamps: draw_lamps(edit frame, stage.lamps, sky) }
  frame.render_to_screen(black, (edit pass) => {
    pass.camera = view
    draw_ground(edit pass, @roads, light)
    draw_slabs(edit pass, world, light)
    draw_solids(edit pass, stage.solids, light)
  })
}

fn draw_shade(edit frame: Frame, casters: [Solid], sky: Sky) -> Texture {
  frame.render_to_texture(
    frame.width,
    frame.height,
    transparent,
    format: :rg16_float,
    draw: (edit pass) => {
      pass.camera = sky.view
      pass.fill_with_alpha(:replace, pixel => rgba(0, sky.cloud_at(pixel.position_2d()), 0, 1))
      pass.draw_quads(
        gpu.Buffer.of(casters),
        :max,
        caster => caster.quad(sky.shadow, 0.02 + sky.pixel),
        (pixel, caster) => caster.shadow_at(pixel.position_2d(), sky),
      )
    },
  )
}

// Lamplight is soft, so it's drawn at half the size.
fn draw_lamps(edit frame: Frame, lamps: [Lamp], sky: Sky) -> Texture {
  frame.render_to_texture(
    frame.width.ceil_div(2),
    frame.height.ceil_div(2),
    transparent,
    (edit pass) => {
      pass.camera = sky.view
      if sky.night == 0 { return }
      pass.draw_quads(
        gpu.Buffer.of(lamps),
        :add,
        lamp => lamp.quad(),
        (pixel, lamp) => {
          glow = lamp.color_at(pixel.position_2d())
          glow.rgb().with_alpha(glow.a * sky.night)
        },
      )
    },
  )
}

fn draw_ground(edit pass: RenderPass, tiles: [Road], light: Light) {
  pass.fill(
    pixel => light.on_ground(ground.color_at(pixel.position_2d(), light.sky), pixel.position_2d())
  )
  pass.draw_quads(
    gpu.Buffer.of(tiles),
    :alpha,
    road => road.quad(),
    (pixel, road) => {
      color = road.color_at(pixel.position_2d(), light.sky)
      light.on_ground(color.rgb(), pixel.position_2d()).with_alpha(color.a)
    },
  )
}

fn draw_slabs(edit pass: RenderPass, world: World, light: Light) {
  (surfaces, all_stripes) = concrete.surfaces_of(world)
  stripes = gpu.Buffer.of(all_stripes)
  pass.draw_quads(
    gpu.Buffer.of(surfaces),
    :alpha,
    surface => surface.quad(),
    (pixel, surface) => {
      color = surface.color_at(pixel.position_2d(), stripes, light.sky)
      light.on_ground(color.rgb(), pixel.position_2d()).with_alpha(color.a)
    },
  )
}

fn draw_solids(edit pass: RenderPass, solids: [Solid], light: Light) {
  pass.draw_quads(
    gpu.Buffer.of(solids),
    :alpha,
    part => part.quad(lean, light.sky.pixel),
    (pixel, part) => part.color_at(pixel.position_2d(), light),
  )
}
