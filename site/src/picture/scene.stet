// Draws the town: first its shadows and lamplight, and then everything that they fall on.
import browser
import gpu
import graphics { Frame, RenderPass, Texture }
import shading { Camera2d, black, rgba, transparent }
import ../rules/timing { day, hour }
import ../town/town { Town }
import ./ground
import ./roads { Road }
import ./scenery
import ./sky { Light, Sky }
import ./solid { Solid, lean }
import ./stage { Lamp, Stage }

// What's kept from one frame to the next. `edition` is that of the land that it was made from.
pub type Scene { edition: Int = -1, roads: List<Road> = [], scenery: Stage = Stage {} }

pub fn Scene.new() -> Scene { Scene {} }

pub fn Scene.draw(edit self, canvas: HTMLCanvasElement, town: Town, view: Camera2d, seconds: F32) {
  if @edition != town.land.edition {
    (@edition, @roads, @scenery) =
      (town.land.edition, roads.roads_of(town.land), scenery.stage_for(town))
  }

  var frame = Frame.new(canvas)
  sky = Sky.new(F32(town.now() % day) / F32(hour), seconds, view, view.size.y / F32(frame.height))
  var stage = copy @scenery
  stage.solids.sort_by(solid => solid.order)

  shade = draw_shade(edit frame, stage.casters, sky)
  light = Light { sky, shade, lamps: draw_lamps(edit frame, stage.lamps, sky) }
  frame.render_to_screen(black, (edit pass) => {
    pass.camera = view
    draw_ground(edit pass, @roads, light)
    draw_solids(edit pass, stage.solids, light)
  })
}

fn draw_shade(edit frame: Frame, casters: [Solid], sky: Sky) -> Texture {
  frame.render_to_texture(
    frame.width,
    frame.height,
    transparent,
    format: :rg16_float,
    draw: (edit pass) => {
      pass.camera = sky.view
      pass.fill_with_alpha(:replace, pixel => rgba(0, sky.cloud_at(pixel.position_2d()), 0, 1))
      pass.draw_quads(
        gpu.Buffer.of(casters),
        :max,
        caster => caster.quad(sky.shadow, 0.02 + sky.pixel),
        (pixel, caster) => caster.shadow_at(pixel.position_2d(), sky),
      )
    },
  )
}

// Lamplight is soft, so it's drawn at half the size.
fn draw_lamps(edit frame: Frame, lamps: [Lamp], sky: Sky) -> Texture {
  frame.render_to_texture(
    frame.width.ceil_div(2),
    frame.height.ceil_div(2),
    transparent,
    (edit pass) => {
      pass.camera = sky.view
      if sky.night == 0 { return }
      pass.draw_quads(
        gpu.Buffer.of(lamps),
        :add,
        lamp => lamp.quad(),
        (pixel, lamp) => {
          glow = lamp.color_at(pixel.position_2d())
          glow.rgb().with_alpha(glow.a * sky.night)
        },
      )
    },
  )
}

fn draw_ground(edit pass: RenderPass, tiles: [Road], light: Light) {
  pass.fill(
    pixel => light.on_ground(ground.color_at(pixel.position_2d(), light.sky), pixel.position_2d())
  )
  pass.draw_quads(
    gpu.Buffer.of(tiles),
    :alpha,
    road => road.quad(),
    (pixel, road) => {
      color = road.color_at(pixel.position_2d(), light.sky)
      light.on_ground(color.rgb(), pixel.position_2d()).with_alpha(color.a)
    },
  )
}

fn draw_solids(edit pass: RenderPass, solids: [Solid], light: Light) {
  pass.draw_quads(
    gpu.Buffer.of(solids),
    :alpha,
    part => part.quad(lean, light.sky.pixel),
    (pixel, part) => part.color_at(pixel.position_2d(), light),
  )
}
