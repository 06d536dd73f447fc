// Draws the town: first its shadows and lamplight, and then everything that they fall on.
import browser
import gpu
import graphics { Frame }
import shading { Camera2d, black, rgba, transparent }
import ../rules/timing { day, hour }
import ../town/town { Town }
import ./ground
import ./roads { Road }
import ./sky { Light, Sky }

// What's kept from one frame to the next. `edition` is that of the land that it was made from.
pub type Scene { edition: Int = -1, roads: List<Road> = [] }

pub fn Scene.new() -> Scene { Scene {} }

pub fn Scene.draw(edit self, canvas: HTMLCanvasElement, town: Town, view: Camera2d, seconds: F32) {
  if @edition != town.land.edition {
    (@edition, @roads) = (town.land.edition, roads.roads_of(town.land))
  }

  var frame = Frame.new(canvas)
  sky = Sky.new(F32(town.now() % day) / F32(hour), seconds, view, view.size.y / F32(frame.height))
  shade = frame.render_to_texture(frame.width, frame.height, transparent, (edit pass) => {
    pass.camera = view
    pass.fill_with_alpha(:replace, pixel => rgba(0, sky.cloud_at(pixel.position_2d()), 0, 1))
  })

  lamps = frame.render_to_texture(
    frame.width.ceil_div(2),
    frame.height.ceil_div(2),
    transparent,
    (edit pass) => { pass.camera = view },
  )

  light = Light { sky, shade, lamps }
  frame.render_to_screen(black, (edit pass) => {
    pass.camera = view
    pass.fill(
      pixel => light.on_ground(ground.color_at(pixel.position_2d(), sky), pixel.position_2d())
    )
    pass.draw_quads(
      gpu.Buffer.of(@roads),
      :alpha,
      road => road.quad(),
      (pixel, road) => {
        color = road.color_at(pixel.position_2d(), sky)
        light.on_ground(color.rgb(), pixel.position_2d()).with_alpha(color.a)
      },
    )
  })
}
