// The page: it runs the town, and draws it on each frame.
import browser
import gpu
import graphics
import extra/gestures
import ./page/lens { Lens }
import ./picture/scene { Scene }
import ./town/world { World, ticks_a_second }

var screen: HTMLCanvasElement? = none
var has_gpu: Bool? = none
var world = World.new(Random.below(1_000_000))
var lens = Lens.new()
var pointers = gestures.Pointers.new()

// A browser may take its GPU away, as after a long sleep, and then have none for a while.
task find_gpu {
  loop {
    @has_gpu = await gpu.start()
    if @has_gpu == true {
      await gpu.lost()
      @has_gpu = none
    }

    await sleep(2s)
  }
}

task play {
  run while @has_gpu == true and @screen is some(canvas)

  var scene = Scene.new(@world), last_frame = await Window.next_frame()
  loop {
    now = await Window.next_frame()

    // A hidden tab gets no frames, so the gap is limited.
    @world.run(F32(min(now - last_frame, 250.0) / 1000.0 * ticks_a_second))
    last_frame = now
    graphics.resize_to_display(canvas)
    @lens.resize(F64(canvas.client_width), F64(canvas.client_height))
    scene.follow(@world)
    scene.draw(canvas, @world, @lens.camera())
  }
}

view Page() {
  <main>
    <canvas
      role="img"
      aria-label="A town by a river, where mixer trucks carry concrete from plants to building sites."
      on.mount={@screen = element}
      on.pointerdown={@pointers.press(event)}
      on.pointermove={if @pointers.move(event) is some(motion) { @lens.follow(motion) }}
      on.pointerup={@pointers.lift(event)}
      on.pointercancel={@pointers.cancel(event)}
      on.wheel.prevent={@lens.follow(gestures.wheel(event, always_zooms: true))}
    ></canvas>
    if @has_gpu == false { <p>"This page needs WebGPU."</p> }
  </main>
}
