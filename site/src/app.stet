// The page: it runs the world and draws it on each frame, with the controls over it.
import browser
import gpu
import graphics
import extra/gestures
import widgets/toasts
import widgets/tooltips
import ./page/controls
import ./page/game
import ./page/hand
import ./page/keyboard
import ./page/lens { Clearing }
import ./page/panel
import ./page/pointer
import ./page/presses
import ./picture/scene { Scene }

var screen: HTMLCanvasElement? = none
var clearing: HTMLElement? = none
var has_gpu: Bool? = none

// A browser may take its GPU away, as after a long sleep, and then have none for a while. The world
// is all on the CPU, so it goes on from where it was.
task find_gpu {
  loop {
    @has_gpu = await gpu.start()
    if @has_gpu == true {
      await gpu.lost()
      @has_gpu = none
    }

    await sleep(2s)
  }
}

task play {
  run while @has_gpu == true and @screen is some(canvas) and @clearing is some(strip)

  var scene = Scene.new(game.world), last_frame = await Window.next_frame()
  loop {
    now = await Window.next_frame()

    // A hidden tab gets no frames, so the gap is limited.
    game.pass_time(min(now - last_frame, 250.0) / 1000.0)
    last_frame = now
    graphics.resize_to_display(canvas)
    game.resize(F64(canvas.client_width), F64(canvas.client_height), Clearing {
      top: F64(strip.offset_top),
      height: F64(strip.offset_height),
    })

    scene.follow(game.world)
    scene.draw(canvas, game.world, game.lens.camera(), hand.stroke)
  }
}

view Page() {
  <main class="dark" on.mount={presses.watch()} on.keydown={controls.press_key(event)}>
    <div class="map">
      <Picture/>
      <panel.Labels/>
      if @has_gpu == false { <p class="no-gpu floating">"This page needs WebGPU."</p> }
      <div class="top"><controls.Clock/><controls.Undo/></div>
      <div class="clearing" on.mount={@clearing = element}></div>
      <controls.Toolbar/>
    </div>
    <panel.Panel/>
    <toasts.ToastList/>
    <tooltips.Tooltips/>
  </main>
}

view Picture() {
  <canvas
    id="map"
    role="img"
    aria-label="A town by a river, where mixer trucks carry concrete from plants to building sites."
    tabindex="0"
    class.has-tool={hand.tool != :look}
    on.mount={@screen = element}
    on.pointerdown={if not presses.is_stray(event) { pointer.press(event) }}
    on.pointermove={pointer.move(event)}
    on.pointerup={pointer.lift(event)}
    on.pointercancel={pointer.cancel(event)}
    on.pointerleave={pointer.leave()}
    on.contextmenu={event.prevent_default()}
    on.wheel.prevent={game.move_view(gestures.wheel(event, always_zooms: true))}
    on.keydown={keyboard.press(event)}
  ></canvas>
}
