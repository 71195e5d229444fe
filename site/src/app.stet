// The page: it finds a GPU, passes on the pointer, and steps and draws the ocean on each frame.
import browser
import gpu
import graphics
import extra/gestures
import widgets/dialog
import widgets/toasts
import widgets/tooltips
import ./paint/scene { Scene }
import ./ui/advice
import ./ui/controls
import ./ui/help { Help }
import ./ui/ocean
import ./ui/overlay { Labels, News }
import ./ui/panel { Panel }
import ./ui/viewport

var screen: HTMLCanvasElement? = none
var has_gpu: Bool? = none

// A browser may take its GPU away, as after a long sleep, and then have none for a while.
task find_gpu {
  loop {
    @has_gpu = await gpu.start()
    if @has_gpu == true {
      await gpu.lost()
      @has_gpu = none
    }

    await sleep(2s)
  }
}

task play {
  run while @has_gpu == true and @screen is some(canvas)

  var scene = Scene(ocean.world)
  var last_frame = await Window.next_frame()
  loop {
    now = await Window.next_frame()

    // A hidden tab gets no frames, so the gap is limited.
    ocean.step(F32(min(now - last_frame, 100.0) / 1000.0))
    last_frame = now
    graphics.resize_to_display(canvas)
    viewport.fit(F64(canvas.client_width), F64(canvas.client_height))
    scene.draw(
      canvas, ocean.world, controls.hand, viewport.lens, advice.ringed, advice.remedy_cables,
    )
  }
}

view Page() {
  <main class="dark" on.keydown={help.hear(event)}>
    <canvas
      role="img"
      aria-label="A chart of the North Atlantic, with cables in the trenches of its floor and traffic glittering along them."
      on.mount={@screen = element}
      on.pointerdown={controls.press(event)}
      on.pointermove={controls.slide(event)}
      on.pointerup={controls.lift(event)}
      on.pointercancel={controls.cancel(event)}
      on.wheel.prevent={viewport.look(gestures.wheel(event, always_zooms: true))}
      on.contextmenu.prevent={}
    ></canvas>
    if @has_gpu == false {
      <p class="alert no-gpu">"The ocean is drawn by WebGPU, which this browser doesn’t offer."</p>
    } else {
      <Labels/>
    }
    <News/>
    <Panel/>
    <Help/>
    <tooltips.Tooltips/>
    <dialog.ConfirmDialog/>
    <toasts.ToastList/>
  </main>
}
