// The page: it finds a GPU, and draws the ocean on each frame.
import browser
import gpu
import graphics
import ./paint/scene { Scene }
import ./sea/lens { Lens }
import ./sea/opening
import ./sea/world { World }

var screen: HTMLCanvasElement? = none
var has_gpu: Bool? = none

// A browser may take its GPU away, as after a long sleep, and then have none for a while.
task find_gpu {
  loop {
    @has_gpu = await gpu.start()
    if @has_gpu == true {
      await gpu.lost()
      @has_gpu = none
    }

    await sleep(2s)
  }
}

task play {
  run while @has_gpu == true and @screen is some(canvas)

  var world = World(opening.network()), scene = Scene(world)
  var last_frame = await Window.next_frame()
  loop {
    now = await Window.next_frame()

    // A hidden tab gets no frames, so the gap is limited.
    world.step(F32(min(now - last_frame, 100.0) / 1000.0))
    last_frame = now
    graphics.resize_to_display(canvas)
    scene.draw(canvas, world, Lens(F64(canvas.client_width), F64(canvas.client_height)))
  }
}

view Page() {
  <main>
    <canvas
      role="img"
      aria-label="A chart of the North Atlantic."
      on.mount={@screen = element}
    ></canvas>
    if @has_gpu == false { <p>"This page needs WebGPU."</p> }
  </main>
}
