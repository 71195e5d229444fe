// Draws a frame. A Scene holds only what's kept on the GPU, so it can be lost and made again.
import browser
import gpu
import graphics { Frame }
import shading { transparent }
import ../sea/hand { Hand }
import ../sea/lens { Lens }
import ../sea/world { World }
import ./bloom
import ./guides
import ./marks
import ./cables { Cables }
import ./seabed { Seabed }
import ./shapes
import ./traffic { Traffic }

// `revision` is the world's, from when the cables and the traffic were built.
pub type Scene { seabed: Seabed, cables: Cables, traffic: Traffic, revision: Int }

pub fn Scene.new(world: World) -> Scene {
  Scene {
    seabed: Seabed(),
    cables: Cables(world),
    traffic: Traffic(world),
    revision: world.revision,
  }
}

pub fn Scene.draw(edit self, canvas: HTMLCanvasElement, world: World, hand: Hand, lens: Lens) {
  if @revision != world.revision {
    (@cables, @traffic, @revision) = (Cables(world), Traffic(world), world.revision)
  }

  var frame = Frame.new(canvas)
  (camera, time) = (lens.camera(), world.clock())
  grain = camera.size.y / F32(frame.height)
  painting = @seabed.painted(camera, frame.width, frame.height)
  flows = gpu.Buffer.of(traffic.flows(world))
  picture = frame.render_to_texture(frame.width, frame.height, transparent, (edit pass) => {
    pass.camera = camera
    pass.fill(pixel => seabed.under_water(painting, pixel, time))
    guides.draw(edit pass, guides.below_cables(hand), time)
    @cables.draw(edit pass, flows, world.newest_cable, grain)
    guides.draw(edit pass, guides.above_cables(world, hand), time)
    @traffic.draw(edit pass, flows, time, grain)
    shapes.draw(edit pass, marks.all(world, hand), time, grain)
  })

  bloom.finish(frame, picture)
}
