// Draws a frame. A Scene holds only what's kept on the GPU, so it can be lost and made again.
import browser
import gpu
import graphics { Frame }
import shading { transparent }
import ../rules/atlas { Trench }
import ../rules/routes { Cable }
import ../sea/hand { Focus, Hand }
import ../sea/lens { Lens }
import ../sea/world { World }
import ./bloom
import ./guides { Ink }
import ./marks
import ./cables { Cables }
import ./ribbon { Piece }
import ./seabed { Seabed }
import ./shapes
import ./traffic { Traffic }
import ./wildlife

pub type Scene { seabed: Seabed, trench_beds: gpu.Buffer<Piece<Ink>>, built: Built }

// What only has to be built again when the service or the focus changes. The cables of a remedy
// change only with those.
data Built {
  revision: Int,
  focus: Focus?,
  cables: Cables,
  traffic: Traffic,
  halo: gpu.Buffer<Piece<Ink>>,
}

pub fn Scene.new(world: World) -> Scene {
  Scene {
    seabed: Seabed(),
    trench_beds: gpu.Buffer.of(guides.trench_beds),
    built: build(world, none, []),
  }
}

fn build(world: World, focus: Focus?, remedy_cables: [Cable]) -> Built {
  Built {
    revision: world.revision,
    focus,
    cables: Cables(world),
    traffic: Traffic(world),
    halo: gpu.Buffer.of(guides.halo(world, focus) + guides.outlines(world, remedy_cables)),
  }
}

pub fn Scene.draw(
  edit self,
  canvas: HTMLCanvasElement,
  world: World,
  hand: Hand,
  lens: Lens,
  ringed: [Trench],
  remedy_cables: [Cable],
) {
  if @built.revision != world.revision or @built.focus != hand.focus {
    @built = build(world, hand.focus, remedy_cables)
  }

  var frame = Frame.new(canvas)
  (camera, time) = (lens.camera(), world.clock())
  grain = camera.size.y / F32(frame.height)
  painting = @seabed.painted(camera, frame.width, frame.height)
  flows = gpu.Buffer.of(traffic.flows(world, hand.focus))
  picture = frame.render_to_texture(frame.width, frame.height, transparent, (edit pass) => {
    pass.camera = camera
    pass.fill(pixel => seabed.under_water(painting, pixel, time))
    wildlife.draw_currents(edit pass, painting, time, grain)
    if hand.tool == :cable { guides.draw(edit pass, @trench_beds, time) }
    @built.cables.draw(edit pass, flows, world.newest_cable, grain)
    guides.draw(edit pass, @built.halo, time)
    guides.draw(edit pass, gpu.Buffer.of(guides.sketches(world, hand)), time)
    @built.traffic.draw(edit pass, flows, time, grain)
    shapes.draw(
      edit pass,
      wildlife.whales(time) + marks.all(world, hand, ringed, lens.pixel()),
      time,
      grain,
    )
  })

  bloom.finish(frame, picture)
}
