// Draws lines that have a width, as strips whose pieces meet without a gap or an overlap.
import gpu
import graphics { Blend, RenderPass }
import shading { Rgba, Vec2, vec2 }
import ../sea/line { Line }

// `side` reaches from the middle of the ribbon to its edge.
pub data Joint { at: Vec2, side: Vec2, along: F32 }

// `style` is whatever the shader needs to know about the ribbon.
pub data Piece<S> { from: Joint, to: Joint, style: S }

pub fn pieces<S: Copy>(path: Line, style: S, half_width: fn(F32) -> F32) -> List<Piece<S>> {
  joints = path.distances.map(along => Joint {
    at: path.at(along),
    side: path.heading(along).perpendicular() * half_width(along),
    along,
  })

  List.filled_by(joints.size - 1, k => Piece { from: joints[k], to: joints[k + 1], style })
}

// `shade` is given how far along the ribbon a pixel is, and how far across, from -1 to 1.
pub fn draw<S: Plain>(
  edit pass: RenderPass,
  all: gpu.Buffer<Piece<S>>,
  blend: Blend,
  shade: pure fn(F32, F32, S) -> Rgba?,
) {
  camera = pass.camera
  pass.draw(
    :triangle_strip,
    4,
    all.size,
    blend,
    (corner, k) => {
      piece = try all.items().get(k)
      joint = if corner < 2 { piece.from } else { piece.to }
      across: F32 = if corner % 2 == 0 { -1 } else { 1 }
      (camera.project(joint.at + joint.side * across), vec2(joint.along, across))
    },
    (_, place, k) => shade(place.x, place.y, (try all.items().get(k)).style),
  )
}
