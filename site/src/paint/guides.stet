// Lines that aren't things on the sea floor: what's being sketched, where it could go, and
// connections that carry nothing.
import gpu
import graphics { RenderPass }
import shading { Rgb, abs, fract, rgb, smoothstep }
import ../rules/atlas { Trench }
import ../sea/chart
import ../sea/hand { Hand, Sketch }
import ../sea/line { Line }
import ../sea/world { World }
import ./ribbon { Piece }

// `dashes` is how many there are in a degree, or 0 for a solid line.
pub data Ink { color: Rgb, dashes: F32 = 0 }

const chalk = rgb(1.1, 1.3, 1.5)

const trench_beds: List<Piece<Ink>> = Trench.all.flat_map(
  trench => stroke(chart.bed(trench), Ink { color: rgb(0.04, 0.13, 0.22), dashes: 2.2 }, 0.14)
)

fn stroke(path: Line, ink: Ink, half_width: F32) -> List<Piece<Ink>> {
  ribbon.pieces(path, ink, _ => half_width)
}

pub fn below_cables(hand: Hand) -> List<Piece<Ink>> {
  if hand.tool == :cable { trench_beds } else { [] }
}

pub fn above_cables(world: World, hand: Hand) -> List<Piece<Ink>> {
  var all = List<Piece<Ink>>()
  for id, connection in world.service.network.connections {
    stream = world.streams[id]
    if stream.is_lit { continue }
    arc = chart.arc(chart.position(connection.from), chart.position(connection.to))
    ink = Ink { color: stream.hue.color() * (0.5 - stream.glow * 0.5), dashes: 0.9 }
    all.append(stroke(arc, ink, 0.16))
  }

  if hand.sketch is some(sketch) { all.append(of_sketch(sketch, hand)) }
  all
}

fn of_sketch(sketch: Sketch, hand: Hand) -> List<Piece<Ink>> {
  end = sketch.to.map(chart.position) else (hand.at else return [])
  if hand.tool == :link {
    return stroke(
      chart.arc(chart.position(sketch.from), end),
      Ink { color: chalk, dashes: 0.7 },
      0.28,
    )
  }

  if sketch.course.is_empty() { return [] }
  course = chart.line_along(sketch.from, sketch.course)
  smooth = Line(course.spaced((course.length() / 2).to_int_clamped(2, 500))).rounded(2)
  stroke(
    smooth,
    Ink { color: chalk * (if sketch.to is none { 0.5 } else { 1 }), dashes: 0.6 },
    0.42,
  )
}

pub fn draw(edit pass: RenderPass, all: List<Piece<Ink>>, time: F32) {
  ribbon.draw(edit pass, gpu.Buffer.of(all), :add, (along, across, ink) => {
    dash = smoothstep(0.36, 0.26, abs(fract(along * ink.dashes - time * 0.8) - 0.5))
    ink.color.with_alpha(smoothstep(1, 0.2, abs(across)) * (if ink.dashes > 0 { dash } else { 1 }))
  })
}
