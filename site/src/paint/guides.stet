// Lines that aren't things on the sea floor: what's being sketched, where it could go, and
// connections that carry nothing.
import gpu
import graphics { RenderPass }
import shading { Rgb, abs, fract, rgb, smoothstep }
import ../rules/atlas { Trench }
import ../rules/routes { Cable, Leg }
import ../sea/chart
import ../sea/hand { Focus, Hand }
import ../sea/layout
import ../sea/line { Line }
import ../sea/sketch { Sketch }
import ../sea/world { World }
import ./ribbon { Piece }

// `dashes` is how many there are in a degree, or 0 for a solid line. A hollow line has only edges.
pub data Ink { color: Rgb, dashes: F32 = 0, is_hollow: Bool = false }

const chalk = rgb(1.1, 1.3, 1.5)

// These are shown while a cable can be laid.
pub const trench_beds: List<Piece<Ink>> = Trench.all.flat_map(
  trench => stroke(chart.bed(trench), Ink { color: rgb(0.04, 0.13, 0.22), dashes: 2.2 }, 0.14)
)

fn stroke(path: Line, ink: Ink, half_width: F32) -> List<Piece<Ink>> {
  ribbon.pieces(path, ink, _ => half_width)
}

// A glow along a cable, or along both routes of a connection.
pub fn halo(world: World, focus: Focus?) -> List<Piece<Ink>> {
  match focus {
    none => []
    some(:cable(id)) => {
      cable = world.service.network.cables.get(id) else return []
      stroke(
        world.layout.lines[id],
        Ink { color: chalk * 0.5, is_hollow: true },
        layout.width_of(cable) / 2 + 0.35,
      )
    }
    some(:connection(id)) => {
      connection = world.service.network.connections.get(id) else return []
      color = world.streams[id].hue.color()
      highlight(world, connection.working, Ink { color: color * 0.14 }, 0.9)
        + highlight(world, connection.backup, Ink { color: color * 0.9, dashes: 0.8 }, 0.26)
    }
  }
}

// A bright, dashed outline round each cable that a remedy names.
pub fn outlines(world: World, cables: [Cable]) -> List<Piece<Ink>> {
  cables.flat_map(
    cable => stroke(
      world.layout.lines[cable.id],
      Ink { color: chalk, dashes: 0.6, is_hollow: true },
      layout.width_of(cable) / 2 + 0.7,
    )
  )
}

fn highlight(world: World, route: [Leg], ink: Ink, half_width: F32) -> List<Piece<Ink>> {
  route.flat_map(leg => stroke(world.layout.trace([leg]), ink, half_width))
}

pub fn sketches(world: World, hand: Hand) -> List<Piece<Ink>> {
  var all = List<Piece<Ink>>()
  for id, connection in world.service.network.connections {
    stream = world.streams[id]
    if stream.is_lit { continue }
    arc = chart.arc(chart.position(connection.from), chart.position(connection.to))
    ink = Ink { color: stream.hue.color() * (0.5 - stream.glow * 0.5), dashes: 0.9 }
    all.append(stroke(arc, ink, 0.16))
  }

  if hand.sketch is some(sketch) { all.append(of_sketch(sketch, hand)) }
  all
}

fn of_sketch(sketch: Sketch, hand: Hand) -> List<Piece<Ink>> {
  end = sketch.to.map(chart.position) else (hand.at else return [])
  if hand.tool == :link {
    return stroke(
      chart.arc(chart.position(sketch.from), end),
      Ink { color: chalk, dashes: 0.7 },
      0.28,
    )
  }

  if sketch.course.is_empty() { return [] }
  course = chart.line_along(sketch.from, sketch.course)
  smooth = Line(course.spaced((course.length() / 2).to_int_clamped(2, 500))).rounded(2)
  stroke(
    smooth,
    Ink { color: chalk * (if sketch.to is none { 0.5 } else { 1 }), dashes: 0.6 },
    0.42,
  )
}

pub fn draw(edit pass: RenderPass, all: gpu.Buffer<Piece<Ink>>, time: F32) {
  ribbon.draw(edit pass, all, :add, (along, across, ink) => {
    dash = smoothstep(0.36, 0.26, abs(fract(along * ink.dashes - time * 0.8) - 0.5))
    body = if ink.is_hollow {
      smoothstep(0.14, 0, abs(abs(across) - 0.85))
    } else {
      smoothstep(1, 0.2, abs(across))
    }

    ink.color.with_alpha(body * (if ink.dashes > 0 { dash } else { 1 }))
  })
}
