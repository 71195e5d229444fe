// Which cables a stroke has stayed on. A cable is drawn in its own lane and cuts its corners, so
// the trenches that are nearest to such a stroke may not be the cable's.
import shading { Vec2 }
import ../rules/atlas { Place, Trench }
import ../rules/routes { Cable }
import ./chart
import ./layout
import ./line { Line }
import ./world { World }

// How far a hand may slip beyond a cable's edge, and how near to its cities it may be anywhere.
const slack: F32 = 0.35
const landing: F32 = 2.5

// `stray` is the farthest that the stroke has been beyond the cable's edge. It's negative while the
// stroke has kept inside.
data Trace { cable: Cable, path: Line, stray: F32 }

pub type Tracing { traces: List<Trace> = [] }

// A stroke hasn't yet left any of the cables that land at its first city.
pub fn Tracing.new(world: World, from: Place) -> Tracing {
  cables = world.service.network.cables.values().filter(it => it.from == from or it.to == from)
  Tracing {
    traces: cables.map(cable => Trace {
      cable,
      path: world.layout.lines[cable.id],
      stray: -layout.width_of(cable),
    }),
  }
}

// The pointer has gone straight from one point to the other, which may be far apart.
pub fn Tracing.follow(edit self, from: Vec2, to: Vec2) {
  for point in Line([from, to]).spaced(((to - from).length() * 2).to_int_clamped(0, 500) + 2) {
    for edit trace in @traces {
      Cable { from: start, to: end, .. } = trace.cable
      if [start, end].any(city => (chart.position(city) - point).length() < landing) { continue }
      beyond = trace.path.approach(point).gap - layout.half_drawn(trace.cable)
      trace.stray = max(trace.stray, beyond)
    }

    @traces.retain(it => it.stray <= slack)
  }
}

// The course of the cable that the stroke has stayed on as far as `to`, in the stroke's direction.
// Of several, it's the closest, unless the stroke never left the one that's being moved.
pub fn Tracing.course_to(self, to: Place, moving_id: Int?) -> List<Trench>? {
  arriving = @traces.filter(it => it.cable.from == to or it.cable.to == to)
  closest = try arriving.min_by(it => (it.cable.id != moving_id or it.stray > 0, it.stray))
  cable = closest.cable
  if cable.to == to { cable.trenches } else { cable.trenches.reversed() }
}
