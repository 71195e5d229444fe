// Where each cable and each strand is drawn. Cables that share a trench lie side by side in it.
import shading { Vec2, smoothstep }
import ../rules/atlas { Place, Trench }
import ../rules/network { Network }
import ../rules/routes { Cable, Leg }
import ./chart
import ./line { Line }

pub const strand_width: F32 = 0.25

// More cables than fit in this width overlap.
pub const trench_width: F32 = 3.8

// A cable leaves its lane this far from a junction, to turn the corner.
const turning_room: F32 = 2.4

// How many points mark out a cable's lane in each trench.
const lane_points = 5

// `turns` says how far along its line each cable passes from one trench to the next.
pub type Layout { pub readonly lines: Map<Int, Line> = Map(), turns: Map<Int, List<F32>> = Map() }

pub fn Layout.new(network: Network) -> Layout {
  cables = network.cables.values()
  var built = Layout {}
  for cable in cables {
    (path, turns) = lay_out(cable, cables)
    built.lines[cable.id] = path
    built.turns[cable.id] = turns
  }

  built
}

// The width of a cable with its sheath.
pub fn width_of(cable: Cable) -> F32 { F32(cable.strands + 1) * strand_width }

// How far a cable is drawn to each side of its line, with its shadow.
pub fn half_drawn(cable: Cable) -> F32 { width_of(cable) / 2 + strand_width }

// A cable narrows where it comes ashore.
pub fn taper(path: Line, along: F32) -> F32 {
  0.3 + 0.7 * smoothstep(0, 3, min(along, path.length() - along))
}

fn lay_out(cable: Cable, all: [Cable]) -> (Line, List<F32>) {
  var points: List<Vec2> = [chart.position(cable.from)], here = cable.from
  for trench in cable.trenches {
    (bed, lane) = (chart.bed(trench), lane_of(cable, trench, all))
    for k in 0..lane_points {
      share = F32(if here == trench.from { k } else { lane_points - 1 - k }) / F32(lane_points - 1)
      along = shading.mix(turning_room, bed.length() - turning_room, share)
      points.push(bed.at(along) + bed.heading(along).perpendicular() * lane)
    }

    here = trench.across_from(here)
  }

  points.push(chart.position(cable.to))
  smooth = Line(points).rounded(3)
  path = Line(smooth.spaced((smooth.length() * 3).to_int_clamped(2, 2000)))

  // A turn is halfway from the end of one lane to the start of the next, which is a point that
  // rounding leaves on the line.
  turns = List.filled_by(cable.trenches.size - 1, k => {
    last = (k + 1) * lane_points
    smooth.approach(points[last].mix(points[last + 1], 0.5)).along * path.length() / smooth.length()
  })

  (path, turns)
}

// How far the cable lies to the side of the trench's bed.
fn lane_of(cable: Cable, trench: Trench, all: [Cable]) -> F32 {
  sharing = all.filter(it => it.trenches.has(trench)).sorted_by(it => leaning(it, trench))
  place = sharing.find_where(it => it.id == cable.id) else panic("it's in its own trench")
  total = sharing.sum(width_of)
  (sharing[..place].sum(width_of) + (width_of(cable) - total) / 2) * min(trench_width / total, 1)
}

// Which side of the trench the cable's neighboring trenches are on. Lanes in this order seldom
// have to cross.
fn leaning(cable: Cable, trench: Trench) -> F32 {
  start = chart.position(trench.from)
  side = (chart.position(trench.to) - start).perpendicular()
  at = cable.trenches.find(trench) else panic("it's in its own trench")
  nearby = cable.trenches[max(at - 1, 0)..min(at + 2, cable.trenches.size)]
  nearby.sum(it => (chart.bed(it).middle() - start).dot(side))
}

// The line that a route's strands make, from one city to the other. The route can't be empty.
pub fn Layout.trace(self, route: [Leg]) -> Line {
  Line(route.flat_map(leg => {
    path = @lines[leg.cable.id]
    offset = (F32(leg.strand) - F32(leg.cable.strands - 1) / 2) * strand_width
    points = path.distances.map(
      along => path.at(along) + path.heading(along).perpendicular() * (offset * taper(path, along))
    )
    if leg.is_forward { points } else { points.reversed() }
  }))
}

// Where a stroke crosses a cable, and the trench that the cable is lying in there. Near a sharp
// junction, that may not be the trench whose bed is nearest.
pub data Snag { trench: Trench, at: Vec2 }

pub fn Layout.snags(self, cable: Cable, from: Vec2, to: Vec2) -> List<Snag> {
  path = @lines[cable.id]
  path.crossings(from, to).map(along => Snag {
    trench: cable.trenches[@turns[cable.id].count(turn => turn < along)],
    at: path.at(along),
  })
}

pub fn Layout.cable_near(self, point: Vec2, reach: F32) -> Int? {
  nearest = try @lines.keys().min_by(id => @lines[id].approach(point).gap)
  if @lines[nearest].approach(point).gap <= reach { nearest } else { none }
}
