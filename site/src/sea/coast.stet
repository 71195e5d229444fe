// The coasts, which the rules know nothing of. Each line of coasts.txt is a name and an outline, in
// degrees east and north. An outline of one point is a small round island.
import shading { Vec2, vec2 }
import ./line { gap_to_segment }

pub data Shore { from: Vec2, to: Vec2, radius: F32 }

const outlines: Str = embed "coasts.txt"
pub const shores: List<Shore> = outlines.lines().flat_map(read_outline)

fn read_outline(row: Str) -> List<Shore> {
  corners = (row.cut(':').1 else panic("a row has a name")).split(',').list().map(read_corner)
  radius: F32 = if corners.size == 1 { 0.42 } else { 0 }
  List.filled_by(corners.size, k => Shore {
    from: corners[k],
    to: corners[(k + 1) % corners.size],
    radius,
  })
}

fn read_corner(pair: Str) -> Vec2 {
  degrees = pair.words().list().map(word => F32(word.to_float() else panic("it's a number")))
  vec2(degrees[0], -degrees[1])
}

// How far out to sea a point is, which is negative inland. A point is inland if a line due east
// from it crosses an odd number of shores.
pub fn offshore(point: Vec2, all: [Shore]) -> F32 {
  var nearest: F32 = 99, is_inland = false
  for shore in all {
    nearest = min(nearest, gap_to_segment(point, shore.from, shore.to) - shore.radius)
    if (shore.from.y > point.y) != (shore.to.y > point.y) {
      share = (point.y - shore.from.y) / (shore.to.y - shore.from.y)
      if point.x < shading.mix(shore.from.x, shore.to.x, share) { is_inland = not is_inland }
    }
  }

  if is_inland { -nearest } else { nearest }
}
