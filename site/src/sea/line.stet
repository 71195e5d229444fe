// A path across the chart, made of straight pieces.
import shading { Vec2, saturate }

// `distances` says how far along the line each point is.
pub type Line { pub readonly points: List<Vec2>, pub readonly distances: List<F32> }
  where points.size >= 2 and distances.size == points.size

pub fn Line.new(take points: List<Vec2>) -> Line {
  var distances: List<F32> = [0.0]
  for k in 1..points.size {
    distances.push(distances[k - 1] + (points[k] - points[k - 1]).length())
  }

  Line { points, distances }
}

pub fn Line.length(self) -> F32 { @distances[@distances.size - 1] }

// The point that's this far along. Beyond an end, it's that end.
pub fn Line.at(self, distance: F32) -> Vec2 {
  k = @distances.partition_point(it => it < distance).clamp(1, @points.size - 1)
  span = max(@distances[k] - @distances[k - 1], 1e-6)
  @points[k - 1].mix(@points[k], saturate((distance - @distances[k - 1]) / span))
}

pub fn Line.middle(self) -> Vec2 { @at(@length() / 2) }

pub fn Line.heading(self, distance: F32) -> Vec2 {
  (@at(distance + 0.3) - @at(distance - 0.3)).normalize_or_zero()
}

// `count` points at even spaces, from one end to the other.
pub fn Line.spaced(self, count: Size) -> List<Vec2> {
  List.filled_by(count, k => @at(@length() * F32(k) / F32(count - 1)))
}

// Rounds the corners off by cutting each one again and again. The ends stay where they are.
pub fn Line.rounded(self, times: Int) -> Line {
  var points = copy @points
  for _ in 0..times {
    var cut: List<Vec2> = [points[0]]
    for k in 1..points.size {
      cut.extend([points[k - 1].mix(points[k], 0.25), points[k - 1].mix(points[k], 0.75)])
    }

    cut.push(points[points.size - 1])
    points = cut
  }

  Line(points)
}

// The line's nearest approach to a point: how far along that is, and how wide the gap.
pub data Approach { along: F32, gap: F32 }

pub fn Line.approach(self, point: Vec2) -> Approach {
  var best = Approach { along: 0, gap: 1e9 }
  for k in 1..@points.size {
    (from, to) = (@points[k - 1], @points[k])
    share = share_toward(point, from, to)
    gap = (from.mix(to, share) - point).length()
    if gap < best.gap {
      best = Approach { along: shading.mix(@distances[k - 1], @distances[k], share), gap }
    }
  }

  best
}

// How far along the line a straight stroke crosses it. A point's side is worked out in the same way
// for both the pieces or strokes that meet there, so rounding can't let one slip through a joint.
pub fn Line.crossings(self, from: Vec2, to: Vec2) -> List<F32> {
  var found = List<F32>()
  for k in 1..@points.size {
    (start, end) = (@points[k - 1], @points[k])
    (before, after) = (side_of(start, from, to), side_of(end, from, to))
    if straddle(before, after) and straddle(side_of(from, start, end), side_of(to, start, end)) {
      found.push(shading.mix(@distances[k - 1], @distances[k], before / (before - after)))
    }
  }

  found
}

// Its sign says which side of the line through `from` and `to` the point is on.
fn side_of(point: Vec2, from: Vec2, to: Vec2) -> F32 { (to - from).cross(point - from) }

fn straddle(a: F32, b: F32) -> Bool { a != b and min(a, b) <= 0 <= max(a, b) }

// How far from `from` to `to` the point nearest to `point` is, from 0 to 1.
fn share_toward(point: Vec2, from: Vec2, to: Vec2) -> F32 {
  saturate((point - from).dot(to - from) / max((to - from).length_squared(), 1e-9))
}

pub fn gap_to_segment(point: Vec2, from: Vec2, to: Vec2) -> F32 {
  (from.mix(to, share_toward(point, from, to)) - point).length()
}

test "measures, approaches and crossings of a bent line" {
  bent = Line([shading.vec2(0, 0), shading.vec2(4, 0), shading.vec2(4, 4)])
  expect bent.length() == 8 and bent.at(6) == shading.vec2(4, 2) and bent.at(99) == bent.points[2]
  expect bent.approach(shading.vec2(7, 1)) == Approach { along: 5, gap: 3 }
  expect bent.crossings(shading.vec2(3, 2), shading.vec2(5, 2)) == [6]
  expect bent.crossings(shading.vec2(1, 2), shading.vec2(3, 2)).is_empty()
}

fn wavy() -> Line {
  Line(
    List.filled_by(200, k => shading.vec2(F32(k) * 0.37 - 70, shading.sin(F32(k) * 0.1) * 9 - 41))
  )
}

test "a stroke can't slip through a joint between two pieces" {
  path = wavy()
  for k in 1..path.points.size - 1 {
    for turn in 0..40 {
      side = path.heading(path.distances[k]).rotate(shading.direction(1 + F32(turn) * 0.03)) * 7.3
      expect not path.crossings(path.points[k] - side, path.points[k] + side * 0.6).is_empty()
    }
  }
}

test "a stroke that pauses on the line still crosses it" {
  path = wavy()
  for k in 1..3000 {
    along = path.length() * F32(k) / 3000
    (pause, side) = (path.at(along), path.heading(along).perpendicular() * 0.7)
    expect not (
      path.crossings(pause - side, pause) + path.crossings(pause, pause + side)
    ).is_empty()
  }
}
