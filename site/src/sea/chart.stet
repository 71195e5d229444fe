// Where things are on the chart. Its unit is a degree, with x running east and y running south.
import shading { Vec2, noise, sin, vec2 }
import ../rules/atlas { Place, Trench }
import ./line { Line }

pub fn position(place: Place) -> Vec2 { vec2(place.east, -place.north) }

const beds: List<Line> = Trench.all.map(meander)

// The line along the bottom of a trench, which starts at its `from`.
pub fn bed(trench: Trench) -> read Line { beds[Int(trench)] }

fn meander(trench: Trench) -> Line {
  (from, to) = (position(trench.from), position(trench.to))
  Line(List.filled_by(13, k => {
    share = F32(k) / 12
    wander = noise(vec2(share * 2.2, F32(Int(trench)) * 3.7)) - 0.5
    from.mix(to, share) + (to - from).perpendicular() * (wander * sin(share * 3.14159) * 0.2)
  }))
}

pub fn city_near(point: Vec2, reach: F32) -> Place? {
  nearest = try atlas.cities.min_by(city => (position(city) - point).length())
  if (position(nearest) - point).length() <= reach { nearest } else { none }
}

// A gentle curve between two points, which bows toward the north.
pub fn arc(from: Vec2, to: Vec2) -> Line {
  bow = (to - from).perpendicular() * (if to.x > from.x { -0.22 } else { 0.22 })
  Line([from, from.mix(to, 0.5) + bow, to]).rounded(4)
}

// One line through several trenches, each of which begins where the last one ended.
pub fn line_along(start: Place, trenches: [Trench]) -> Line {
  var points: List<Vec2> = [position(start), position(start)], here = start
  for trench in trenches {
    points.extend(
      if here == trench.from { bed(trench).points } else { bed(trench).points.reversed() }
    )
    here = trench.across_from(here)
  }

  Line(points)
}

test "trenches meet only at their ends, so what looks apart is apart" {
  for a in Trench.all {
    inner = bed(a).points[1..12]
    for b in Trench.all.filter(it => it != a) {
      for k in 1..inner.size { expect bed(b).crossings(inner[k - 1], inner[k]).is_empty() }
    }
  }
}
