// The traffic of one connection. When its route changes, it swings across the ocean like a rope.
import shading { Vec2, cos, exp, saturate, sin, smoothstep }
import ./hues { Hue }
import ./line { Line }

// How many points a stream's path has.
pub const path_size = 256
pub const swing_seconds: F32 = 4.5

// `from` and `to` are the paths that it's swinging between, and `age` is how long it has been doing
// so. `phase` counts how often the slowest traffic has gone from end to end. `glow` fades to 0
// while the connection is dark.
pub type Stream {
  pub readonly hue: Hue,
  pub readonly from: List<Vec2>,
  pub readonly to: List<Vec2>,
  pub readonly length: F32,
  pub readonly age: F32 = swing_seconds,
  pub readonly phase: F32 = 0,
  pub readonly glow: F32 = 1,
  pub readonly is_lit: Bool = true,
}

pub fn Stream.new(hue: Hue, path: Line) -> Stream {
  points = path.spaced(path_size)
  Stream { hue, from: points, to: points, length: path.length() }
}

// Sends the traffic along a path, or puts it out if there's none. A cable that shifts in its trench
// takes its traffic with it, without a swing.
pub fn Stream.follow(edit self, wanted: Line?) {
  claim @is_lit == (wanted is not none)

  @is_lit = wanted is not none
  path = wanted else return
  points = path.spaced(path_size)
  if any k in 0..path_size { (points[k] - @to[k]).length() > 3 } {
    @from = List.filled_by(path_size, k => {
      share = F32(k) / F32(path_size - 1)
      swung(@from[k], @to[k], progress(@age, share))
    })

    @age = 0
  }

  (@to, @length) = (points, path.length())
}

pub fn Stream.step(edit self, seconds: F32) {
  @age = min(@age + seconds, swing_seconds)
  @phase = shading.fract(@phase + seconds * 2.2 / @length)
  @glow = saturate(@glow + (if @is_lit { seconds } else { -seconds }) * 0.7)
}

// How far a point has swung, from 0 to 1, and a little beyond while it settles. `share` is how far
// along the path the point is, and the swing runs down the path as a wave does.
pub fn progress(age: F32, share: F32) -> F32 {
  time = max(age * 0.75 - share * 0.5, 0)
  1 - exp(-time * time * 1.5) * cos(time * time * 1.6) * smoothstep(2.4, 1.8, time)
}

// The point goes round in an arc, and not straight across.
pub fn swung(from: Vec2, to: Vec2, amount: F32) -> Vec2 {
  from.mix(to, amount) + (to - from).perpendicular() * (sin(amount * 3.14159) * 0.22)
}

test "a swing starts where the traffic was, and ends on its new path" {
  for share in [F32(0), 0.5, 1] {
    expect progress(0, share) == 0 and progress(swing_seconds, share) == 1
  }
}
