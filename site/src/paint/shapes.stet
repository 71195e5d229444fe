// The small things on the chart, each of which is cut out of a square by its shader. Colors here
// are premultiplied, so one with no alpha is pure light.
import gpu
import graphics { RenderPass }
import shading {
  Quad, Rgb, Rgba, Vec2, abs, exp, floor, fract, noise, rgb, sin, smoothstep, vec2, white,
}
import ../sea/line { gap_to_segment }

pub type Shape = city | anchor | ship | hazard | wound | ring | sparks | silt | whale

// `amount` runs from 0 to 1, and each shape says what it means.
pub data Mark {
  shape: Shape,
  at: Vec2,
  radius: F32,
  color: Rgb,
  amount: F32 = 0,
  heading: Vec2 = vec2(1, 0),
  opacity: F32 = 1,
}

// `grain` is the size of a pixel.
pub fn draw(edit pass: RenderPass, all: List<Mark>, time: F32, grain: F32) {
  pass.draw_quads(
    gpu.Buffer.of(all),
    :premultiplied,
    mark => Quad {
      center: mark.at,
      across: mark.heading * mark.radius,
      down: mark.heading.perpendicular() * mark.radius,
    },
    (pixel, mark) => mark.color_at(pixel.uv * 2 - 1, time, grain / mark.radius) * mark.opacity,
  )
}

// `at` runs from -1 to 1 across the mark, and `blur` is a pixel in the same units.
fn Mark.color_at(self, at: Vec2, time: F32, blur: F32) -> Rgba {
  match @shape {
    :city => @city(at.length(), blur)
    :anchor => @anchor(at, blur)
    :ship => @ship(at, time, blur)
    :hazard => @hazard(at, time, blur)
    :wound => @wound(at, time, blur)
    :ring => @ring(at.length(), blur)
    :sparks => (@color * (rays(at, @amount.sqrt(), blur) * (1 - @amount))).with_alpha(0)
    :whale => @whale(at, time, blur)
    :silt => @silt(at)
  }
}

// 1 where a distance is negative, and 0 a pixel beyond.
fn inside(distance: F32, blur: F32) -> F32 { smoothstep(blur, -blur, distance) }

// A flat shape with a dark edge, which sets it off from whatever is behind it.
fn outlined(color: Rgb, distance: F32, blur: F32) -> Rgba {
  (color * inside(distance, blur)).with_alpha(inside(distance - 0.05, blur * 2))
}

// `amount` is how brightly it's lit.
fn Mark.city(self, reach: F32, blur: F32) -> Rgba {
  ring = inside(abs(reach - 0.3) - 0.035, blur) * (0.3 + @amount * 0.25)
  lamp = inside(reach - 0.16, blur) * (0.015 + @amount * 0.8)
  halo = exp(reach * -5) * smoothstep(1, 0.6, reach) * @amount * 0.15
  (white * ring + @color * (lamp + halo)).with_alpha(inside(reach - 0.38, blur))
}

fn Mark.anchor(self, at: Vec2, blur: F32) -> Rgba {
  half = vec2(abs(at.x), at.y)
  eye = abs((at - vec2(0, -0.66)).length() - 0.14)
  shank = gap_to_segment(at, vec2(0, -0.5), vec2(0, 0.72))
  stock = gap_to_segment(half, vec2(0, -0.3), vec2(0.3, -0.3))
  arm = max(abs((at - vec2(0, 0.1)).length() - 0.62), 0.2 - at.y)
  fluke = gap_to_segment(half, vec2(0.62, 0.16), vec2(0.42, 0.3))
  outlined(@color, min(min(eye, shank), min(stock, min(arm, fluke))) - 0.06, blur)
}

// The bow points along x. `amount` is its speed, which sets the length of its wake.
fn Mark.ship(self, at: Vec2, time: F32, blur: F32) -> Rgba {
  hull = max(abs(at.y) - 0.125 + max(at.x - 0.08, 0).powi(2), -0.36 - at.x)
  bridge = inside(max(abs(at.x - 0.08) - 0.075, abs(at.y) - 0.075), blur)
  deck = inside(max(abs(at.x + 0.17) - 0.12, abs(at.y) - 0.065), blur)
  paint = @color.mix(white, bridge).mix(@color * 0.2, deck)
  astern = 0.35 - at.x
  waves = exp(abs(abs(at.y) - astern * 0.27) * -30) + exp(abs(at.y) * -14) * 0.7
  foam = waves * noise(at * 14 + vec2(time * 6, 0)) * smoothstep(0, 0.3, astern)
    * smoothstep(1.35, 0.4, astern)
  body = outlined(paint, hull, blur)
  body + (rgb(0.25, 0.42, 0.5) * (foam * @amount * (1 - body.a))).with_alpha(0)
}

// A dashed line where an anchor would do harm, in a ring that pulses.
fn Mark.hazard(self, at: Vec2, time: F32, blur: F32) -> Rgba {
  dash = abs(fract(at.y * 3.5 - time * 0.5) - 0.5) / 3.5 - 0.085
  stroke = outlined(@color, max(max(abs(at.x) - 0.035, dash), abs(at.y) - 0.9), blur)
  ring = inside(abs(at.length() - 0.5 - sin(time * 2.5) * 0.03) - 0.02, blur)
  stroke + (@color * (ring * 0.7 + smoothstep(0.6, 0, at.length()) * 0.08)).with_alpha(0)
}

// A break, which spits sparks. `amount` is how much of the splice is done.
fn Mark.wound(self, at: Vec2, time: F32, blur: F32) -> Rgba {
  reach = at.length()
  cross = gap_to_segment(at.abs(), vec2(0, 0), vec2(0.13, 0.13)) - 0.035
  turned = fract((-at.x).atan2(at.y) / 6.28318 + 0.5)
  dial = inside(abs(reach - 0.38) - 0.022, blur)
  dial_color = if turned < @amount { rgb(0.3, 2, 1) } else { @color * 0.35 }
  spitting = rays(at, fract(time * 0.9), blur) + rays(-at, fract(time * 0.7 + 0.4), blur)
  glow = exp(reach * -5) * smoothstep(1, 0.5, reach) * (0.3 + sin(time * 5) * 0.1)
  light = dial_color * dial + @color * glow + rgb(2, 0.9, 0.3) * (spitting * (1 - reach))
  outlined(@color, cross, blur) + light.with_alpha(0)
}

// Sparks that fly outward. The fastest has gone `reach` of the way to the edge.
fn rays(at: Vec2, reach: F32, blur: F32) -> F32 {
  spoke = (at.y.atan2(at.x) / 6.28318 + 0.5) * 23
  tip = reach * (0.35 + shading.random(floor(spoke).to_int_clamped(0, 23)) * 0.6)
  aside = abs(fract(spoke) - 0.5) * at.length() * 0.27
  inside(aside, blur) * smoothstep(tip - 0.14, tip, at.length()) * inside(at.length() - tip, blur)
}

// A ring that spreads and fades as `amount` goes up.
fn Mark.ring(self, reach: F32, blur: F32) -> Rgba {
  behind = (1 - (1 - @amount).powi(3)) * 0.97 - reach
  (@color * (inside(-behind, blur) * exp(abs(behind) * -45) * (1 - @amount).powi(2))).with_alpha(0)
}

// A puff that billows and thins as `amount` goes up.
fn Mark.silt(self, at: Vec2) -> Rgba {
  billows = noise(at * 2.5 + @at * 3.1) * 0.7 + noise(at * 6 + @at) * 0.3
  thickness = smoothstep(0.3 + @amount.sqrt() * 0.7, 0, at.length()) * billows
  @color.opaque() * (thickness * (1 - @amount).powi(2) * 0.7)
}

// A whale from above, with its head toward x. `amount` is where it is in its stroke.
fn Mark.whale(self, at: Vec2, time: F32, blur: F32) -> Rgba {
  beat = time * 1.5 + @amount * 6.28318
  half = vec2(at.x, abs(at.y - sin(beat + at.x * 2.5) * (0.8 - at.x).powi(2) * 0.03))
  head = gap_to_segment(half, vec2(0.25, 0), vec2(0.68, 0)) - 0.19 + max(at.x - 0.4, 0) * 0.2
  back = gap_to_segment(half, vec2(-0.66, 0), vec2(0.25, 0)) - smoothstep(-0.9, 0.25, at.x) * 0.19
  flipper = gap_to_segment(half, vec2(0.36, 0.16), vec2(0.1, 0.44 + sin(beat) * 0.04))
    - 0.075
    + half.y * 0.13
  fluke = gap_to_segment(half, vec2(-0.68, 0.02), vec2(-0.84, 0.24)) - 0.075 + half.y * 0.24
  outside = min(min(head, back), min(flipper, fluke))
  (@color * (0.7 + smoothstep(-0.12, 0, outside))).opaque() * (inside(outside, blur) * 0.85)
}
