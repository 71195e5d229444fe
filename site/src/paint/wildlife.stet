// What lives and drifts in the ocean. None of it has any state, since the time says where it is.
import graphics { RenderPass, Texture }
import shading { Quad, Vec2, abs, cos, direction, fract, random, rgb, sin, smoothstep, vec2 }
import ./shapes { Mark }

// The clock starts again each hour, so a lap takes a time that goes evenly into that.
const lap_seconds: F32 = 400

pub fn whale_position(time: F32) -> Vec2 {
  angle = time / lap_seconds * 6.28318
  vec2(-43 - cos(angle) * 12 + sin(angle * 3) * 2.5, -27 + sin(angle) * 15 - sin(angle * 2) * 4)
}

// Two whales and a calf, which swim in file a little to each side.
pub fn whales(time: F32) -> List<Mark> {
  pod: [(F32, F32, F32); 3] = [(0, 0, 2.6), (14, 2, 2.3), (19, 0.5, 1.4)]
  pod.map(((lag, aside, radius)) => {
    heading = (whale_position(time - lag + 1) - whale_position(time - lag)).normalize_or_zero()
    at = whale_position(time - lag) + heading.perpendicular() * aside
    Mark {
      shape: :whale,
      at,
      radius,
      color: rgb(0.035, 0.1, 0.17),
      amount: fract(lag * 0.37),
      heading,
    }
  })
}

const drifter_count = 1500

// The water wheels clockwise round the Sargasso Sea, and the other way to the north and the south.
fn current(at: Vec2) -> Vec2 {
  (east, north) = ((at.x + 80) / 70 * 3.14159, (-at.y - 11) / 36 * 3.14159)
  eddy = direction(shading.noise(at * 0.12) * 12) * 0.3
  vec2(-sin(east) * cos(north) * 1.3, -cos(east) * sin(north) * 0.8) + eddy
}

// Faint streaks that show the currents. `painting` says where there's water.
pub fn draw_currents(edit pass: RenderPass, painting: Texture, time: F32, grain: F32) {
  camera = pass.camera
  pass.draw(
    :triangle_strip,
    4,
    drifter_count,
    :add,
    (corner, number) => {
      life = fract(time / 9 + random(number *% 3))
      origin = vec2(random(number *% 3 +% 1) * 90 - 85, random(number *% 3 +% 2) * -80 + 14)
      at = origin + current(origin + current(origin) * (life * 2.5)) * (life * 5)
      quad = Quad.stroke(at - current(at) * 1.1, at, grain * 1.1)
      uv = vec2(if corner < 2 { -1 } else { 1 }, if corner % 2 == 0 { -1 } else { 1 })
      wetness = painting.sample((at - camera.top_left) / camera.size).a
      place = quad.center + quad.across * uv.x + quad.down * uv.y
      (camera.project(place), shading.Vec3.of(uv, sin(life * 3.14159) * wetness))
    },
    (_, streak, _) => rgb(0.012, 0.04, 0.06)
      .with_alpha(streak.z * (1 - abs(streak.y)) * smoothstep(-1, 1, streak.x)),
  )
}
