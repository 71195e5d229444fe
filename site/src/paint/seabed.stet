// The land and the sea floor. They're slow to shade and never move, so they're painted once for
// each view, and only the light in the water is worked out for every frame.
import gpu
import graphics { Extent, Fragment, RenderPass, Sampler, Texture }
import shading {
  Camera2d, Quad, Rgb, Rgba, Vec2, abs, exp, fract, mix, noise, rgb, rgba, saturate, sin,
  smoothstep, vec2,
}
import ../rules/atlas { Trench }
import ../sea/chart
import ../sea/coast { Shore }
import ../sea/line { Line, gap_to_segment }

const sheet = Camera2d { top_left: vec2(-125, -82), size: vec2(165, 112) }
const plain_sampler = Sampler { repeats: false, mipmaps: false }

const ridge_crest: List<Vec2> = [
  vec2(-20, -66), vec2(-29, -60), vec2(-35, -53), vec2(-29, -50), vec2(-28, -42), vec2(-36, -35),
  vec2(-44, -27), vec2(-46, -15), vec2(-41, -9), vec2(-30, -1), vec2(-15, 1), vec2(-13, 30),
]

// `soundings` covers the whole sheet. Its channels are the distance offshore, the nearness of a
// trench and the nearness of the mid-ocean ridge.
pub type Seabed { soundings: Texture, painting: Painting? = none }

data Painting { texture: Texture, camera: Camera2d }

pub fn Seabed.new() -> Seabed {
  shores = gpu.Buffer.of(coast.shores)
  soundings = graphics.create_texture_by_drawing(660, 448, shading.transparent, (edit pass) => {
    pass.camera = sheet
    pass.fill(pixel => rgb(coast.offshore(pixel.position_2d(), shores.items()), 0, 0))
    sound(edit pass, Trench.all.flat_map(trench => pieces(chart.bed(trench), 3)), rgb(0, 1, 0))
    sound(edit pass, pieces(Line(ridge_crest).rounded(2), 14), rgb(0, 0, 1))
  }, sampler: plain_sampler)

  Seabed { soundings }
}

fn pieces(path: Line, radius: F32) -> List<Shore> {
  List.filled_by(path.points.size - 1, k => Shore {
    from: path.points[k],
    to: path.points[k + 1],
    radius,
  })
}

// Records in one channel how near each point is to the nearest piece, and leaves the red alone.
fn sound(edit pass: RenderPass, all: List<Shore>, channel: Rgb) {
  pass.draw_quads(
    gpu.Buffer.of(all),
    :max,
    piece => Quad.stroke(piece.from, piece.to, piece.radius),
    (pixel, piece) => {
      nearness = 1 - gap_to_segment(pixel.position_2d(), piece.from, piece.to) / piece.radius
      (channel * nearness - rgb(999, 0, 0)).opaque()
    },
  )
}

// Returns the painting of this view, whose alpha is 1 at sea and 0 on land.
pub fn Seabed.painted(edit self, camera: Camera2d, width: Extent, height: Extent) -> Texture {
  if @painting is not some(kept) or (kept.texture.width, kept.texture.height) != (width, height) {
    blank = graphics.create_texture_by_drawing(
      width,
      height,
      shading.transparent,
      (edit _) => {},
      sampler: plain_sampler,
    )
    @painting = Painting { texture: blank, camera: sheet }
  }

  edit painting = @painting else panic("it was just made")
  if painting.camera != camera {
    painting.camera = camera
    (soundings, grain) = (@soundings, camera.size.y / F32(height))
    painting.texture.redraw(none, (edit pass) => {
      pass.camera = camera
      pass.fill_with_alpha(:replace, pixel => ground(soundings, pixel.position_2d(), grain))
    })
  }

  painting.texture
}

// Noise at five scales, around 0. Each is turned a little, which hides the noise's grid.
fn roughness(at: Vec2) -> F32 {
  var sum: F32 = 0, point = at, weight: F32 = 0.5
  for _ in 0..5 {
    sum += (noise(point) - 0.5) * weight
    point = point.rotate(vec2(1.7, 1.2))
    weight *= 0.5
  }

  sum
}

// `height` is 0 at the shore, and about -1 on the abyssal plains.
data Terrain { offshore: F32, height: F32, trench: F32 }

fn terrain(soundings: Texture, at: Vec2) -> Terrain {
  sounding = soundings.sample((at - sheet.top_left) / sheet.size)
  (hills, crags) = (roughness(at * 0.16), roughness(at * 0.9))
  offshore = sounding.r + crags * 0.75
  shelf = smoothstep(0.1, 4.6, sounding.r + hills * 3.2 * saturate(sounding.r) + crags * 0.8)
  fractures = 1 - abs(roughness(vec2(at.x * 0.22, at.y * 0.7 + at.x * 0.12))) * 3.4
  ridge = sounding.b.powi(3) * (0.25 + fractures * 0.24 + crags * 0.3)
  trench = smoothstep(0.35, 0.75, sounding.g + crags * 0.22) * saturate(offshore * 0.7)
  floor = shelf * (ridge + hills * 0.42 + crags * (0.1 + hills * 0.2) - 0.86)
    - trench * 0.2
    - saturate(offshore) * 0.07
  mountains = saturate(-offshore * 0.3) * (0.25 + hills * 0.6 + crags * saturate(hills + 0.2) * 0.9)
  Terrain { offshore, height: floor + mountains, trench }
}

// `grain` is the size of a pixel.
fn ground(soundings: Texture, at: Vec2, grain: F32) -> Rgba {
  here = terrain(soundings, at)
  slope = vec2(
    terrain(soundings, at + vec2(0.12, 0)).height - here.height,
    terrain(soundings, at + vec2(0, 0.12)).height - here.height,
  ) / 0.12

  // The light comes from the northwest, as on most charts.
  light = shading.clamp(1 + (slope.x + slope.y) * 1.3, 0.35, 2)
  wetness = smoothstep(-grain, grain, here.offshore)
  color = land(at, here, light).mix(water(here, slope, light, grain), wetness)
  surf = rgb(0.04, 0.11, 0.12) * exp(-abs(here.offshore) / (grain + 0.03))
  from_middle = ((at - sheet.top_left) / sheet.size - 0.5).abs()
  on_sheet = smoothstep(0.5, 0.4, from_middle.x) * smoothstep(0.5, 0.4, from_middle.y)
  rgb(0.001, 0.004, 0.012)
    .mix(color + surf + graticule(at, grain), on_sheet)
    .with_alpha(wetness * on_sheet)
}

fn water(here: Terrain, slope: Vec2, light: F32, grain: F32) -> Rgb {
  depth = -here.height
  color = rgb(0.007, 0.062, 0.095)
    .mix(rgb(0.004, 0.033, 0.075), smoothstep(0, 0.45, depth))
    .mix(rgb(0.0025, 0.016, 0.048), smoothstep(0.4, 0.95, depth))
    .mix(rgb(0.0008, 0.002, 0.011), here.trench * 0.9)
  to_contour = abs(fract(depth * 6) - 0.5) / (6 * slope.length() + 0.02)
  color * light * (1 + smoothstep(grain, 0, to_contour) * 0.4)
}

fn land(at: Vec2, here: Terrain, light: F32) -> Rgb {
  latitude = -at.y + here.height * 22
  desert = smoothstep(14, 21, latitude) * smoothstep(41, 35, latitude) * smoothstep(-40, -20, at.x)
  ice = smoothstep(62, 71, latitude)
  color =
    rgb(0.007, 0.014, 0.016).mix(rgb(0.028, 0.022, 0.02), desert).mix(rgb(0.04, 0.065, 0.1), ice)

  // Towns crowd along the coasts, and keep away from the sand and the ice.
  crowding = exp(here.offshore * 0.3) * noise(at * 0.45).powi(2) * (1 - desert * 0.85)
    * smoothstep(58, 47, latitude - min(at.x, 0) * 0.06)
  towns = (noise(at.rotate(vec2(4.1, 2.3))) * noise(at.rotate(vec2(3.2, -5.3)))).powi(5) * crowding
  color * light + rgb(3, 1.6, 0.5) * towns
}

// A faint line for every ten degrees.
fn graticule(at: Vec2, grain: F32) -> Rgb {
  gap = ((at / 10 + 0.5).map(fract) - 0.5).abs() * 10
  rgb(0.003, 0.007, 0.01) * smoothstep(grain, 0, min(gap.x, gap.y))
}

// The painting as it's seen through moving water.
pub fn under_water(painting: Texture, pixel: Fragment, time: F32) -> Rgb {
  at = pixel.position_2d()
  painted = pixel.sample(painting, pixel.uv)
  drift = vec2(0.11, 0.06) * time
  swell = noise(at * 0.09 + drift * 0.4)
  ripples = 1 - abs(noise(at * 0.8 + drift * 2) - noise(at.rotate(vec2(0.6, 0.7)) - drift * 2))
  painted.rgb() * (1 + painted.a * (swell * 0.45 - 0.25 + ripples.powi(12) * swell * 0.4))
}
