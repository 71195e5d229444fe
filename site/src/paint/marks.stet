// The small things on the chart, each of which is cut out of a square by its shader.
import gpu
import graphics { RenderPass }
import shading { Quad, Rgb, Rgba, Vec2, abs, exp, rgb, smoothstep, white }
import ../rules/atlas
import ../sea/chart
import ../sea/world { World }

pub type Shape = city

// `amount` means something different for each shape.
pub data Mark { shape: Shape, at: Vec2, radius: F32, color: Rgb, amount: F32 = 0 }

const lamplight = rgb(1.6, 1.15, 0.6)

// A city is lit once a cable lands there.
pub fn cities(world: World) -> List<Mark> {
  atlas.cities.map(city => Mark {
    shape: :city,
    at: chart.position(city),
    radius: 2.2,
    color: lamplight,
    amount: F32(Int(world.service.network.cables.any((_, it) => it.from == city or it.to == city))),
  })
}

pub fn draw(edit pass: RenderPass, all: List<Mark>, grain: F32) {
  pass.draw_quads(
    gpu.Buffer.of(all),
    :premultiplied,
    mark => Quad.square(mark.at, mark.radius),
    (pixel, mark) => mark.color_at(pixel.uv * 2 - 1, grain / mark.radius),
  )
}

// `at` runs from -1 to 1 across the mark, and `blur` is a pixel in the same units.
fn Mark.color_at(self, at: Vec2, blur: F32) -> Rgba {
  match @shape {
    :city => @city(at.length(), blur)
  }
}

// 1 where a distance is negative, and 0 a pixel beyond.
fn inside(distance: F32, blur: F32) -> F32 { smoothstep(blur, -blur, distance) }

fn Mark.city(self, reach: F32, blur: F32) -> Rgba {
  ring = inside(abs(reach - 0.3) - 0.035, blur)
  lamp = inside(reach - 0.16, blur) * (0.015 + @amount * 0.8)
  halo = exp(reach * -5) * smoothstep(1, 0.6, reach) * @amount * 0.15
  (white * (ring * (0.3 + @amount * 0.25)) + @color * (lamp + halo)).with_alpha(
    inside(reach - 0.38, blur)
  )
}
