// The last passes of a frame, which make bright things glow.
import graphics { Extent, Fragment, Frame, Texture }
import shading { Rgb, Vec2, black, exp, smoothstep, transparent, vec2 }

// The glow is this many pixels high on any screen, so that it always spreads as far.
const glow_height = 240

pub fn finish(take frame: Frame, scene: Texture) {
  width: Extent = (frame.width * glow_height / frame.height).clamp(1, 2048)
  texel = vec2(1 / F32(width), 1 / F32(glow_height))
  bright = frame.render_to_texture(
    width,
    glow_height,
    transparent,
    (edit pass) => pass.fill(pixel => highlights(scene, pixel.uv, texel)),
  )
  wide = frame.render_to_texture(
    width,
    glow_height,
    transparent,
    (edit pass) => pass.fill(pixel => blurred(bright, pixel.uv, vec2(texel.x, 0))),
  )
  glow = frame.render_to_texture(
    width,
    glow_height,
    transparent,
    (edit pass) => pass.fill(pixel => blurred(wide, pixel.uv, vec2(0, texel.y))),
  )

  frame.render_to_screen(black, (edit pass) => pass.fill(pixel => {
    light = scene.sample(pixel.uv).rgb() + glow.sample(pixel.uv).rgb() * 0.7
    (light * 1.25).map(amount => 1 - exp(-amount))
  }))
}

fn highlights(scene: Texture, uv: Vec2, texel: Vec2) -> Rgb {
  var sum = black
  for row in -1..=1 {
    for column in -1..=1 {
      color = scene.sample(uv + vec2(F32(column), F32(row)) * texel / 3).rgb()
      sum += color * smoothstep(0.3, 1.2, color.r + color.g + color.b)
    }
  }

  sum / 9
}

fn blurred(picture: Texture, uv: Vec2, step: Vec2) -> Rgb {
  var sum = black
  for k in -7..=7 {
    sum += picture.sample(uv + step * F32(k)).rgb() * exp(F32(k.abs()) * -0.55)
  }

  sum / 3.7
}
