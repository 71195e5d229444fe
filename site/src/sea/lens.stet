// The part of the chart that the window shows.
import shading { Camera2d, Vec2, vec2 }
import extra/gestures { Motion, Placement }

// The middle of the cities, and the room that they need, in degrees.
const middle = vec2(-42.5, -30.2)
const spread = vec2(77, 75)
const most_zoom = 5.0

// A window that's narrower than this has its panel along the bottom. style.css agrees.
const narrow_width = 860.0
const panel_width = 330.0
const panel_share_of_height = 0.36

// How far inside the edge a city is brought, in the page's pixels.
const margin: F32 = 12

// `size` is the window's, in the page's pixels.
pub type Lens { pub readonly size: Vec2, placement: Placement, home: Placement }

// Shows all the cities, in the part of the window that the panel leaves clear.
pub fn Lens.new(width: F64, height: F64) -> Lens {
  is_narrow = width < narrow_width
  (left, bottom, labels) = if is_narrow {
    (0.0, height * panel_share_of_height, 52.0)
  } else {
    (panel_width, 0.0, 150.0)
  }

  fitting = min((width - left - labels) / F64(spread.x), (height - bottom) / F64(spread.y))
  scale = max(fitting, 0.1)

  // On a tall screen the cities sit low, which leaves room above them for the news.
  middle_y = if is_narrow { height - bottom - F64(spread.y) * scale / 2.0 } else { height / 2.0 }
  home = Placement {
    x: (left + width) / 2.0 - F64(middle.x) * scale,
    y: middle_y - F64(middle.y) * scale,
    scale,
  }

  Lens { size: vec2(F32(width), F32(height)), placement: home, home }
}

pub fn Lens.unmoved(self) -> Lens { Lens { ..self, placement: @home } }

pub fn Lens.fits(self, width: F64, height: F64) -> Bool { @size == vec2(F32(width), F32(height)) }

pub fn Lens.is_narrow(self) -> Bool { F64(@size.x) < narrow_width }

// The top left and bottom right corners of the part of the window that's clear of the panel.
fn Lens.clearing(self) -> (Vec2, Vec2) {
  left = if @is_narrow() { F32(0) } else { F32(panel_width) }
  bottom = if @is_narrow() { @size.y * F32(1.0 - panel_share_of_height) } else { @size.y }
  (vec2(left, 0), vec2(@size.x, bottom))
}

// Whether a point of the page is in the window, and clear of the panel.
pub fn Lens.is_clear(self, point: Vec2) -> Bool {
  (low, high) = @clearing()
  low.x <= point.x <= high.x and low.y <= point.y <= high.y
}

// If the box with these corners isn't all clear, pans until it is, with a little to spare.
pub fn Lens.bring_into_view(edit self, top_left: Vec2, bottom_right: Vec2) {
  if @is_clear(top_left) and @is_clear(bottom_right) { return }
  (low, high) = @clearing()
  shift =
    (low + margin - top_left).max(Vec2.zero()) + (high - margin - bottom_right).min(Vec2.zero())
  @placement.x += F64(shift.x)
  @placement.y += F64(shift.y)
}

pub fn Lens.camera(self) -> Camera2d {
  Camera2d { top_left: @point_under(0.0, 0.0), size: @size * @pixel() }
}

// The size of one of the page's pixels, in degrees.
pub fn Lens.pixel(self) -> F32 { F32(1.0 / @placement.scale) }

pub fn Lens.point_under(self, x: F64, y: F64) -> Vec2 {
  (east, south) = @placement.point_under(x, y)
  vec2(F32(east), F32(south))
}

pub fn Lens.on_page(self, point: Vec2) -> (F64, F64) {
  (@placement.x + F64(point.x) * @placement.scale, @placement.y + F64(point.y) * @placement.scale)
}

// The chart can't take the focus, so a key counts as pressed on it wherever the focus is.
pub fn Lens.motion_for(self, key: KeyEvent) -> Motion? {
  gestures.key(KeyEvent { ..key, target_is_self: true }, F64(@size.x), F64(@size.y))
}

// Pans and zooms, but never so far that the ocean is lost: the nearer the view is to showing
// everything, the less it may stray.
pub fn Lens.follow(edit self, motion: Motion) {
  @placement.follow(motion, min_scale: @home.scale, max_scale: @home.scale * most_zoom)
  slack = @placement.scale - @home.scale * 0.9
  (x, y) = @on_page(middle)
  home_x = @home.x + F64(middle.x) * @home.scale
  home_y = @home.y + F64(middle.y) * @home.scale
  (reach_x, reach_y) = (F64(spread.x) * slack * 0.6, F64(spread.y) * slack * 0.6)
  @placement.x += x.clamp(home_x - reach_x, home_x + reach_x) - x
  @placement.y += y.clamp(home_y - reach_y, home_y + reach_y) - y
}

test "zooming keeps the point under the pointer, and panning can't lose the ocean" {
  var lens = Lens(1280.0, 800.0)
  before = lens.point_under(700.0, 300.0)
  lens.follow(Motion { x: 700.0, y: 300.0, scale: 2.0 })
  expect (lens.point_under(700.0, 300.0) - before).length() < 0.01
  lens.follow(Motion { x: 700.0, y: 300.0, dx: 90_000.0 })
  expect lens.point_under(800.0, 400.0).x > -80
}
