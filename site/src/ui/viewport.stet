// The part of the chart that's in the window now.
import shading { Vec2 }
import extra/gestures
import ../rules/atlas { Place }
import ../sea/lens { Lens }
import ./patches

pub var lens = Lens(1280.0, 800.0)

pub fn fit(width: F64, height: F64) {
  if not @lens.fits(width, height) { @lens = Lens(width, height) }
}

pub fn look(motion: gestures.Motion) { @lens.follow(motion) }

pub fn show_city(city: Place, name_size: Vec2) {
  (top_left, bottom_right) = patches.corners_of(@lens, city, name_size)
  @lens.bring_into_view(top_left, bottom_right)
}
