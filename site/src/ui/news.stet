// How much the news of a cut says, and so how much of the chart it covers.
import shading { Vec2, vec2 }
import ../sea/lens { Lens }
import ./patches { Patch }
import ./words { Report }

const most_losses = 3

// The first few losses, and a count of the rest.
pub fn abridged(losses: [Text]) -> List<Text> {
  if losses.size <= most_losses { return losses }
  losses[..most_losses] + ["And {losses.size - most_losses} more."]
}

// The news is given in full, or else briefly, in a strip along the top or a box in the corner. Each
// is a class in style.css.
pub type Shape = full | strip | box

// The first shape that hides no city or name while the chart is unmoved. The news of several cuts
// is always in full, since it tells who took a shared strand.
pub fn shape_of(report: Report, cut_count: Int, lens: Lens) -> Shape {
  if cut_count > 1 { return :full }
  letters = ([report.outcome] + abridged(report.losses)).join(" ").char_count()
  Shape.all.first_where(shape => has_room(lens.unmoved(), shape, letters)) else :strip
}

// `letters` is how many the full news has below its headline.
fn has_room(lens: Lens, shape: Shape, letters: Int) -> Bool {
  size = match shape {
    :full => full_size(lens, letters)
    :strip => strip_size
    :box => box_size
  }

  patch = Patch { middle: top_left(lens, shape) + size / 2, size }
  patches.is_free(lens, patch, patches.of_cities(lens, patches.whole_lamp))
}

// ## What style.css makes of it
// These are in the page's pixels, and each names the rule in that file's section on the news that
// it has to match. No rule sets a height, so those allow for a broad font.

// `.news` has these as its top, left and width.
const wide_inset: F32 = 12
const beside_panel: F32 = 342
const most_width: F32 = 290

// In a narrow window, `.news` is at least this far from the top and from both sides.
const narrow_inset: F32 = 8

// `.news.strip` and `.news.box` have this top, which in a narrow window is also their left, and
// these widths.
const brief_inset: F32 = 4
const strip_size = vec2(344, 40)
const box_size = vec2(184, 74)

// In the compact layout, `.news` is no wider than 47.6vw - 206px, which keeps it west of Qaqortoq.
const share_of_window: F32 = 0.476
const less_pixels: F32 = 206

// There `.news section` has this line height, this much padding and border at its two sides, and a
// font of 12px, whose letters average no more than this.
const line_height: F32 = 15
const side_padding: F32 = 22
const letter_width: F32 = 6.5

// These allow for the rest of that section's height: its padding, and its "headline button" row. In
// a narrow section, the headline wraps beside the button.
const head_height: F32 = 56
const wrapped_head_height: F32 = 84
const headline_wraps_below: F32 = 240

fn top_left(lens: Lens, shape: Shape) -> Vec2 {
  full_inset = if lens.is_narrow() { narrow_inset } else { wide_inset }
  inset = if shape == :full { full_inset } else { brief_inset }
  vec2(if lens.is_narrow() { inset } else { beside_panel }, inset)
}

// This goes by the compact layout even in a window that's too large to have it.
fn full_size(lens: Lens, letters: Int) -> Vec2 {
  room = if lens.is_narrow() {
    lens.size.x - narrow_inset * 2
  } else {
    lens.size.x * share_of_window - less_pixels
  }

  width = min(most_width, room)
  lines = (F32(letters) * letter_width / (width - side_padding)).ceil()
  head = if width < headline_wraps_below { wrapped_head_height } else { head_height }
  vec2(width, lines * line_height + head)
}

test "the news has room in a window of 667 by 342 or more, or one as upright as 375 by 553" {
  for width in 360..2000 by 3 {
    least = if width >= 667 { 342 } else { (width * 553).ceil_div(375) }
    for height in least..1300 by 7 {
      lens = Lens(F64(width), F64(height))
      expect has_room(lens, :strip, 0) or has_room(lens, :box, 0)
    }
  }
}
