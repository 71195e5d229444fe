// Where the words go that lie over the chart. Sizes are in the page's pixels, and style.css agrees
// with them.
import shading { Vec2, direction, vec2 }
import ../rules/atlas { Place, Trench }
import ../sea/chart
import ../sea/lens { Lens }

pub type Side = north | east | south | west

// Each city's name is on the side that has no cables.
pub table side_of(city: Place) -> Side {
  :new_york or :miami or :st_johns or :cayenne or :fortaleza => :west
  :san_juan or :las_palmas or :azores or :bermuda => :south
  :qaqortoq => :north
  else      => :east
}

data Patch { middle: Vec2, size: Vec2 }

fn Patch.meets(self, other: Patch) -> Bool {
  gap = (@middle - other.middle).abs() - (@size + other.size) / 2
  gap.x < 0 and gap.y < 0
}

// A line runs from `middle` to `tether`, which is on the trench's ring.
pub data Placard { key trench: Trench, middle: Vec2, tether: Vec2 }

// Each goes beside its trench's ring, where it hides no name, ring or other placard. One that has
// no room is left out until the chart is zoomed. `ringed` may have trenches that get no placard.
pub fn arrange(lens: Lens, trenches: [Trench], ringed: [Trench]) -> List<Placard> {
  rings = ringed.map(trench => ring_of(lens, trench))
  lamps = atlas.cities.map(city => around(lens, chart.position(city), 12))
  var taken = rings + lamps + atlas.cities.map(city => name_of(lens, city))
  var placed = List<Placard>()
  size = if lens.is_narrow() { vec2(128, 42) } else { vec2(156, 50) }
  for trench in trenches {
    ring = ring_of(lens, trench)
    if not lens.is_clear(ring.middle) { continue }
    patch = beside(ring, size).first_where(it => is_free(lens, it, taken)) else continue
    taken.push(patch)
    outward = (patch.middle - ring.middle).normalize_or_zero()
    tether = ring.middle + outward * (ring.size.x * 0.4)
    placed.push(Placard { trench, middle: patch.middle, tether })
  }

  placed
}

fn is_free(lens: Lens, patch: Patch, taken: [Patch]) -> Bool {
  lens.is_clear(patch.middle - patch.size / 2)
    and lens.is_clear(patch.middle + patch.size / 2)
    and not taken.any(other => patch.meets(other))
}

// Circuits of the ring, each further out than the last.
fn beside(ring: Patch, size: Vec2) -> List<Patch> {
  [F32(6), 18, 32, 48, 66, 90, 120, 160].flat_map(gap => List.filled_by(24, turn => {
    way = direction(F32(turn) / 24 * 6.28318)
    reach = ((ring.size + size) / 2 + gap) / max(way.x.abs(), way.y.abs())
    Patch { middle: ring.middle + way * reach, size }
  }))
}

fn ring_of(lens: Lens, trench: Trench) -> Patch {
  around(lens, chart.bed(trench).middle(), 4 / lens.pixel())
}

fn around(lens: Lens, point: Vec2, width: F32) -> Patch {
  (x, y) = lens.on_page(point)
  Patch { middle: vec2(F32(x), F32(y)), size: vec2(width, width) }
}

// The width allows for a broad font.
fn name_of(lens: Lens, city: Place) -> Patch {
  letters = F32(city.title.char_count() + 1)
  size = if lens.is_narrow() { vec2(letters * 6.5, 16) } else { vec2(letters * 8.5, 20) }
  name_of_size(lens, city, size)
}

// The top left and bottom right corners of a city's lamp and name together.
pub fn corners_of(lens: Lens, city: Place, name_size: Vec2) -> (Vec2, Vec2) {
  (lamp, name) = (around(lens, chart.position(city), 16), name_of_size(lens, city, name_size))
  (
    (lamp.middle - lamp.size / 2).min(name.middle - name.size / 2),
    (lamp.middle + lamp.size / 2).max(name.middle + name.size / 2),
  )
}

fn name_of_size(lens: Lens, city: Place, size: Vec2) -> Patch {
  offset = match (side_of(city), lens.is_narrow()) {
    (:north, _) => vec2(0, -10 - size.y / 2)
    (:east, false) => vec2(14 + size.x / 2, 0)
    (:west, false) => vec2(-14 - size.x / 2, 0)
    (:south, false) => vec2(0, 10 + size.y / 2)
    (:east, true) => vec2(size.x * 0.08, 4 + size.y / 2)
    (:west, true) => vec2(size.x * -0.2, 4 + size.y / 2)
    (:south, true) => vec2(0, 4 + size.y / 2)
  }

  Patch { middle: around(lens, chart.position(city), 0).middle + offset, size }
}

// The news is given in full, or else briefly, in a strip along the top or a box in the corner.
pub type NewsShape = full | strip | box

// The first shape that hides no city or name while the chart is unmoved. `letters` is how many the
// full news has below its headline.
pub fn news_shape(lens: Lens, letters: Int) -> NewsShape {
  NewsShape.all.first_where(shape => has_room(lens.unmoved(), shape, letters)) else :strip
}

fn has_room(lens: Lens, shape: NewsShape, letters: Int) -> Bool {
  inset: F32 = if shape != :full { 4 } else if lens.is_narrow() { 8 } else { 12 }
  top_left = vec2(if lens.is_narrow() { inset } else { 342 }, inset)
  size = match shape {
    :full => size_of_full_news(lens, letters)
    :strip => vec2(344, 40)
    :box => vec2(184, 74)
  }

  lamps = atlas.cities.map(city => around(lens, chart.position(city), 16))
  names = atlas.cities.map(city => name_of(lens, city))
  is_free(lens, Patch { middle: top_left + size / 2, size }, lamps + names)
}

// The height allows for a broad font, and for a headline that wraps beside its button.
fn size_of_full_news(lens: Lens, letters: Int) -> Vec2 {
  width = min(290, if lens.is_narrow() { lens.size.x - 16 } else { lens.size.x * 0.476 - 206 })
  lines = (F32(letters) * 6.5 / (width - 22)).ceil()
  vec2(width, lines * 15 + (if width < 240 { 84 } else { 56 }))
}

test "a lone weak trench always has room for its placard" {
  (width, height) = each((1440.0, 900.0), (960.0, 600.0), (800.0, 1100.0), (390.0, 800.0))
  expect Trench.all.filter(trench => arrange(Lens(width, height), [trench], [trench]).is_empty())
    == []
}

test "the news has room in a window of 667 by 342 or more, or one as upright as 375 by 553" {
  for width in 360..2000 by 3 {
    least = if width >= 667 { 342 } else { (width * 553).ceil_div(375) }
    for height in least..1300 by 7 {
      lens = Lens(F64(width), F64(height))
      expect has_room(lens, :strip, 0) or has_room(lens, :box, 0)
    }
  }
}
