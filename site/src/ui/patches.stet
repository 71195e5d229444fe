// The room that things take up on the page, in its pixels. The sizes and offsets of the cities'
// names are those of `.city` in style.css.
import shading { Vec2, vec2 }
import ../rules/atlas { Place }
import ../sea/chart
import ../sea/lens { Lens }

pub data Patch { middle: Vec2, size: Vec2 }

fn Patch.meets(self, other: Patch) -> Bool {
  gap = (@middle - other.middle).abs() - (@size + other.size) / 2
  gap.x < 0 and gap.y < 0
}

// Whether the patch is all in sight, and meets none of those that are taken.
pub fn is_free(lens: Lens, patch: Patch, taken: [Patch]) -> Bool {
  lens.is_clear(patch.middle - patch.size / 2)
    and lens.is_clear(patch.middle + patch.size / 2)
    and not taken.any(other => patch.meets(other))
}

pub fn around(lens: Lens, point: Vec2, width: F32) -> Patch {
  (x, y) = lens.on_page(point)
  Patch { middle: vec2(F32(x), F32(y)), size: vec2(width, width) }
}

// ## The cities

// A lamp is drawn about this wide in a large window. The news and panning allow for all of it.
pub const whole_lamp: F32 = 16

// A warning only keeps off this much, since it has to find room near its ring, among the cities.
pub const lamp_middle: F32 = 12

// Every city's lamp and name.
pub fn of_cities(lens: Lens, lamp_width: F32) -> List<Patch> {
  lamps = atlas.cities.map(city => around(lens, chart.position(city), lamp_width))
  lamps + atlas.cities.map(city => name_of(lens, city))
}

pub type Side = north | east | south | west

// Each city's name is on the side that has no cables.
pub table side_of(city: Place) -> Side {
  :new_york or :miami or :st_johns or :cayenne or :fortaleza => :west
  :san_juan or :las_palmas or :azores or :bermuda => :south
  :qaqortoq => :north
  else      => :east
}

// The width allows for a broad font.
fn name_of(lens: Lens, city: Place) -> Patch {
  letters = F32(city.title.char_count() + 1)
  size = if lens.is_narrow() { vec2(letters * 6.5, 16) } else { vec2(letters * 8.5, 20) }
  name_of_size(lens, city, size)
}

// The top left and bottom right corners of a city's lamp and name together.
pub fn corners_of(lens: Lens, city: Place, name_size: Vec2) -> (Vec2, Vec2) {
  lamp = around(lens, chart.position(city), whole_lamp)
  name = name_of_size(lens, city, name_size)
  (
    (lamp.middle - lamp.size / 2).min(name.middle - name.size / 2),
    (lamp.middle + lamp.size / 2).max(name.middle + name.size / 2),
  )
}

fn name_of_size(lens: Lens, city: Place, size: Vec2) -> Patch {
  offset = match (side_of(city), lens.is_narrow()) {
    (:north, _) => vec2(0, -10 - size.y / 2)
    (:east, false) => vec2(14 + size.x / 2, 0)
    (:west, false) => vec2(-14 - size.x / 2, 0)
    (:south, false) => vec2(0, 10 + size.y / 2)
    (:east, true) => vec2(size.x * 0.08, 4 + size.y / 2)
    (:west, true) => vec2(size.x * -0.2, 4 + size.y / 2)
    (:south, true) => vec2(0, 4 + size.y / 2)
  }

  Patch { middle: around(lens, chart.position(city), 0).middle + offset, size }
}
