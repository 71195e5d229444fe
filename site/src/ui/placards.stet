// Where the warnings go that lie over the chart. Sizes are in the page's pixels.
import shading { Vec2, direction, vec2 }
import ../rules/atlas { Trench }
import ../sea/chart
import ../sea/lens { Lens }
import ./patches { Patch, around, is_free }

// A line runs from `middle` to `tether`, which is on the trench's ring.
pub data Placard { key trench: Trench, middle: Vec2, tether: Vec2 }

// Each goes beside its trench's ring, where it hides no name, ring or other placard. One that has
// no room is left out until the chart is zoomed. `ringed` may have trenches that get no placard.
pub fn arrange(lens: Lens, trenches: [Trench], ringed: [Trench]) -> List<Placard> {
  rings = ringed.map(trench => ring_of(lens, trench))
  var taken = rings + patches.of_cities(lens, patches.lamp_middle)
  var placed = List<Placard>()
  size = if lens.is_narrow() { vec2(128, 42) } else { vec2(156, 50) }
  for trench in trenches {
    ring = ring_of(lens, trench)
    if not lens.is_clear(ring.middle) { continue }
    patch = beside(ring, size).first_where(it => is_free(lens, it, taken)) else continue
    taken.push(patch)
    outward = (patch.middle - ring.middle).normalize_or_zero()
    tether = ring.middle + outward * (ring.size.x * 0.4)
    placed.push(Placard { trench, middle: patch.middle, tether })
  }

  placed
}

// Circuits of the ring, each further out than the last.
fn beside(ring: Patch, size: Vec2) -> List<Patch> {
  [F32(6), 18, 32, 48, 66, 90, 120, 160].flat_map(gap => List.filled_by(24, turn => {
    way = direction(F32(turn) / 24 * 6.28318)
    reach = ((ring.size + size) / 2 + gap) / max(way.x.abs(), way.y.abs())
    Patch { middle: ring.middle + way * reach, size }
  }))
}

fn ring_of(lens: Lens, trench: Trench) -> Patch {
  around(lens, chart.bed(trench).middle(), 4 / lens.pixel())
}

test "a lone weak trench always has room for its placard" {
  (width, height) = each((1440.0, 900.0), (960.0, 600.0), (800.0, 1100.0), (390.0, 800.0))
  expect Trench.all.filter(trench => arrange(Lens(width, height), [trench], [trench]).is_empty())
    == []
}
