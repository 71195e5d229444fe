// When the ocean has been left alone for a while, a trawler drags its anchor across one trench.
import shading { Vec2, smoothstep }
import ../rules/atlas { Trench }
import ../rules/routes
import ../rules/service { Service }
import ./chart
import ./coast
import ./layout
import ./line { Line }

pub const calm_seconds: F32 = 10
const speed: F32 = 1.7
const run_length: F32 = 15

// How far astern the anchor trails, and how near to the trench it's on the bottom.
const chain_length: F32 = 2.6
const dragging_length: F32 = 2.4

pub data Trawler { trench: Trench, run: Line, sailed: F32 = 0 }

fn run_across(trench: Trench) -> Line {
  bed = chart.bed(trench)
  across = bed.heading(bed.length() / 2).perpendicular() * (run_length / 2)
  Line([bed.middle() - across, bed.middle() + across])
}

const fishing_grounds: List<Trench> = Trench.all.filter(
  trench => run_across(trench).spaced(6).all(point => coast.offshore(point, coast.shores) > 1)
    and is_clear_of_others(trench)
)

// Whether the anchor would miss the cables in every other trench, however crowded those were.
fn is_clear_of_others(trench: Trench) -> Bool {
  run = run_across(trench)
  ends = [-dragging_length, dragging_length].map(it => run.at(run_length / 2 + it))
  Trench.all.all(
    other => other == trench
      or ends.all(point => chart.bed(other).approach(point).gap > layout.trench_width / 2 + 0.7)
  )
}

// Heads for a trench that has traffic in it. `luck` runs from 0 to 1, and picks which.
pub fn Trawler.set_out(service: Service, luck: F32) -> Trawler? {
  busy = fishing_grounds.filter(
    trench => service.network.connections.any((_, it) => routes.lies_in(it.working, trench))
  )
  trench = try busy.get((luck * F32(busy.size)).to_int_clamped())
  Trawler { trench, run: run_across(trench) }
}

// It hauls its anchor in while it's held off, and while another trench is cut, so that it never
// makes one break into two.
pub fn Trawler.has_anchor_out(self, cuts: [Trench], is_held_off: Bool) -> Bool {
  not is_held_off and cuts.all(cut => cut == @trench)
}

// Returns the stretch of the sea floor that the anchor scraped, if it's down.
pub fn Trawler.step(edit self, seconds: F32) -> (Vec2, Vec2)? {
  before = @anchor()
  @sailed += speed * seconds
  if (@anchor() - @run.middle()).length() < dragging_length { (before, @anchor()) } else { none }
}

pub fn Trawler.anchor(self) -> Vec2 { @run.at(@sailed - chain_length) }

pub fn Trawler.has_gone(self) -> Bool { @sailed >= run_length }

// It comes out of the dark, and goes back into it.
pub fn Trawler.opacity(self) -> F32 { smoothstep(0, 2, min(@sailed, run_length - @sailed)) }
