// When the ocean has been left alone for a while, a trawler drags its anchor across one trench.
import shading { Vec2, smoothstep }
import ../rules/atlas { Trench }
import ../rules/routes
import ../rules/service { Service }
import ./chart
import ./coast
import ./layout
import ./line { Line }

const calm_seconds: F32 = 10
const speed: F32 = 1.7
const run_length: F32 = 15

// How far astern the anchor trails, and how near to the trench it's on the bottom.
const chain_length: F32 = 2.6
const dragging_length: F32 = 2.4

// `calm` is how long it's been since anything happened.
pub type Fleet { pub readonly at_sea: Trawler? = none, calm: F32 = 0 }

pub fn Fleet.new() -> Fleet { Fleet {} }

// Keeps the trawlers away for a while, so that they don't spoil what a person is doing.
pub fn Fleet.disturb(edit self) { @calm = 0 }

pub fn Fleet.recall(edit self) { @at_sea = none }

// Returns the stretch of the sea floor that an anchor scraped, if one did. `seed` picks the trench
// for a trawler that sets out.
pub fn Fleet.step(
  edit self,
  seconds: F32,
  service: Service,
  holds_off_trawlers: Bool,
  seed: Int,
) -> (Vec2, Vec2)? {
  claim if holds_off_trawlers { result is none }

  if @at_sea?.has_gone() == true { @recall() }
  if edit @at_sea is some(boat) {
    // It cuts nothing while it's held off, and never makes one break into two.
    boat.has_anchor_out = not holds_off_trawlers and service.cuts.all(cut => cut == boat.trench)
    return boat.step(seconds)
  }

  // The next sets out after a calm. Time doesn't count while it's held off, or a trench is cut.
  if holds_off_trawlers or not service.cuts.is_empty() { return none }
  @calm += seconds
  if @calm >= calm_seconds {
    (@at_sea, @calm) = (Trawler.set_out(service, shading.random(seed)), 0)
  }

  none
}

pub data Trawler { trench: Trench, run: Line, sailed: F32 = 0, has_anchor_out: Bool = true }

fn run_across(trench: Trench) -> Line {
  bed = chart.bed(trench)
  across = bed.heading(bed.length() / 2).perpendicular() * (run_length / 2)
  Line([bed.middle() - across, bed.middle() + across])
}

const fishing_grounds: List<Trench> = Trench.all.filter(
  trench => run_across(trench).spaced(6).all(point => coast.offshore(point, coast.shores) > 1)
    and is_clear_of_others(trench)
)

// Whether the anchor would miss the cables in every other trench, however crowded those were.
fn is_clear_of_others(trench: Trench) -> Bool {
  run = run_across(trench)
  ends = [-dragging_length, dragging_length].map(it => run.at(run_length / 2 + it))
  Trench.all.all(
    other => other == trench
      or ends.all(point => chart.bed(other).approach(point).gap > layout.trench_width / 2 + 0.7)
  )
}

// Heads for a trench that has traffic in it. `luck` runs from 0 to 1, and picks which.
pub fn Trawler.set_out(service: Service, luck: F32) -> Trawler? {
  busy = fishing_grounds.filter(
    trench => service.network.connections.any((_, it) => routes.lies_in(it.working, trench))
  )
  trench = try busy.get((luck * F32(busy.size)).to_int_clamped())
  Trawler { trench, run: run_across(trench) }
}

// Returns the stretch of the sea floor that the anchor scraped, if it's down.
fn Trawler.step(edit self, seconds: F32) -> (Vec2, Vec2)? {
  before = @anchor()
  @sailed += speed * seconds
  is_down = @has_anchor_out and (@anchor() - @run.middle()).length() < dragging_length
  if is_down { (before, @anchor()) } else { none }
}

pub fn Trawler.anchor(self) -> Vec2 { @run.at(@sailed - chain_length) }

pub fn Trawler.has_gone(self) -> Bool { @sailed >= run_length }

// It comes out of the dark, and goes back into it.
pub fn Trawler.opacity(self) -> F32 { smoothstep(0, 2, min(@sailed, run_length - @sailed)) }
