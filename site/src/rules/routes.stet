// Cables, and the routes that connections take over their strands.
import ./atlas { Place, Trench }
import ./laws

pub const most_strands = 6
pub type StrandCount = Int where 1 <= it <= most_strands

// The trenches that a cable lies in, in order. A cable that lay in none could never be cut, and
// would pass as its own backup.
pub type Course = List<Trench> where it.size > 0

// Whether the trenches lead from one place to the other, with no gap.
pub fn joins(course: [Trench], from: Place, to: Place) -> Bool {
  var here = from
  for trench in course {
    if trench.from != here and trench.to != here { return false }
    here = trench.across_from(here)
  }

  here == to
}

pub data Cable { id: Int, from: Place, to: Place, trenches: Course, strands: StrandCount }

pub fn Cable.kilometers(self) -> Int { @trenches.sum(trench => trench.kilometers()) }

// A remedy gives a cable this many more strands.
pub const added_strands = 2

// A cable that has no room for them gets a twin, which is a new cable along the same course.
pub fn Cable.needs_twin(self) -> Bool { @strands + added_strands > most_strands }

// One strand of one cable, which a route follows in one direction.
pub data Leg { cable: Cable, strand: Int, is_forward: Bool }

pub fn Leg.from(self) -> Place {
  if @is_forward { @cable.from } else { @cable.to }
}

pub fn Leg.to(self) -> Place {
  if @is_forward { @cable.to } else { @cable.from }
}

// A route is empty until the planner has found one.
pub data Connection { from: Place, to: Place, working: List<Leg> = [], backup: List<Leg> = [] }

pub type Standing = protected | exposed | unrouted

pub fn Connection.standing(self) -> Standing {
  if @working.is_empty() { :unrouted } else if @backup.is_empty() { :exposed } else { :protected }
}

pub fn kilometers(route: [Leg]) -> Int { route.sum(leg => leg.cable.kilometers()) }

pub fn trenches_of(route: [Leg]) -> List<Trench> {
  claim every trench: Trench { result.has(trench) == laws.lies_in(route, trench) }

  route.flat_map(leg => if leg.is_forward {
    leg.cable.trenches
  } else {
    leg.cable.trenches.reversed()
  })
}

pub fn lies_in(route: [Leg], trench: Trench) -> Bool {
  claim result == laws.lies_in(route, trench)

  route.any(leg => leg.cable.trenches.has(trench))
}

pub fn is_broken(route: [Leg], cuts: [Trench]) -> Bool {
  claim result == laws.is_broken(route, cuts)

  cuts.any(trench => lies_in(route, trench))
}

pub fn runs_over(route: [Leg], cable_id: Int) -> Bool {
  claim result == laws.runs_over(route, cable_id)

  route.any(leg => leg.cable.id == cable_id)
}

pub fn holds(route: [Leg], cable_id: Int, strand: Int) -> Bool {
  claim result == laws.holds(route, cable_id, strand)

  route.any(leg => leg.cable.id == cable_id and leg.strand == strand)
}

pub fn share_a_trench(a: [Leg], b: [Leg]) -> Bool {
  claim result == laws.one_cut_breaks_both(a, b)

  a.any(leg => leg.cable.trenches.any(trench => lies_in(b, trench)))
}

pub fn share_a_strand(a: [Leg], b: [Leg]) -> Bool {
  claim result == laws.share_a_strand(a, b)

  a.any(leg => holds(b, leg.cable.id, leg.strand))
}

fn leads(route: [Leg], from: Place, to: Place) -> Bool {
  claim result == laws.leads(route, from, to)

  var reached = from
  for k, leg in route {
    invariant reached == (if k == 0 { from } else { route[k - 1].to() })
    invariant k == 0 or laws.leads(route[..k], from, reached)

    if leg.from() != reached { return false }
    reached = leg.to()
  }

  not route.is_empty() and reached == to
}

pub fn Connection.is_sound(self) -> Bool {
  claim result == laws.is_sound(self)

  match @standing() {
    :unrouted => @backup.is_empty()
    :exposed => leads(@working, @from, @to)
    :protected => leads(@working, @from, @to)
      and leads(@backup, @from, @to)
      and not share_a_trench(@working, @backup)
      and not share_a_strand(@working, @backup)
  }
}

pub fn Connection.clashes_with(self, other: Connection) -> Bool {
  claim result == not laws.can_coexist(self, other)

  share_a_strand(@working, other.working)
    or share_a_strand(@working, other.backup)
    or share_a_strand(@backup, other.working)
    or (share_a_strand(@backup, other.backup) and share_a_trench(@working, other.working))
}

pub fn Connection.calls_on_backup(self, cuts: [Trench]) -> Bool {
  claim result == laws.calls_on_backup(self, cuts)

  is_broken(@working, cuts) and not @backup.is_empty() and not is_broken(@backup, cuts)
}
