// What the rules mean. Nothing here runs: the claims in the other files are written in these terms,
// and the code that does run is proved to agree with them.
import ./atlas { Place, Trench }
import ./routes { Cable, Connection, Leg }

pub spec fn lies_in(route: [Leg], trench: Trench) -> Bool {
  any leg in route { leg.cable.trenches.has(trench) }
}

pub spec fn runs_over(route: [Leg], cable_id: Int) -> Bool {
  any leg in route { leg.cable.id == cable_id }
}

pub spec fn holds(route: [Leg], cable_id: Int, strand: Int) -> Bool {
  any leg in route { leg.cable.id == cable_id and leg.strand == strand }
}

pub spec fn one_cut_breaks_both(a: [Leg], b: [Leg]) -> Bool {
  any trench: Trench { lies_in(a, trench) and lies_in(b, trench) }
}

pub spec fn share_a_strand(a: [Leg], b: [Leg]) -> Bool {
  any ours in a {
    any theirs in b {
      ours.cable.id == theirs.cable.id and ours.strand == theirs.strand
    }
  }
}

// The route goes from one city to the other, with no gap.
pub spec fn leads(route: [Leg], from: Place, to: Place) -> Bool {
  route.size > 0
    and route[0].from() == from
    and route[route.size - 1].to() == to
    and every k in 1..route.size { route[k - 1].to() == route[k].from() }
}

// The route uses only cables that have been laid, and only strands that they have.
pub spec fn is_laid(route: [Leg], cables: Map<Int, Cable>) -> Bool {
  every leg in route {
    cables.get(leg.cable.id) == leg.cable and 0 <= leg.strand < leg.cable.strands
  }
}

// Each route that the connection has joins its cities, and no one cut breaks both.
pub spec fn is_sound(connection: Connection) -> Bool {
  Connection { from, to, working, backup } = connection
  (working.is_empty() or leads(working, from, to))
    and (backup.is_empty() or (leads(backup, from, to) and not working.is_empty()))
    and not one_cut_breaks_both(working, backup)
    and not share_a_strand(working, backup)
}

// A working strand belongs to one connection alone. Two backups may share a strand only if no
// single cut would call on both.
pub spec fn can_coexist(a: Connection, b: Connection) -> Bool {
  not share_a_strand(a.working, b.working)
    and not share_a_strand(a.working, b.backup)
    and not share_a_strand(a.backup, b.working)
    and if share_a_strand(a.backup, b.backup) { not one_cut_breaks_both(a.working, b.working) }
}

pub spec fn is_broken(route: [Leg], cuts: [Trench]) -> Bool {
  any trench in cuts { lies_in(route, trench) }
}

// The connection's working route is cut, and it has a backup that isn't.
pub spec fn calls_on_backup(connection: Connection, cuts: [Trench]) -> Bool {
  is_broken(connection.working, cuts)
    and not connection.backup.is_empty()
    and not is_broken(connection.backup, cuts)
}

// How many of the connections work on a strand.
pub spec fn workers_on(all: [Connection], cable_id: Int, strand: Int) -> Int {
  all.count(connection => holds(connection.working, cable_id, strand))
}

// How many of the connections keep a strand in reserve.
pub spec fn backups_on(all: [Connection], cable_id: Int, strand: Int) -> Int {
  all.count(connection => holds(connection.backup, cable_id, strand))
}

// The routes follow the same cables in the same order, though maybe on other strands.
pub spec fn go_the_same_way(a: [Leg], b: [Leg]) -> Bool {
  a.size == b.size and every k in 0..a.size {
    a[k].is_forward == b[k].is_forward
      and a[k].cable == Cable { ..b[k].cable, strands: a[k].cable.strands }
  }
}

// The routes are on the same strands of the same cables, wherever those lie.
pub spec fn hold_the_same_strands(a: [Leg], b: [Leg]) -> Bool {
  a.size == b.size and every k in 0..a.size {
    (a[k].cable.id, a[k].strand, a[k].is_forward) == (b[k].cable.id, b[k].strand, b[k].is_forward)
  }
}

// One cut would break both routes, if this cable lay along its new course.
pub spec fn would_meet(a: [Leg], b: [Leg], moved: Cable) -> Bool {
  any trench: Trench {
    would_lie_in(a, trench, moved) and would_lie_in(b, trench, moved)
  }
}

pub spec fn would_lie_in(route: [Leg], trench: Trench, moved: Cable) -> Bool {
  any leg in route {
    if leg.cable.id == moved.id {
      moved.trenches.has(trench)
    } else {
      leg.cable.trenches.has(trench)
    }
  }
}
