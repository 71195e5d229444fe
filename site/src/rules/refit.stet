// How routes move when a cable gets a new count of strands, and the proof that this keeps the
// rules.
import ./atlas { Trench }
import ./laws
import ./routes { Cable, Connection, Leg, StrandCount }

// The cable that was `before` is to have `strands`, which have room for those `in_use`.
pub type Refit { before: Cable, strands: StrandCount, in_use: List<Int> }
  claim @in_use.size <= @strands and are_in_order(@in_use)

pub spec fn are_in_order(strands: [Int]) -> Bool {
  every later, strand in strands {
    strand >= 0 and every earlier in 0..later { strands[earlier] < strand }
  }
}

// Returns none if the strands in use wouldn't fit.
pub fn Refit.of(before: Cable, strands: StrandCount, in_use: [Int]) -> Refit? {
  proved require are_in_order(in_use)

  if in_use.size > strands { none } else { Refit { before, strands, in_use } }
}

// A strand moves down only as far as it must, to leave room for those above it.
fn Refit.place_of(self, strand: Int) -> Int {
  rank = @in_use.find(strand) else panic("a route's strands are in use")
  min(strand, @strands - @in_use.size + rank)
}

fn Refit.moved_leg(self, leg: Leg) -> Leg {
  if leg.cable.id != @before.id { return leg }
  Leg { ..leg, cable: Cable { ..@before, strands: @strands }, strand: @place_of(leg.strand) }
}

pub fn Refit.moved(self, connection: Connection) -> Connection {
  claim @turns(connection, result)

  Connection {
    ..connection,
    working: connection.working.map(leg => @moved_leg(leg)),
    backup: connection.backup.map(leg => @moved_leg(leg)),
  }
}

// ## The proof

// Wherever the route is on this cable, it's on one of the strands in use.
pub spec fn Refit.covers(self, route: [Leg]) -> Bool {
  every leg in route {
    leg.cable.id != @before.id or (leg.cable == @before and @in_use.has(leg.strand))
  }
}

spec fn Refit.moves(self, was: [Leg], now: [Leg]) -> Bool {
  now.size == was.size and every k in 0..was.size { now[k] == @moved_leg(was[k]) }
}

pub spec fn Refit.turns(self, was: Connection, now: Connection) -> Bool {
  (now.from, now.to) == (was.from, was.to)
    and @moves(was.working, now.working)
    and @moves(was.backup, now.backup)
}

pub proof fn same_way_same_trenches(a: [Leg], b: [Leg]) {
  require laws.go_the_same_way(a, b)

  claim every trench: Trench { laws.lies_in(a, trench) == laws.lies_in(b, trench) }
}

// This holds because `place_of` keeps the strands in use in their order, and so keeps them apart.
proof fn Refit.keeps_clashes(self, a: [Leg], new_a: [Leg], b: [Leg], new_b: [Leg]) {
  require @covers(a) and @covers(b) and @moves(a, new_a) and @moves(b, new_b)

  claim laws.share_a_strand(new_a, new_b) == laws.share_a_strand(a, b)
  claim laws.one_cut_breaks_both(new_a, new_b) == laws.one_cut_breaks_both(a, b)
}

pub proof fn Refit.keeps_it_laid(
  self,
  was: [Leg],
  now: [Leg],
  cables: Map<Int, Cable>,
  after: Map<Int, Cable>,
) {
  require @covers(was) and @moves(was, now) and laws.is_laid(was, cables)
  require after.get(@before.id) == Cable { ..@before, strands: @strands }
  require every id: Int { id == @before.id or after.get(id) == cables.get(id) }

  claim laws.is_laid(now, after) and laws.go_the_same_way(now, was)
}

pub proof fn Refit.keeps_it_sound(self, was: Connection, now: Connection) {
  require @covers(was.working) and @covers(was.backup) and @turns(was, now) and laws.is_sound(was)

  claim laws.is_sound(now)
}

pub proof fn Refit.keeps_their_sharing(
  self,
  a: Connection,
  new_a: Connection,
  b: Connection,
  new_b: Connection,
) {
  require @covers(a.working) and @covers(a.backup) and @turns(a, new_a)
  require @covers(b.working) and @covers(b.backup) and @turns(b, new_b)

  claim laws.can_coexist(new_a, new_b) == laws.can_coexist(a, b)
  claim laws.share_a_strand(new_a.backup, new_b.backup) == laws.share_a_strand(a.backup, b.backup)

  @keeps_clashes(a.working, new_a.working, b.working, new_b.working)
  @keeps_clashes(a.working, new_a.working, b.backup, new_b.backup)

  // The prover can do without this pair, but the rule is about all four.
  @keeps_clashes(a.backup, new_a.backup, b.working, new_b.working)
  @keeps_clashes(a.backup, new_a.backup, b.backup, new_b.backup)
}
