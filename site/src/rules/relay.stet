// How routes follow a cable to another course, and the proof that this keeps the rules.
import ./laws
import ./routes { Cable, Connection, Leg, runs_over, share_a_strand, share_a_trench }

// The same routes on the same strands, though they may no longer be safe.
pub fn following(connection: Connection, moved: Cable) -> Connection {
  claim turns(connection, result, moved)

  Connection {
    ..connection,
    working: connection.working.map(leg => leg_following(leg, moved)),
    backup: connection.backup.map(leg => leg_following(leg, moved)),
  }
}

fn leg_following(leg: Leg, moved: Cable) -> Leg {
  if leg.cable.id == moved.id { Leg { ..leg, cable: moved } } else { leg }
}

// If one cut would now call on two backups that share a strand, just one of the two works on the
// moved cable. That one gives way, unless the other has to give up its backup anyway.
pub fn gives_up_backup(all: Map<Int, Connection>, id: Int, cable_id: Int) -> Bool {
  claim result == must_give_up(all, id, cable_id)

  ours = all[id]
  if share_a_trench(ours.working, ours.backup) { return true }
  runs_over(ours.working, cable_id)
    and all.any(
      (other_id, theirs) => other_id != id
        and share_a_strand(ours.backup, theirs.backup)
        and share_a_trench(ours.working, theirs.working)
        and not share_a_trench(theirs.working, theirs.backup)
    )
}

// ## The proof

pub spec fn must_give_up(all: Map<Int, Connection>, id: Int, cable_id: Int) -> Bool {
  all.get(id) is some(ours)
    and (laws.one_cut_breaks_both(ours.working, ours.backup)
      or (laws.runs_over(ours.working, cable_id) and any other_id, theirs in all {
        other_id != id
          and laws.share_a_strand(ours.backup, theirs.backup)
          and laws.one_cut_breaks_both(ours.working, theirs.working)
          and not laws.one_cut_breaks_both(theirs.working, theirs.backup)
      }))
}

spec fn follows(was: [Leg], now: [Leg], moved: Cable) -> Bool {
  now.size == was.size and every k in 0..was.size { now[k] == leg_following(was[k], moved) }
}

pub spec fn turns(was: Connection, now: Connection, moved: Cable) -> Bool {
  (now.from, now.to) == (was.from, was.to)
    and follows(was.working, now.working, moved)
    and follows(was.backup, now.backup, moved)
}

spec fn keeps_its_cities(was: [Leg], now: [Leg]) -> Bool {
  now.size == was.size
    and every k in 0..was.size { (now[k].from(), now[k].to()) == (was[k].from(), was[k].to()) }
}

pub spec fn is_kept(was: [Leg], now: [Leg], cable_id: Int, cables: Map<Int, Cable>) -> Bool {
  laws.is_laid(now, cables)
    and laws.hold_the_same_strands(now, was)
    and keeps_its_cities(was, now)
    and laws.runs_over(now, cable_id) == laws.runs_over(was, cable_id)
    and (laws.runs_over(was, cable_id) or now == was)
}

pub proof fn keeps_a_route(
  was: [Leg],
  now: [Leg],
  moved: Cable,
  cables: Map<Int, Cable>,
  after: Map<Int, Cable>,
) {
  require follows(was, now, moved) and laws.is_laid(was, cables)
  require cables.get(moved.id) is some(before)
    and moved == Cable { ..before, trenches: moved.trenches }
  require every id: Int {
    after.get(id) == (if id == moved.id { some(moved) } else { cables.get(id) })
  }

  claim is_kept(was, now, moved.id, after)
}

proof fn keeps_clashes(a: [Leg], new_a: [Leg], b: [Leg], new_b: [Leg], moved: Cable) {
  require follows(a, new_a, moved) and follows(b, new_b, moved)

  claim laws.share_a_strand(new_a, new_b) == laws.share_a_strand(a, b)
  claim laws.one_cut_breaks_both(new_a, new_b) == laws.would_meet(a, b, moved)
}

pub spec fn is_sound_unless_it_meets(was: Connection, now: Connection, moved: Cable) -> Bool {
  laws.one_cut_breaks_both(now.working, now.backup)
      == laws.would_meet(was.working, was.backup, moved)
    and laws.is_sound(Connection { ..now, backup: [] })
    and (laws.is_sound(now) or laws.one_cut_breaks_both(now.working, now.backup))
}

pub proof fn keeps_a_connection(was: Connection, now: Connection, moved: Cable) {
  require turns(was, now, moved) and laws.is_sound(was)
  require keeps_its_cities(was.working, now.working) and keeps_its_cities(was.backup, now.backup)

  claim is_sound_unless_it_meets(was, now, moved)

  keeps_clashes(was.working, now.working, was.backup, now.backup, moved)
}

pub spec fn are_as_before(
  a: Connection,
  new_a: Connection,
  b: Connection,
  new_b: Connection,
  moved: Cable,
) -> Bool {
  not laws.share_a_strand(new_a.working, new_b.working)
    and not laws.share_a_strand(new_a.working, new_b.backup)
    and not laws.share_a_strand(new_a.backup, new_b.working)
    and laws.share_a_strand(new_a.backup, new_b.backup) == laws.share_a_strand(a.backup, b.backup)
    and laws.one_cut_breaks_both(new_a.working, new_b.working)
      == laws.would_meet(a.working, b.working, moved)
}

pub proof fn keeps_a_pair(
  a: Connection,
  new_a: Connection,
  b: Connection,
  new_b: Connection,
  moved: Cable,
) {
  require turns(a, new_a, moved) and turns(b, new_b, moved)

  claim if laws.can_coexist(a, b) { are_as_before(a, new_a, b, new_b, moved) }
}
