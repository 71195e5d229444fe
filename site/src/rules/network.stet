// The cables and the connections. Other modules can only change a Network through these methods, so
// its rules hold whatever the planner proposes.
import ./atlas { Place, Trench }
import ./laws
import ./refit { Refit, are_in_order }
import ./relay
import ./routes { Cable, Connection, Course, Leg, StrandCount, holds, runs_over }

pub type Network {
  pub readonly cables: Map<Int, Cable> = Map(),
  pub readonly connections: Map<Int, Connection> = Map(),
  next_id: Int = 0,
}
  claim every id, cable in @cables { cable.id == id and id < @next_id }
  claim every id, _ in @connections { id < @next_id }
  claim every _, connection in @connections { is_routed_well(connection, @cables) }
  claim every i, a in @connections {
    every j, b in @connections { i == j or laws.can_coexist(a, b) }
  }

spec fn is_routed_well(connection: Connection, cables: Map<Int, Cable>) -> Bool {
  laws.is_sound(connection)
    and laws.is_laid(connection.working, cables)
    and laws.is_laid(connection.backup, cables)
}

pub fn Network.new() -> Network { Network {} }

pub fn Network.kilometers(self) -> Int { @cables.values().sum(cable => cable.kilometers()) }

pub fn Network.strand_kilometers(self) -> Int {
  @cables.values().sum(cable => cable.kilometers() * cable.strands)
}

// The numbers of a cable's strands that are working or reserved.
pub fn Network.strands_in_use(self, cable: Cable) -> List<Int> {
  claim every strand: Int {
    result.has(strand)
      == (0 <= strand < cable.strands and any _, connection in @connections {
        laws.holds(connection.working, cable.id, strand)
          or laws.holds(connection.backup, cable.id, strand)
      })
  }

  claim are_in_order(result)

  List
    .filled_by(cable.strands, strand => strand)
    .filter(
      strand => @connections.any(
        (_, it) => holds(it.working, cable.id, strand) or holds(it.backup, cable.id, strand)
      )
    )
}

pub fn Network.has_cable_in(self, trench: Trench) -> Bool {
  @cables.any((_, cable) => cable.trenches.has(trench))
}

// A cut makes no difference to any route if its trench has no cable.
pub proof fn Network.ignores_empty_trenches(self, fewer: [Trench], cuts: [Trench]) {
  require every trench: Trench {
    fewer.has(trench) == (cuts.has(trench) and @has_cable_in(trench))
  }

  claim every _, connection in @connections {
    laws.is_broken(connection.working, fewer) == laws.is_broken(connection.working, cuts)
      and laws.is_broken(connection.backup, fewer) == laws.is_broken(connection.backup, cuts)
  }

  prove every _, connection in @connections {
    (every trench in cuts {
      fewer.has(trench) or not laws.lies_in(connection.working, trench)
    })
      and every trench in cuts {
        fewer.has(trench) or not laws.lies_in(connection.backup, trench)
      }
  } by {
    @has_cables_under(connection.working)
    @has_cables_under(connection.backup)
  }
}

// Each trench that a route lies in has a cable.
pub proof fn Network.has_cables_under(self, route: [Leg]) {
  require laws.is_laid(route, @cables)

  claim every trench: Trench { @has_cable_in(trench) or not laws.lies_in(route, trench) }
}

pub fn Network.links(self, a: Place, b: Place) -> Bool {
  @connections.any((_, it) => (it.from, it.to) == (a, b) or (it.from, it.to) == (b, a))
}

// Returns the new cable's id.
pub fn Network.lay(
  edit self,
  from: Place,
  to: Place,
  take trenches: Course,
  strands: StrandCount,
) -> Int {
  claim @cables.get(result) == Cable { id: result, from, to, trenches, strands }
  claim not (old @cables).has(result)
  claim every other: Int {
    other == result or @cables.get(other) == (old @cables).get(other)
  }

  claim identical(@connections, old @connections)

  id = @next_id
  @cables[id] = Cable { id, from, to, trenches, strands }
  @next_id += 1
  id
}

// Adds a connection that has no routes yet, and returns its id.
pub fn Network.link(edit self, from: Place, to: Place) -> Int {
  claim @connections.get(result) == Connection { from, to }
  claim not (old @connections).has(result) and @changes_only(result, old self)

  id = @next_id
  @connections[id] = Connection { from, to }
  @next_id += 1
  id
}

pub fn Network.unlink(edit self, id: Int) {
  claim not @connections.has(id) and @changes_only(id, old self)

  @connections.retain((other_id, _) => other_id != id)
}

// Gives a connection new routes. Returns false, and changes nothing, if they would break a rule.
pub fn Network.assign(edit self, id: Int, take working: List<Leg>, take backup: List<Leg>) -> Bool {
  claim result
    == ((old @connections).get(id) is some(before)
      and (old self).is_allowed(id, Connection { ..before, working, backup }))
  claim if result {
    @connections[id] == Connection { ..(old @connections)[id], working, backup }
  } else {
    identical(self, old self)
  }

  claim @changes_only(id, old self)

  before = @connections.get(id) else return false
  proposal = Connection { ..before, working, backup }
  if not (proposal.is_sound() and @has_laid(working) and @has_laid(backup)) { return false }
  if @connections.any((other_id, other) => other_id != id and proposal.clashes_with(other)) {
    return false
  }

  @connections[id] = proposal
  true
}

// The cables are as they were, and no other connection has come, gone or changed.
pub spec fn Network.changes_only(self, id: Int, before: Network) -> Bool {
  identical(@cables, before.cables) and every other: Int {
    other == id or @connections.get(other) == before.connections.get(other)
  }
}

spec fn Network.is_allowed(self, id: Int, proposal: Connection) -> Bool {
  is_routed_well(proposal, @cables) and every other_id, other in @connections {
    other_id == id or laws.can_coexist(proposal, other)
  }
}

fn Network.has_laid(self, route: [Leg]) -> Bool {
  route.all(leg => @cables.get(leg.cable.id) == leg.cable and 0 <= leg.strand < leg.cable.strands)
}

// Gives a cable more strands, or fewer. Returns false, and changes nothing, if those in use
// wouldn't fit.
pub fn Network.resize(edit self, cable_id: Int, strands: StrandCount) -> Bool {
  claim result
    == ((old @cables).get(cable_id) is some(cable)
      and (old self).strands_in_use(cable).size <= strands)
  claim if result {
    @cables.get(cable_id) == Cable { ..(old @cables)[cable_id], strands }
  } else {
    identical(self, old self)
  }

  claim @cables.keys() == (old @cables).keys()
  claim every other: Int {
    other == cable_id or @cables.get(other) == (old @cables).get(other)
  }

  claim @only_renumbers(old self)

  before = copy (@cables.get(cable_id) else return false)
  refit = Refit.of(before, strands, @strands_in_use(before)) else return false
  spec was = @connections
  prove every _, connection in was {
    refit.covers(connection.working) and refit.covers(connection.backup)
  }

  for _, edit connection in @connections { connection = refit.moved(connection) }
  @cables[cable_id] = Cable { ..before, strands }

  prove every id, now in @connections { was.has(id) and refit.turns(was[id], now) }
  prove every id, now in @connections {
    is_routed_well(now, @cables)
      and laws.go_the_same_way(now.working, was[id].working)
      and laws.go_the_same_way(now.backup, was[id].backup)
  } by {
    refit.keeps_it_sound(was[id], now)
    refit.keeps_it_laid(was[id].working, now.working, old @cables, @cables)
    refit.keeps_it_laid(was[id].backup, now.backup, old @cables, @cables)
  }

  prove every i, a in @connections {
    every j, b in @connections {
      laws.can_coexist(a, b) == laws.can_coexist(was[i], was[j])
        and contend(self, i, j) == contend(old self, i, j)
    }
  } by {
    refit.keeps_their_sharing(was[i], a, was[j], b)
  }

  true
}

// Every connection goes the ways that it did, and just the same backups share a strand.
pub spec fn Network.only_renumbers(self, before: Network) -> Bool {
  (every id, _ in @connections { before.connections.has(id) })
    and (every id, was in before.connections {
      @connections.get(id) is some(now)
        and (now.from, now.to) == (was.from, was.to)
        and laws.go_the_same_way(now.working, was.working)
        and laws.go_the_same_way(now.backup, was.backup)
    })
    and every a: Int {
      every b: Int { contend(self, a, b) == contend(before, a, b) }
    }
}

// The two connections' backups share a strand.
pub spec fn contend(network: Network, a: Int, b: Int) -> Bool {
  network.connections.get(a) is some(first)
    and network.connections.get(b) is some(second)
    and laws.share_a_strand(first.backup, second.backup)
}

// Gives a cable another course. Every route stays on its strands, but a backup that's no longer
// safe is given up.
pub fn Network.move_cable(edit self, cable_id: Int, course: Course) {
  require @cables.has(cable_id)
  spec laid = Cable { ..(old @cables)[cable_id], trenches: course }
  claim @cables.keys() == (old @cables).keys()
  claim every id: Int {
    @cables.get(id) == (if id == cable_id { some(laid) } else { (old @cables).get(id) })
  }

  claim every id, _ in @connections { (old @connections).has(id) }
  claim every id, was in old @connections {
    @connections.get(id) is some(now)
      and (now.from, now.to) == (was.from, was.to)
      and laws.hold_the_same_strands(now.working, was.working)
      and if (old self).is_made_unsafe(id, laid) {
        now.backup.is_empty()
      } else {
        laws.hold_the_same_strands(now.backup, was.backup)
      }
  }

  // A connection that doesn't use the cable is just as it was.
  claim every id, was in old @connections {
    laws.runs_over(was.working, cable_id)
      or laws.runs_over(was.backup, cable_id)
      or @connections.get(id) == was
  }

  moved = Cable { ..@cables[cable_id], trenches: course }
  spec before = @connections
  for _, edit connection in @connections { connection = relay.following(connection, moved) }
  @cables[cable_id] = moved
  followed = copy @connections

  prove every id, now in followed { before.has(id) and relay.turns(before[id], now, laid) }
  prove every id, now in followed {
    relay.is_kept(before[id].working, now.working, cable_id, @cables)
      and relay.is_kept(before[id].backup, now.backup, cable_id, @cables)
  } by {
    relay.keeps_a_route(before[id].working, now.working, laid, old @cables, @cables)
    relay.keeps_a_route(before[id].backup, now.backup, laid, old @cables, @cables)
  }

  prove every id, now in followed { relay.is_sound_unless_it_meets(before[id], now, laid) } by {
    relay.keeps_a_connection(before[id], now, laid)
  }

  prove every i, a in followed {
    every j, b in followed {
      i == j or relay.are_as_before(before[i], a, before[j], b, laid)
    }
  } by {
    relay.keeps_a_pair(before[i], a, before[j], b, laid)
  }

  prove every id, _ in followed {
    relay.must_give_up(followed, id, cable_id) == (old self).is_made_unsafe(id, laid)
  }

  for id, edit connection in @connections {
    if relay.gives_up_backup(followed, id, cable_id) { connection.backup = [] }
  }

  prove every id, now in @connections {
    followed.has(id)
      and now
        == (if relay.must_give_up(followed, id, cable_id) {
          Connection { ..followed[id], backup: [] }
        } else {
          followed[id]
        })
  }

  prove every _, now in @connections { is_routed_well(now, @cables) }
  prove every i, a in @connections {
    every j, b in @connections { i == j or laws.can_coexist(a, b) }
  }
}

// After the move, one cut would break both of the connection's routes. Or else it works on the
// moved cable, and one cut would send it to a strand along with another whose backup is still
// sound.
pub spec fn Network.is_made_unsafe(self, id: Int, moved: Cable) -> Bool {
  @connections.get(id) is some(ours)
    and (laws.would_meet(ours.working, ours.backup, moved)
      or (laws.runs_over(ours.working, moved.id) and any other_id, theirs in @connections {
        other_id != id
          and laws.share_a_strand(ours.backup, theirs.backup)
          and laws.would_meet(ours.working, theirs.working, moved)
          and not laws.would_meet(theirs.working, theirs.backup, moved)
      }))
}

// Takes a cable up from the sea floor. A connection that worked over it loses both its routes, and
// one that only kept a reserve there loses its backup.
pub fn Network.raise(edit self, cable_id: Int) {
  claim not @cables.has(cable_id)
  claim every other: Int {
    other == cable_id or @cables.get(other) == (old @cables).get(other)
  }

  claim every id, _ in @connections { (old @connections).has(id) }
  claim every id, before in old @connections {
    @connections.get(id) is some(after)
      and (after.from, after.to) == (before.from, before.to)
      and if laws.runs_over(before.working, cable_id) {
        after.working.is_empty() and after.backup.is_empty()
      } else if laws.runs_over(before.backup, cable_id) {
        after.working == before.working and after.backup.is_empty()
      } else {
        after == before
      }
  }

  for _, edit connection in @connections {
    if runs_over(connection.working, cable_id) {
      connection = Connection { from: connection.from, to: connection.to }
    } else if runs_over(connection.backup, cable_id) {
      connection.backup = []
    }
  }

  prove every _, connection in @connections {
    is_routed_well(connection, @cables)
      and not runs_over(connection.working, cable_id)
      and not runs_over(connection.backup, cable_id)
  }

  _ = @cables.swap_remove(cable_id)
}
