// Where the traffic goes while some trenches are cut.
import ./atlas { Trench }
import ./laws
import ./network { Network, contend }
import ./refit
import ./routes { Connection, Leg, StrandCount, is_broken, share_a_strand }

// `switched` has the connections that are running on their backups, oldest first.
pub type Service {
  pub readonly network: Network,
  pub readonly cuts: List<Trench>,
  pub readonly switched: List<Int>,
}
  claim are_fairly_switched(@network, @cuts, @switched)
  // A connection is only refused its backup if another is already on one of its strands.
  claim every id, connection in @network.connections {
    @switched.has(id)
      or not laws.calls_on_backup(connection, @cuts)
      or is_blocked(connection, @network, @switched)
  }

spec fn are_fairly_switched(network: Network, cuts: [Trench], switched: [Int]) -> Bool {
  every id in switched {
    network.connections.has(id)
      and laws.calls_on_backup(network.connections[id], cuts)
      and every other in switched { other == id or not contend(network, id, other) }
  }
}

spec fn are_apart(network: Network, ids: [Int]) -> Bool {
  every a in ids {
    every b in ids { a == b or not contend(network, a, b) }
  }
}

spec fn wants_backup(network: Network, cuts: [Trench], id: Int) -> Bool {
  network.connections.get(id) is some(connection) and laws.calls_on_backup(connection, cuts)
}

spec fn is_blocked(connection: Connection, network: Network, switched: [Int]) -> Bool {
  any id in switched {
    network.connections.get(id) is some(other)
      and laws.share_a_strand(connection.backup, other.backup)
  }
}

// Two cuts can call on one reserved strand twice. The connections in `first` are served before the
// rest, so that traffic which is already on a strand isn't thrown off it by a later accident.
pub fn Service.new(take network: Network, take cuts: List<Trench>, first: [Int] = []) -> Service {
  claim identical(result.network, network) and result.cuts == cuts

  // Those in `first` get their backups, unless they want the same strand as each other.
  claim if are_apart(network, first) {
    every id in first {
      result.switched.has(id) or not wants_backup(network, cuts, id)
    }
  }

  var switched = List<Int>()
  queue = first + network.connections.keys()
  for k, id in queue {
    invariant are_fairly_switched(network, cuts, switched)
    invariant every done in queue[..k] {
      network.connections.get(done) is not some(connection)
        or switched.has(done)
        or not laws.calls_on_backup(connection, cuts)
        or is_blocked(connection, network, switched)
    }

    invariant k > first.size or every served in switched { first.has(served) }
    invariant if are_apart(network, first) {
      every j in 0..min(k, first.size) {
        switched.has(first[j]) or not wants_backup(network, cuts, first[j])
      }
    }

    connection = network.connections.get(id) else continue
    if connection.calls_on_backup(cuts) and rival_of(connection, network, switched) is none {
      switched.push(id)
    }
  }

  Service { network, cuts, switched }
}

// The service after a change to the network or to the cuts.
pub fn Service.changed_to(self, take network: Network, take cuts: List<Trench>) -> Service {
  claim identical(result.network, network) and result.cuts == cuts
  claim nobody_is_displaced(result, self)

  // A connection that has been given new routes isn't on their strands yet, so it waits its turn.
  unmoved = @switched.filter(id => network.connections.get(id) == @network.connections.get(id))
  Service(network, cuts, first: unmoved)
}

// The service once a cable has this many strands, or none if those in use wouldn't fit. This can't
// go through `changed_to`, which would take renumbered strands for new routes, and might give a
// shared one to another connection.
pub fn Service.resized(self, cable_id: Int, strands: StrandCount) -> Service? {
  claim if result is some(after) {
    after.cuts == @cuts and after.switched == @switched and after.network.only_renumbers(@network)
  }

  var network = copy @network
  if not network.resize(cable_id, strands) { return none }
  prove every id, was in @network.connections {
    network.connections.get(id) is some(now)
      and laws.is_broken(now.working, @cuts) == laws.is_broken(was.working, @cuts)
      and laws.calls_on_backup(now, @cuts) == laws.calls_on_backup(was, @cuts)
  } by {
    refit.same_way_same_trenches(network.connections[id].working, was.working)
    refit.same_way_same_trenches(network.connections[id].backup, was.backup)
  }

  prove every id, now in network.connections {
    is_blocked(now, network, @switched) == (any other in @switched { contend(network, id, other) })
  }

  prove every id, was in @network.connections {
    is_blocked(was, @network, @switched)
      == (any other in @switched { contend(@network, id, other) })
  }

  Service { network, cuts: @cuts, switched: @switched }
}

pub fn Service.after_cut(self, trench: Trench) -> Service {
  claim identical(result.network, @network) and result.cuts == @cuts + [trench]

  // Traffic that's on its backup stays there, unless that's what is cut.
  claim every id in @switched {
    result.switched.has(id) or laws.lies_in(@network.connections[id].backup, trench)
  }

  // Nor is any other traffic put out, unless it runs through the trench.
  claim every id: Int {
    stays_lit(result, self, id) or laws.lies_in(@carrier(id), trench)
  }

  @changed_to(@network, @cuts + [trench])
}

// Traffic that's on its backup stays there, as long as it has the same routes and still needs to.
pub spec fn nobody_is_displaced(after: Service, before: Service) -> Bool {
  every id in before.switched {
    after.switched.has(id)
      or after.network.connections.get(id) != before.network.connections.get(id)
      or not laws.calls_on_backup(before.network.connections[id], after.cuts)
  }
}

fn rival_of(connection: Connection, network: Network, switched: [Int]) -> Int? {
  claim (result is not none) == is_blocked(connection, network, switched)

  switched.first_where(
    id => network.connections.get(id) is some(other)
      and share_a_strand(connection.backup, other.backup)
  )
}

// A connection that's `crowded_out` has a whole backup, but another has taken one of its strands.
pub type Fate = working | on_backup | crowded_out(rival: Int) | cut_off | unrouted

pub fn Service.fate(self, id: Int) -> Fate {
  claim never panics
  claim (result is :working | :on_backup) == not @carrier(id).is_empty()
  claim (result == :on_backup) == @switched.has(id)

  // A connection is only said to be cut off if it has no whole backup to be crowded out of.
  claim (result is :crowded_out(_)) == (wants_backup(@network, @cuts, id) and not @switched.has(id))

  // The rival that's blamed really has its traffic on a strand of this connection's backup.
  claim if result is :crowded_out(rival) {
    rival != id and laws.share_a_strand(@network.connections[id].backup, @carrier(rival))
  }

  connection = @network.connections.get(id) else return :unrouted
  if connection.working.is_empty() { return :unrouted }
  if not is_broken(connection.working, @cuts) { return :working }
  if @switched.has(id) { return :on_backup }
  if not connection.calls_on_backup(@cuts) { return :cut_off }
  :crowded_out(rival_of(connection, @network, @switched) else panic("it would have been switched"))
}

// The route that a connection's traffic is on, which is empty if the connection is dark.
pub fn Service.carrier(self, id: Int) -> List<Leg> {
  connection = @network.connections.get(id) else return []
  if not is_broken(connection.working, @cuts) { return connection.working }
  if @switched.has(id) { connection.backup } else { [] }
}

// If the connection's traffic got through before, it still does.
pub spec fn stays_lit(after: Service, before: Service, id: Int) -> Bool {
  before.carrier(id).is_empty() or not after.carrier(id).is_empty()
}

// Whether a connection is protected as things stand. While a trench is cut, its backup may be
// broken too, or another connection may be calling on a strand that they share.
pub fn Service.is_covered(self, id: Int) -> Bool {
  claim result
    == (@network.connections.get(id) is some(ours)
      and not ours.backup.is_empty()
      and not laws.is_broken(ours.working, @cuts)
      and not laws.is_broken(ours.backup, @cuts)
      and every _, theirs in @network.connections {
        not (laws.calls_on_backup(theirs, @cuts)
          and laws.share_a_strand(ours.backup, theirs.backup))
      })

  connection = @network.connections.get(id) else return false
  connection.standing() == :protected
    and not is_broken(connection.working, @cuts)
    and not is_broken(connection.backup, @cuts)
    and not @network.connections.any(
      (_, other) => other.calls_on_backup(@cuts) and share_a_strand(connection.backup, other.backup)
    )
}

// The page marks a connection protected only while it's covered. It then survives any one more
// trench being cut, whatever is cut already. In a whole ocean, it's covered just if it has a
// backup.
pub proof fn covered_survives_another_cut(
  before: Service,
  after: Service,
  id: Int,
  trench: Trench,
) {
  require identical(after.network, before.network)
  require every cut in before.cuts { after.cuts.has(cut) }
  require every cut in after.cuts { cut == trench or before.cuts.has(cut) }

  claim if before.network.connections.get(id) is some(connection) {
    (if before.cuts.is_empty() {
      before.is_covered(id) == (connection.standing() == :protected)
    })
      and if before.is_covered(id) {
        laws.leads(after.carrier(id), connection.from, connection.to)
          and after.fate(id) is :working | :on_backup
      }
  }
}

// However many trenches are cut, no traffic crosses a break, no strand carries two connections,
// and a connection whose working route is whole stays on it.
pub proof fn cuts_do_no_other_harm(service: Service, id: Int, other: Int) {
  claim not laws.is_broken(service.carrier(id), service.cuts)
  claim id == other or not laws.share_a_strand(service.carrier(id), service.carrier(other))
  claim if service.network.connections.get(id) is some(connection) {
    laws.is_broken(connection.working, service.cuts) or service.carrier(id) == connection.working
  }
}
