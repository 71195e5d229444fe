// What each strand of a cable is used for.
import ./laws
import ./network { Network }
import ./routes { Cable, holds, share_a_strand }

// The numbers are the ids of connections. A free strand is one that nobody uses.
pub type Use = free | working(Int) | reserved(List<Int>)

pub fn use_of(network: Network, cable_id: Int, strand: Int) -> Use {
  // No connection that has a claim on the strand is left out of the answer.
  claim every id, connection in network.connections {
    (if laws.holds(connection.working, cable_id, strand) { result == :working(id) })
      and if laws.holds(connection.backup, cable_id, strand) {
        result is :reserved(sharers) and sharers.has(id)
      }
  }

  var sharers = List<Int>()
  for id, connection in network.connections {
    invariant every done_id, done in network.connections {
      _rest.has(done_id)
        or (not laws.holds(done.working, cable_id, strand)
          and (not laws.holds(done.backup, cable_id, strand) or sharers.has(done_id)))
    }

    if holds(connection.working, cable_id, strand) { return :working(id) }
    if holds(connection.backup, cable_id, strand) { sharers.push(id) }
  }

  if sharers.is_empty() { :free } else { :reserved(sharers) }
}

// The other connections whose backups have a strand in common with this one's.
pub fn sharers_with(network: Network, id: Int) -> List<Int> {
  backup = network.connections[id].backup
  network.connections.keys()
    .filter(other => other != id and share_a_strand(backup, network.connections[other].backup))
}

// `backups` counts the backups that rely on the reserved strands, so it's how many strands they
// would need if they didn't share.
pub data Tally { working: Int = 0, reserved: Int = 0, backups: Int = 0 }

pub fn tally(network: Network, cable: Cable) -> Tally {
  var total = Tally {}
  for strand in 0..cable.strands {
    match use_of(network, cable.id, strand) {
      :free => {}
      :working(_) => total.working += 1
      :reserved(sharers) => {
        total.reserved += 1
        total.backups += sharers.size
      }
    }
  }

  total
}
