// What each strand of a cable is used for.
import ./capacity
import ./laws
import ./network { Network }
import ./routes { Cable, holds, share_a_strand }

// The numbers are the ids of connections. A free strand is one that nobody uses.
pub type Use = free | working(Int) | reserved(List<Int>)

pub fn use_of(network: Network, cable_id: Int, strand: Int) -> Use {
  // No connection that has a claim on the strand is left out of the answer.
  claim every id, connection in network.connections {
    (if laws.holds(connection.working, cable_id, strand) { result == :working(id) })
      and if laws.holds(connection.backup, cable_id, strand) {
        result is :reserved(sharers) and sharers.has(id)
      }
  }

  // Nobody is named who has no claim on it, and nobody is named twice.
  claim match result {
    :free => true
    :working(id) => network.connections.get(id) is some(connection)
      and laws.holds(connection.working, cable_id, strand)
    :reserved(sharers) => not sharers.is_empty()
      and sharers == network.connections.keys()
        .filter(id => laws.holds(network.connections[id].backup, cable_id, strand))
  }

  // So counting the answers is the same as counting the connections.
  spec all = network.connections.values()
  claim laws.workers_on(all, cable_id, strand) == Int(result is :working(_))
  claim laws.backups_on(all, cable_id, strand)
    == (if result is :reserved(sharers) { sharers.size } else { 0 })

  proof capacity.a_strand_is_booked_once(all, cable_id, strand)
  var sharers = List<Int>()
  for id, connection in network.connections {
    invariant every done_id, done in network.connections {
      _rest.has(done_id)
        or (not laws.holds(done.working, cable_id, strand)
          and (not laws.holds(done.backup, cable_id, strand) or sharers.has(done_id)))
    }

    if holds(connection.working, cable_id, strand) { return :working(id) }
    if holds(connection.backup, cable_id, strand) { sharers.push(id) }
  }

  if sharers.is_empty() { :free } else { :reserved(sharers) }
}

// The other connections whose backups have a strand in common with this one's.
pub fn sharers_with(network: Network, id: Int) -> List<Int> {
  claim every other: Int {
    result.has(other)
      == (other != id
        and network.connections.get(other) is some(theirs)
        and laws.share_a_strand(network.connections[id].backup, theirs.backup))
  }

  backup = network.connections[id].backup
  network.connections.keys()
    .filter(other => other != id and share_a_strand(backup, network.connections[other].backup))
}

// `backups` counts the backups that rely on the reserved strands, so it's how many strands they
// would need if they didn't share.
pub data Tally { working: Int = 0, reserved: Int = 0, backups: Int = 0 }

pub fn tally(network: Network, cable: Cable) -> Tally {
  spec all = network.connections.values()
  spec numbers = range_list(0, cable.strands)
  claim result.working == numbers.sum(strand => laws.workers_on(all, cable.id, strand))
  claim result.reserved == numbers.count(strand => laws.backups_on(all, cable.id, strand) > 0)
  claim result.backups == numbers.sum(strand => laws.backups_on(all, cable.id, strand))

  // These are the numbers that the page shows, and the ones that the capacity proof is about.
  claim result.working + result.reserved == capacity.demand(all, cable.id, cable.strands)
  claim result.working + result.reserved <= cable.strands

  var total = Tally {}
  for strand in 0..cable.strands {
    invariant total.working == numbers[..strand].sum(it => laws.workers_on(all, cable.id, it))
    invariant total.reserved
      == numbers[..strand].count(it => laws.backups_on(all, cable.id, it) > 0)

    match use_of(network, cable.id, strand) {
      :free => {}
      :working(_) => total.working += 1
      :reserved(sharers) => {
        total.reserved += 1
        total.backups += sharers.size
      }
    }
  }

  total
}
