// The proof that a Network's rules keep every cable within its capacity.
import ./laws
import ./network { Network }
import ./routes { Cable, Connection }

// Working and reserved strands never add up to more than a cable holds. This counts what the
// connections ask for, so two that worked on the same strand would count twice.
pub proof fn no_cable_is_overbooked(network: Network, cable: Cable, counted: Size) {
  require network.cables.get(cable.id) == cable

  spec all = network.connections.values()
  claim demand(all, cable.id, counted) <= min(counted, cable.strands)

  if counted > 0 {
    no_cable_is_overbooked(network, cable, counted - 1)
    a_strand_is_booked_once(all, cable.id, counted - 1)
    prove counted <= cable.strands or demand_for(all, cable.id, counted - 1) == 0
  }
}

// What's asked of the cable's first `counted` strands, whether or not it has that many.
pub spec fn demand(all: [Connection], cable_id: Int, counted: Size) -> Int {
  if counted == 0 { return 0 }
  demand(all, cable_id, counted - 1) + demand_for(all, cable_id, counted - 1)
}

spec fn demand_for(all: [Connection], cable_id: Int, strand: Int) -> Int {
  laws.workers_on(all, cable_id, strand) + Int(laws.backups_on(all, cable_id, strand) > 0)
}

pub proof fn a_strand_is_booked_once(all: [Connection], cable_id: Int, strand: Int) {
  require every connection in all {
    not laws.share_a_strand(connection.working, connection.backup)
  }

  require every i, a in all {
    every j, b in all { i == j or laws.can_coexist(a, b) }
  }

  claim demand_for(all, cable_id, strand) <= 1

  if all.size > 0 {
    a_strand_is_booked_once(all[..all.size - 1], cable_id, strand)
  }
}
