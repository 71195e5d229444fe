// Which cables need more strands, for a connection to have a backup or a route.
import ./market { Market }
import ./network { Network }
import ./routes { Cable, Standing }

// Two more strands for each of `cables` would bring connection `id` to the `promised` standing.
pub data Remedy { id: Int, cables: List<Cable>, promised: Standing }

pub fn Remedy.twins(self) -> Int { @cables.count(cable => cable.needs_twin()) }

pub fn Remedy.kilometers(self) -> Int { @cables.sum(cable => cable.kilometers()) }

// Returns none if the connection needs no more strands, or if none would help it.
pub fn remedy_for(network: Network, id: Int) -> Remedy? {
  connection = try network.connections.get(id)
  if connection.standing() == :protected { return none }

  var others = copy network
  others.unlink(id)
  market = Market(others, connection.from, connection.to)
  (ids, promised) = match market.to_protect() {
    some(ids) => (ids, Standing.protected)
    none if connection.standing() == :waiting => (try market.to_route(), Standing.exposed)
    none => return none
  }

  cables = network.cables.values().filter(cable => ids.has(cable.id))
  if cables.is_empty() { none } else { Remedy { id, cables, promised } }
}
