// Why a connection has no backup, and which cut would break one that isn't protected.
import ./atlas { Trench }
import ./laws
import ./network { Network }
import ./paths { Edge }
import ./routes { Connection, trenches_of }
import ./search { Search }
import ./service { Service, stays_lit }

pub type Cause =
  | bottleneck  // Every way between the two cities lies in this one trench.
  | no_room     // A safe pair of routes exists, but other connections have its strands.
  | entangled   // Any two ways meet in a trench, though not always the same one.
  | repair      // A safe pair of routes is free, but traffic can't get through on it yet.

pub data Exposure { trench: Trench, cause: Cause }

// Any trench of the working route would break an exposed connection. This picks one that no cable
// gets round if there is one, and otherwise the one that holds the most cables.
pub fn exposure_of(network: Network, connection: Connection) -> Exposure? {
  claim (result is not none) == (connection.standing() == :exposed)
  claim if result is some(found) { laws.lies_in(connection.working, found.trench) }

  if connection.standing() != :exposed { return none }
  trenches = trenches_of(connection.working)
  if trenches.first_where(trench => parts(network, connection, trench)) is some(trench) {
    return Exposure { trench, cause: :bottleneck }
  }

  busiest = try trenches.max_by(trench => network.cables.count((_, it) => it.trenches.has(trench)))
  Exposure { trench: busiest, cause: cause_of(network, connection) }
}

// Whether cutting the trench leaves no cables between the connection's cities.
fn parts(network: Network, connection: Connection, trench: Trench) -> Bool {
  whole = network.cables.values().filter(cable => not cable.trenches.has(trench))
  edges = whole.map(cable => Edge { from: cable.from, to: cable.to, cost: 1, via: cable.id })
  paths.cheapest(edges, connection.from, connection.to) is none
}

// The planner only passes over a safe pair while it waits for a repair.
fn cause_of(network: Network, connection: Connection) -> Cause {
  ids = network.connections.keys()
  if not is_protectable_without(ids, network, connection) { return :entangled }
  own = ids.filter(id => network.connections[id] == connection)
  if is_protectable_without(own, network, connection) { :repair } else { :no_room }
}

fn is_protectable_without(ids: [Int], network: Network, connection: Connection) -> Bool {
  var emptied = copy network
  for id in ids { emptied.unlink(id) }
  Search(emptied, connection.from, connection.to).protected() is not none
}

// The cut that's shown for an exposed connection really does break it.
pub proof fn the_cut_shown_breaks_it(service: Service, id: Int) {
  require service.network.connections.has(id)

  spec shown = exposure_of(service.network, service.network.connections[id])
  claim if shown is some(found) and service.cuts.has(found.trench) {
    service.carrier(id).is_empty() and service.fate(id) == :cut_off
  }
}

// The cut that would put out a running connection in spite of its backup. If several would, it's
// the first along the route that carries it.
pub fn fatal_cut(service: Service, id: Int) -> Trench? {
  claim if result is some(trench) {
    service.network.has_cable_in(trench)
      and not service.cuts.has(trench)
      and service.after_cut(trench).carrier(id).is_empty()
  }

  claim if result is none and service.network.connections.get(id) is some(connection) {
    connection.backup.is_empty() or every trench: Trench {
      if service.after_cut(trench) returns after { stays_lit(after, service, id) }
    }
  }

  if (try service.network.connections.get(id)).backup.is_empty() { return none }
  route = service.carrier(id)
  proof service.network.has_cables_under(route)
  prove not laws.is_broken(route, service.cuts)
  trenches_of(route).first_where(trench => service.after_cut(trench).carrier(id).is_empty())
}
