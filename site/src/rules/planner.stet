// Gives every connection the best routes that the cables allow.
import ./atlas { Trench }
import ./network { Network }
import ./routes { Connection, is_broken, kilometers }
import ./search { Search }

// A connection that moves frees strands for others, so this goes round until none can do better.
// Those with no backup go first, so that a new cable isn't used up on making safe routes shorter.
// Routes are for the ocean as it will be once `cuts` are mended, but nothing is moved onto a broken
// route just to make it shorter.
pub fn plan(edit network: Network, cuts: [Trench] = []) {
  claim identical(network.cables, old network.cables)
  claim is_no_worse(network, old network)

  var has_improved = true
  while has_improved {
    ids = network.connections.keys()
    has_improved = false
    for id in ids.sorted_by(id => Int(network.connections[id].standing() == :protected)) {
      if improve(edit network, id, cuts) { has_improved = true }
    }
  }
}

// No connection has gone, or lost its working route or its protection.
spec fn is_no_worse(after: Network, before: Network) -> Bool {
  every id, was in before.connections {
    after.connections.get(id) is some(now)
      and (now.from, now.to) == (was.from, was.to)
      and (was.standing() == :waiting or now.standing() != :waiting)
      and (was.standing() != :protected or now.standing() == :protected)
  }
}

fn improve(edit network: Network, id: Int, cuts: [Trench]) -> Bool {
  claim identical(network.cables, old network.cables) and is_no_worse(network, old network)

  best = best_routes(network, id) else return false
  if not is_better(best, network.connections[id], cuts) { return false }
  network.assign(id, best.working, best.backup) or panic("the search proposed an unsafe route")
}

fn best_routes(network: Network, id: Int) -> Connection? {
  Connection { from, to, .. } = network.connections[id]
  var others = copy network
  others.unlink(id)
  search = Search(others, from, to)
  search.protected() else Connection { from, to, working: try search.shortest() }
}

fn is_better(a: Connection, b: Connection, cuts: [Trench]) -> Bool {
  if a.standing() == b.standing() {
    return kilometers(a.working) < kilometers(b.working) and not is_broken(a.working, cuts)
  }

  a.standing() == :protected or b.standing() == :waiting
}
