// Gives every connection the best routes that the cables allow.
import ./atlas { Trench }
import ./laws
import ./network { Network }
import ./routes { Connection, is_broken, kilometers }
import ./search { Search }
import ./service { Service }

// A connection that moves frees strands for others, so this goes round until none can do better.
// Those with no backup go first, so that a new cable isn't used up on making safe routes shorter.
// Routes are for the ocean as it will be once `cuts` are mended, but no traffic is put out just to
// make its route shorter.
pub fn plan(edit network: Network, cuts: [Trench] = []) {
  claim identical(network.cables, old network.cables)
  claim is_no_worse(network, old network, cuts)

  var has_improved = true
  while has_improved {
    ids = network.connections.keys()
    has_improved = false
    for id in ids.sorted_by(id => Int(network.connections[id].standing() == :protected)) {
      if improve(edit network, id, cuts) { has_improved = true }
    }
  }
}

// No connection has come or gone, and none is worse off.
pub spec fn is_no_worse(after: Network, before: Network, cuts: [Trench]) -> Bool {
  (every id, _ in after.connections { before.connections.has(id) })
    and every id, was in before.connections { keeps(after, id, was, cuts) }
}

// The connection hasn't lost its working route or its protection. If it gained neither, it has the
// routes that it had, or else works on a route that isn't cut. That's a shorter one, unless the
// connection was dark and had no backup.
pub spec fn keeps(after: Network, id: Int, was: Connection, cuts: [Trench]) -> Bool {
  after.connections.get(id) is some(now)
    and (now.from, now.to) == (was.from, was.to)
    and (was.standing() == :waiting or now.standing() != :waiting)
    and (was.standing() != :protected or now.standing() == :protected)
    and if now.standing() == was.standing() and now != was {
      not laws.is_broken(now.working, cuts)
        and (kilometers(now.working) < kilometers(was.working)
          or (was.backup.is_empty() and laws.is_broken(was.working, cuts)))
    }
}

// While at most one trench is cut, planning puts nobody's traffic out.
pub proof fn planning_darkens_nobody(before: Service, after: Service, id: Int, trench: Trench) {
  require is_no_worse(after.network, before.network, before.cuts)
  require every cut in before.cuts { cut == trench }
  require every cut in after.cuts { before.cuts.has(cut) }

  claim before.carrier(id).is_empty() or not after.carrier(id).is_empty()

  // It has a backup now, which is enough for one cut, or else its working route is still whole.
  if before.network.connections.get(id) is some(was) {
    prove keeps(after.network, id, was, before.cuts)
    service.protected_survives_one_cut(after, id, trench)
  }
}

fn improve(edit network: Network, id: Int, cuts: [Trench]) -> Bool {
  claim identical(network.cables, old network.cables) and is_no_worse(network, old network, cuts)

  best = best_routes(network, id, cuts) else return false
  if not is_better(best, network.connections[id], cuts) { return false }
  network.assign(id, best.working, best.backup) or panic("the search proposed an unsafe route")
}

fn best_routes(network: Network, id: Int, cuts: [Trench]) -> Connection? {
  Connection { from, to, .. } = network.connections[id]
  var others = copy network
  others.unlink(id)
  search = Search(others, from, to)
  if search.protected() is some(pair) {
    // A safe pair gets through one cut. Under several, its backup may be broken or taken.
    if cuts.size < 2 or not is_broken(pair.working, cuts) { return pair }
    return search.protected(avoided: cuts) else pair
  }

  working = search.shortest(avoided: cuts) else try search.shortest()
  Connection { from, to, working }
}

fn is_better(a: Connection, b: Connection, cuts: [Trench]) -> Bool {
  if a.standing() == b.standing() {
    if is_broken(a.working, cuts) { return false }
    is_stranded = b.backup.is_empty() and is_broken(b.working, cuts)
    return is_stranded or kilometers(a.working) < kilometers(b.working)
  }

  a.standing() == :protected or b.standing() == :waiting
}
