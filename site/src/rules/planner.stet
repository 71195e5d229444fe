// Gives every connection the best routes that the cables allow.
import ./atlas { Trench }
import ./laws
import ./network { Network }
import ./routes { Connection, is_broken, kilometers }
import ./search { Search }
import ./service { Service, stays_lit }

// Plans a network that isn't carrying traffic yet.
pub fn plan(edit network: Network, cuts: [Trench] = []) {
  claim identical(network.cables, old network.cables)
  claim is_no_worse(network, old network, cuts)

  network = replanned(Service(network, cuts)).network
}

// A connection that moves frees strands for others, so this goes round until none can do better.
// Those with no backup go first, so that a new cable isn't used up on making safe routes shorter.
// Routes are for the ocean as it will be once it's mended, but no traffic is put out for them.
// The connection that has `first_call` chooses its routes before any other.
pub fn replanned(start: Service, first_call: Int? = none) -> Service {
  claim harms_nobody(result, start)

  var planned = start, has_improved = true
  if first_call is some(id) { _ = improve(edit planned, id, start) }
  while has_improved {
    ids = planned.network.connections.keys()
    has_improved = false
    for id in ids.sorted_by(id => Int(planned.network.connections[id].standing() == :protected)) {
      if improve(edit planned, id, start) { has_improved = true }
    }
  }

  planned
}

// Only routes have changed, nobody is worse off, and no traffic has been put out.
pub spec fn harms_nobody(after: Service, before: Service) -> Bool {
  identical(after.network.cables, before.network.cables)
    and after.cuts == before.cuts
    and is_no_worse(after.network, before.network, before.cuts)
    and every id: Int { stays_lit(after, before, id) }
}

// No connection has come or gone, and whoever had a route or a backup still has one.
pub spec fn nobody_loses_standing(after: Network, before: Network) -> Bool {
  (every id, _ in after.connections { before.connections.has(id) })
    and every id, was in before.connections {
      after.connections.get(id) is some(now)
        and (now.from, now.to) == (was.from, was.to)
        and (was.working.is_empty() or not now.working.is_empty())
        and (was.backup.is_empty() or not now.backup.is_empty())
    }
}

// No connection has come or gone, and none is worse off.
pub spec fn is_no_worse(after: Network, before: Network, cuts: [Trench]) -> Bool {
  (every id, _ in after.connections { before.connections.has(id) })
    and every id, was in before.connections { keeps(after, id, was, cuts) }
}

// The connection hasn't lost its working route or its protection. If it gained neither, it has the
// routes that it had, or else works on a route that isn't cut. That's a shorter one, unless the
// connection was dark and had no backup.
pub spec fn keeps(after: Network, id: Int, was: Connection, cuts: [Trench]) -> Bool {
  after.connections.get(id) is some(now)
    and (now.from, now.to) == (was.from, was.to)
    and (was.standing() == :unrouted or now.standing() != :unrouted)
    and (was.standing() != :protected or now.standing() == :protected)
    and if now.standing() == was.standing() and now != was {
      not laws.is_broken(now.working, cuts)
        and (kilometers(now.working) < kilometers(was.working)
          or (was.backup.is_empty() and laws.is_broken(was.working, cuts)))
    }
}

fn improve(edit planned: Service, id: Int, start: Service) -> Bool {
  proved require harms_nobody(planned, start)
  claim harms_nobody(planned, start)

  // This goes by the start, since a backup that has only just been found is no reason to stay dark
  // if another connection then frees a whole route.
  had_backup = not start.network.connections[id].backup.is_empty()
  is_dark = planned.carrier(id).is_empty()
  best = best_routes(planned, id, had_backup) else return false
  is_gain = is_better(best, planned.network.connections[id], planned.cuts)
  if not is_gain and (had_backup or not is_dark) { return false }

  var network = copy planned.network
  if not network.assign(id, best.working, best.backup) {
    panic("the search proposed an unsafe route")
  }

  moved = planned.changed_to(network, planned.cuts)
  if moved.carrier(id).is_empty() {
    if not is_dark {
      panic("the search proposed routes that would put the traffic out")
    }

    if not is_gain { return false }
  }

  planned = moved
  true
}

// A safe pair that gets the traffic through comes first, then a whole route, and then the dark.
fn best_routes(service: Service, id: Int, had_backup: Bool) -> Connection? {
  Connection { from, to, .. } = service.network.connections[id]
  cuts = service.cuts
  var others = copy service.network
  others.unlink(id)
  search = Search(others, from, to)
  shortest_pair = search.protected()
  if shortest_pair is some(pair) {
    // A safe pair gets through one cut. Under several, its backup may be broken or taken.
    if cuts.size < 2 or not is_broken(pair.working, cuts) { return pair }
    if search.protected(avoided: cuts) is some(whole) { return whole }
    if had_backup { return none }
    busy = service.switched.flat_map(other => service.carrier(other))
    if search.with_ready_backups(cuts, busy).protected() is some(lit) { return lit }
  }

  if search.shortest(avoided: cuts) is some(working) { return Connection { from, to, working } }
  shortest_pair else Connection { from, to, working: try search.shortest() }
}

fn is_better(a: Connection, b: Connection, cuts: [Trench]) -> Bool {
  if a.standing() == b.standing() {
    return not is_broken(a.working, cuts) and kilometers(a.working) < kilometers(b.working)
  }

  a.standing() == :protected or b.standing() == :unrouted
}
