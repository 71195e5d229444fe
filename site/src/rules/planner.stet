// Gives every connection the best routes that the cables allow.
import ./atlas { Trench }
import ./laws
import ./network { Network }
import ./routes { Connection, is_broken, kilometers }
import ./search { Search }
import ./service { Service, stays_lit }

// Plans a network that isn't carrying traffic yet.
pub fn plan(edit network: Network, cuts: [Trench] = []) {
  claim identical(network.cables, old network.cables)
  claim is_no_worse(network, old network, cuts)

  network = replanned(Service(network, cuts)).network
}

// A connection that moves frees strands for others, so this goes round until none can do better.
// Those with no backup go first, so that a new cable isn't used up on making safe routes shorter.
// Routes are for the ocean as it will be once it's mended, but no traffic is put out for them.
// The connection that has `first_call` chooses its routes before any other.
pub fn replanned(start: Service, first_call: Int? = none) -> Service {
  claim harms_nobody(result, start)

  var planned = start, has_improved = true
  if first_call is some(id) { _ = improve(edit planned, id, start) }
  while has_improved {
    ids = planned.network.connections.keys()
    has_improved = false
    for id in ids.sorted_by(id => Int(planned.network.connections[id].standing() == :protected)) {
      if improve(edit planned, id, start) { has_improved = true }
    }
  }

  planned
}

// Only routes have changed, nobody is worse off, and no traffic has been put out.
pub spec fn harms_nobody(after: Service, before: Service) -> Bool {
  identical(after.network.cables, before.network.cables)
    and after.cuts == before.cuts
    and is_no_worse(after.network, before.network, before.cuts)
    and every id: Int { stays_lit(after, before, id) }
}

// No connection has come or gone, and whoever had a route or a backup still has one.
pub spec fn nobody_loses_standing(after: Network, before: Network) -> Bool {
  (every id, _ in after.connections { before.connections.has(id) })
    and every id, was in before.connections {
      after.connections.get(id) is some(now)
        and (now.from, now.to) == (was.from, was.to)
        and (was.working.is_empty() or not now.working.is_empty())
        and (was.backup.is_empty() or not now.backup.is_empty())
    }
}

// No connection has come or gone, and none is worse off.
pub spec fn is_no_worse(after: Network, before: Network, cuts: [Trench]) -> Bool {
  (every id, _ in after.connections { before.connections.has(id) })
    and every id, was in before.connections { keeps(after, id, was, cuts) }
}

// The connection hasn't lost its working route or its protection. If it gained neither, it has the
// routes that it had, or else works on a route that isn't cut. That's a shorter one, unless the
// connection was dark and had no backup.
pub spec fn keeps(after: Network, id: Int, was: Connection, cuts: [Trench]) -> Bool {
  after.connections.get(id) is some(now)
    and (now.from, now.to) == (was.from, was.to)
    and (was.standing() == :unrouted or now.standing() != :unrouted)
    and (was.standing() != :protected or now.standing() == :protected)
    and if now.standing() == was.standing() and now != was {
      not laws.is_broken(now.working, cuts)
        and (kilometers(now.working) < kilometers(was.working)
          or (was.backup.is_empty() and laws.is_broken(was.working, cuts)))
    }
}

// Moves a connection to its best routes, if it has a motive to. Returns whether it moved.
fn improve(edit planned: Service, id: Int, start: Service) -> Bool {
  proved require harms_nobody(planned, start)
  claim harms_nobody(planned, start)

  // This goes by the start, since a backup that has only just been found is no reason to stay dark
  // if another connection then frees a whole route.
  had_backup = not start.network.connections[id].backup.is_empty()
  best = best_routes(planned, id, had_backup) else return false
  motive = motive_for(best, planned, id, had_backup) else return false
  moved = rerouted(planned, id, best)
  if motive == :get_through and moved.carrier(id).is_empty() { return false }
  planned = moved
  true
}

// ## Why a connection moves

// These are the only reasons, as in README.md's "Planning". The last is for a dark connection that
// had no backup, and only counts if its traffic then does get through.
type Motive = gain_route | gain_backup | shorten | get_through

fn motive_for(best: Connection, service: Service, id: Int, had_backup: Bool) -> Motive? {
  now = service.network.connections[id]
  match (now.standing(), best.standing()) {
    (:unrouted, :exposed | :protected) => :gain_route
    (:exposed, :protected) => :gain_backup
    (:exposed, :exposed) | (:protected, :protected) if is_shortcut(best, now, service.cuts) =>
      :shorten
    _ if not had_backup and service.carrier(id).is_empty() => :get_through
    else => none
  }
}

fn is_shortcut(best: Connection, now: Connection, cuts: [Trench]) -> Bool {
  not is_broken(best.working, cuts) and kilometers(best.working) < kilometers(now.working)
}

// ## Where it moves to

// The first of these that fits around the other connections, as in README.md's "Planning":
// 1. The shortest safe pair, if its traffic is sure to get through.
// 2. A safe pair whose working route is whole.
// 3. A safe pair whose backup the traffic could take at once.
// 4. A whole route, with no backup.
// 5. The shortest safe pair, or else the shortest route, to be dark on until a repair.
fn best_routes(service: Service, id: Int, had_backup: Bool) -> Connection? {
  Connection { from, to, .. } = service.network.connections[id]
  cuts = service.cuts
  var others = copy service.network
  others.unlink(id)
  search = Search(others, from, to)

  // If there's no safe pair, only a single route is left to look for.
  shortest_pair =
    search.protected() else return (search.unprotected(avoided: cuts) else search.unprotected())

  // A safe pair gets through one cut. Under several, its backup may be broken or taken.
  if cuts.size < 2 or not is_broken(shortest_pair.working, cuts) { return shortest_pair }
  whole_pair = search.protected(avoided: cuts)

  // One that had a backup only moves to a whole pair, so the other searches would be wasted.
  if had_backup or whole_pair is not none { return whole_pair }
  busy = service.switched.flat_map(other => service.carrier(other))
  search.with_ready_backups(cuts, busy).protected()
    else search.unprotected(avoided: cuts)
    else shortest_pair
}

// The search isn't proved, so what it proposes is checked here.
fn rerouted(service: Service, id: Int, best: Connection) -> Service {
  var network = copy service.network
  if not network.assign(id, best.working, best.backup) {
    panic("the search proposed an unsafe route")
  }

  moved = service.changed_to(network, service.cuts)
  if moved.carrier(id).is_empty() and not service.carrier(id).is_empty() {
    panic("the search proposed routes that would put the traffic out")
  }

  moved
}
