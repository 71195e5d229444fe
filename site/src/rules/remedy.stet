// Which cables need more strands, for a connection to have a backup or a route.
import ./market { Market }
import ./network { Network }
import ./planner
import ./routes { Cable, Standing, added_strands }

// Two more strands for each of `cables` would bring connection `id` to the `promised` standing.
pub data Remedy { id: Int, cables: List<Cable>, promised: Standing }

pub fn Remedy.twins(self) -> Int { @cables.count(cable => cable.needs_twin()) }

pub fn Remedy.kilometers(self) -> Int { @cables.sum(cable => cable.kilometers()) }

pub fn Remedy.is_for(self, network: Network) -> Bool {
  @cables.all(cable => network.cables.get(cable.id) == cable)
}

// Returns none if the connection needs no more strands, or if none would help it.
pub fn remedy_for(network: Network, id: Int) -> Remedy? {
  claim if result is some(found) {
    found.id == id and not found.cables.is_empty() and found.is_for(network)
  }

  connection = try network.connections.get(id)
  if connection.standing() == :protected { return none }

  var others = copy network
  others.unlink(id)
  market = Market(others, connection.from, connection.to)
  (ids, promised) = match market.to_protect() {
    some(ids) => (ids, Standing.protected)
    none if connection.standing() == :unrouted => (try market.to_route(), Standing.exposed)
    none => return none
  }

  cables = network.cables.values().filter(cable => ids.has(cable.id))
  if cables.is_empty() { none } else { Remedy { id, cables, promised } }
}

// The same for a network whose repair will plan it again, which may move others off the strands
// that are wanted, or onto them.
pub fn remedy_once_mended(take network: Network, id: Int) -> Remedy? {
  // A backup that only waits for a repair needs none, even if another may get its strands first.
  if remedy_for(network, id) is none { return none }
  planner.plan(edit network)
  remedy_for(network, id)
}

// The network with its new strands, before anybody has been given them.
pub fn Remedy.applied_to(self, start: Network) -> Network {
  require @is_for(start)
  claim @is_all_that_changed(result, start)
  claim planner.nobody_loses_standing(result, start)

  var network = copy start
  for cable in @cables {
    if cable.needs_twin() {
      _ = network.lay(cable.from, cable.to, cable.trenches, added_strands)
    } else if not network.resize(cable.id, cable.strands + added_strands) {
      panic("a thicker cable has room for all that it had")
    }
  }

  network
}

// Each cable that's named has two more strands or a twin, and no other has come, gone or changed.
pub spec fn Remedy.is_all_that_changed(self, after: Network, before: Network) -> Bool {
  (every id, cable in before.cables {
    is_thickened = @cables.has(cable) and cable.strands <= 4
    after.cables.get(id)
      == (if is_thickened { Cable { ..cable, strands: cable.strands + 2 } } else { cable })
  })
    and after.cables.size == before.cables.size + @cables.count(cable => cable.strands > 4)
    and (every cable in @cables {
      cable.strands <= 4
        or any id, twin in after.cables { not before.cables.has(id) and is_twin(twin, cable) }
    })
    and every id, twin in after.cables {
      before.cables.has(id) or any cable in @cables { cable.strands > 4 and is_twin(twin, cable) }
    }
}

spec fn is_twin(twin: Cable, cable: Cable) -> Bool {
  twin == Cable { ..cable, id: twin.id, strands: 2 }
}
