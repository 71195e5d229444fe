// A network as the browser keeps it between visits. It's rebuilt through the same checks as one
// that's drawn, so nothing that's saved can break a rule.
import json { Json }
import ../rules/atlas { Place }
import ../rules/network { Network }
import ../rules/orders { Order }
import ../rules/routes { Cable, Course, Leg, StrandCount }

pub data Logbook { cables: List<LoggedCable>, connections: List<LoggedConnection> }
pub data LoggedCable { from: Place, to: Place, trenches: Course, strands: StrandCount }

pub data LoggedConnection {
  from: Place,
  to: Place,
  working: List<LoggedLeg>,
  backup: List<LoggedLeg>,
}

// `cable` is a position in the logbook's cables.
pub data LoggedLeg { cable: Int, strand: Int, is_forward: Bool }

Logbook is Json

pub fn Logbook.new(network: Network) -> Logbook {
  ids = network.cables.keys()
  Logbook {
    cables: network.cables.map((_, it) => LoggedCable {
      from: it.from,
      to: it.to,
      trenches: it.trenches,
      strands: it.strands,
    }),
    connections: network.connections.map((_, it) => LoggedConnection {
      from: it.from,
      to: it.to,
      working: log_route(it.working, ids),
      backup: log_route(it.backup, ids),
    }),
  }
}

fn log_route(route: [Leg], cable_ids: [Int]) -> List<LoggedLeg> {
  route.map(leg => LoggedLeg {
    cable: cable_ids.find(leg.cable.id) else panic("a route's cables are laid"),
    strand: leg.strand,
    is_forward: leg.is_forward,
  })
}

// Returns none if the page couldn't have made such a network.
pub fn Logbook.rebuild(self) -> Network? {
  var built = Network()
  for cable in @cables {
    LoggedCable { from, to, trenches, strands } = cable
    if not are_two_cities(from, to) or not routes.joins(trenches, from, to) { return none }
    if Order.lay(from, to, trenches, strands).refusal(built) is not none { return none }
    _ = built.lay(from, to, trenches, strands)
  }

  cables = built.cables.values()
  for connection in @connections {
    LoggedConnection { from, to, working, backup } = connection
    if not are_two_cities(from, to) or Order.link(from, to).refusal(built) is not none {
      return none
    }

    id = built.link(from, to)
    if not built.assign(id, try read_route(working, cables), try read_route(backup, cables)) {
      return none
    }
  }

  built
}

fn are_two_cities(a: Place, b: Place) -> Bool { a != b and a.is_city() and b.is_city() }

fn read_route(logged: [LoggedLeg], cables: [Cable]) -> List<Leg>? {
  var route = List<Leg>()
  for leg in logged {
    route.push(Leg {
      cable: try cables.get(leg.cable),
      strand: leg.strand,
      is_forward: leg.is_forward,
    })
  }

  route
}
