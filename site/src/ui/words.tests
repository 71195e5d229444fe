import ../rules/routes { Course }

// A route from Miami to Dakar, over the first strand of a new cable.
fn route_in(edit network: Network, course: Course) -> List<Leg> {
  id = network.lay(:miami, :dakar, course, 2)
  [Leg { cable: network.cables[id], strand: 0, is_forward: true }]
}

fn connect(edit network: Network, working: Course, backup: List<Leg>) -> Int {
  id = network.link(:miami, :dakar)
  route = route_in(edit network, working)
  expect network.assign(id, route, backup)
  id
}

test "the spare strands of all the cables are added up, with the backups that rely on them" {
  var network = Network()
  _ = connect(edit network, [:blake], [])
  expect sharing(network) == "No strands are in reserve."

  north = route_in(edit network, [:faraday])
  _ = connect(edit network, [:kane], north)
  expect sharing(network) == "1 spare strand, none shared."

  _ = connect(edit network, [:tyro], north)
  expect sharing(network) == "By sharing, 1 spare strand does the work of 2."

  south = route_in(edit network, [:vema])
  _ = connect(edit network, [:kane], south)
  expect sharing(network) == "By sharing, 2 spare strands do the work of 3."
}
