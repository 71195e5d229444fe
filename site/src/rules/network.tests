import ./samples { cable_in, over, sharing_a_spare }

test "two backups share a strand if their working routes lie in different trenches" {
  var network = Network()
  north = cable_in(edit network, [:faraday])
  south = cable_in(edit network, [:kane])
  spare = cable_in(edit network, [:vema])
  expect network.assign(network.link(:miami, :dakar), over(north, 0), over(spare, 0))
  expect network.assign(network.link(:miami, :dakar), over(south, 0), over(spare, 0))
}

test "they can't share if two different cables lie in the same trench" {
  var network = Network()
  north = cable_in(edit network, [:hudson, :faraday])
  south = cable_in(edit network, [:hudson, :kane])
  spare = cable_in(edit network, [:vema])
  (first, second) = (network.link(:miami, :dakar), network.link(:miami, :dakar))
  expect network.assign(first, over(north, 0), over(spare, 0))
  expect not network.assign(second, over(south, 0), over(spare, 0))
  expect network.assign(second, over(south, 0), over(spare, 1))
}

test "a backup can't lie in a trench with its own working route" {
  var network = Network()
  north = cable_in(edit network, [:hudson, :faraday])
  south = cable_in(edit network, [:hudson, :kane])
  expect not network.assign(network.link(:miami, :dakar), over(north, 0), over(south, 0))
}

test "a route can't use a strand that's taken, or one that the cable doesn't have" {
  var network = Network()
  north = cable_in(edit network, [:faraday])
  spare = cable_in(edit network, [:vema])
  (first, second) = (network.link(:miami, :dakar), network.link(:miami, :dakar))
  expect network.assign(first, over(north, 0), over(spare, 0))
  for taken in [over(north, 0), over(spare, 0), over(north, 2), over(north, -1)] {
    expect not network.assign(second, taken, [])
  }

  expect network.assign(second, over(north, 1), [])
}

test "a route has to join the connection's cities" {
  var network = Network()
  north = cable_in(edit network, [:faraday])
  expect not network.assign(network.link(:miami, :lisbon), over(north, 0), [])
  expect not network.assign(network.link(:dakar, :miami), over(north, 0), [])
}

test "raising a cable takes away the routes that used it" {
  var network = Network()
  north = cable_in(edit network, [:faraday])
  spare = cable_in(edit network, [:vema])
  id = network.link(:miami, :dakar)
  expect network.assign(id, over(north, 0), over(spare, 0))
  expect network.connections[id].standing() == :protected
  network.raise(spare.id)
  expect network.connections[id].standing() == :exposed
  network.raise(north.id)
  expect network.connections[id].standing() == :unrouted
}

test "a cable is thinned whichever strands are in use, and those that shared one still do" {
  (shared, own, strands) = (each(0..6), each(0..6), each(1..=6))
  if shared == own { return }

  var network = Network()
  (north, south) = (cable_in(edit network, [:faraday]), cable_in(edit network, [:kane]))
  wide = cable_in(edit network, [:vema], strands: 6)
  ids = List.filled_by(3, _ => network.link(:miami, :dakar))
  expect network.assign(ids[0], over(north, 0), over(wide, shared))
  expect network.assign(ids[1], over(south, 0), over(wide, shared))
  expect network.assign(ids[2], over(wide, own), over(north, 1))

  before = copy network
  expect network.resize(wide.id, strands) == (strands >= 2)
  if strands < 2 {
    expect network == before
    return
  }

  [first, second, third] = network.connections.values() else panic("there are three")
  expect first.backup == second.backup and first.backup[0].cable == Cable { ..wide, strands }
  (now_shared, now_own) = (first.backup[0].strand, third.working[0].strand)
  expect now_shared != now_own and max(now_shared, now_own) < strands
  expect (first.working, third.backup) == (over(north, 0), over(north, 1))
  if max(shared, own) < strands { expect (now_shared, now_own) == (shared, own) }
}

// Each connection's working route and backup, as the ids of cables and the numbers of strands.
fn strands_held(network: Network) -> List<List<List<(Int, Int)>>> {
  network.connections.values()
    .map(it => [it.working, it.backup].map(route => route.map(leg => (leg.cable.id, leg.strand))))
}

fn standings(network: Network) -> List<routes.Standing> {
  network.connections.values().map(it => it.standing())
}

test "a moved cable keeps its place and its connections, working or reserved" {
  (before, id) = (sharing_a_spare().0, each(0..3))
  var network = copy before
  network.move_cable(id, [:tyro, :hayes])
  expect network.cables.values() == before.cables.values()
    .map(it => if it.id == id { Cable { ..it, trenches: [:tyro, :hayes] } } else { it })
  expect strands_held(network) == strands_held(before)
  for _, it in network.connections {
    expect (it.working + it.backup).all(leg => leg.cable == network.cables[leg.cable.id])
  }
}

test "a backup is given up if a move puts it in a trench with its working route" {
  var network = sharing_a_spare().0
  if each(true, false) { network.move_cable(0, [:vema]) } else { network.move_cable(2, [:faraday]) }
  expect standings(network) == [:exposed, :protected]
  expect strands_held(network) == [[[(0, 1)], []], [[(1, 1)], [(2, 1)]]]
}

test "if one cut would call on a shared strand twice, the one on the moved cable gives way" {
  var network = sharing_a_spare().0
  id = each(0, 1)
  network.move_cable(id, [:faraday, :kane])
  expect standings(network)[id] == :exposed and standings(network)[1 - id] == :protected
}

test "nobody gives way to a backup that has to be given up anyway" {
  var network = Network()
  ids = [
    network.lay(:miami, :dakar, [:faraday], 2),
    network.lay(:miami, :azores, [:vema], 2),
    network.lay(:azores, :dakar, [:tyro], 2),
    network.lay(:dakar, :azores, [:kane], 2),
  ]
  [moved, shared, onward, direct] = ids.map(id => copy network.cables[id]) else panic("there are 4")
  back = Leg { cable: moved, strand: 1, is_forward: false }
  (first, second) = (network.link(:miami, :dakar), network.link(:dakar, :azores))
  expect network.assign(first, over(moved, 0), over(shared, 0) + over(onward, 0))
  expect network.assign(second, over(direct, 0), [back] + over(shared, 0))

  // Both now work in the Kane, but the second one's backup lies there too.
  network.move_cable(moved.id, [:kane])
  expect standings(network) == [:protected, :exposed]
}
