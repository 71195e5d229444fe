import ./atlas { Trench }
import ./routes { Leg }

fn cable_in(edit network: Network, trench: Trench) -> Cable {
  id = network.lay(:miami, :dakar, [trench], 4)
  network.cables[id]
}

test "a cable's strands are counted once each, however many backups share them" {
  var network = Network()
  north = cable_in(edit network, :faraday)
  south = cable_in(edit network, :kane)
  spare = cable_in(edit network, :vema)
  (first, second) = (network.link(:miami, :dakar), network.link(:miami, :dakar))
  reserve = [Leg { cable: spare, strand: 2, is_forward: true }]
  expect network.assign(first, [Leg { cable: north, strand: 0, is_forward: true }], reserve)
  expect network.assign(second, [Leg { cable: south, strand: 3, is_forward: true }], reserve)

  expect use_of(network, spare.id, 2) == :reserved([first, second])
  expect use_of(network, spare.id, 0) == :free
  expect use_of(network, south.id, 3) == :working(second)
  expect sharers_with(network, first) == [second]
  expect tally(network, spare) == Tally { working: 0, reserved: 1, backups: 2 }
  expect network.strands_in_use(spare) == [2] and network.strands_in_use(south) == [3]
  expect tally(network, north) == Tally { working: 1, reserved: 0, backups: 0 }
}
