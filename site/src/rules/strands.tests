import ./samples { cable_in, over }

test "a cable's strands are counted once each, however many backups share them" {
  var network = Network()
  north = cable_in(edit network, [:faraday], strands: 4)
  south = cable_in(edit network, [:kane], strands: 4)
  spare = cable_in(edit network, [:vema], strands: 4)
  (first, second) = (network.link(:miami, :dakar), network.link(:miami, :dakar))
  reserve = over(spare, 2)
  expect network.assign(first, over(north, 0), reserve)
  expect network.assign(second, over(south, 3), reserve)

  expect use_of(network, spare.id, 2) == :reserved([first, second])
  expect use_of(network, spare.id, 0) == :free
  expect use_of(network, south.id, 3) == :working(second)
  expect sharers_with(network, first) == [second]
  expect tally(network, spare) == Tally { working: 0, reserved: 1, backups: 2 }
  expect network.strands_in_use(spare) == [2] and network.strands_in_use(south) == [3]
  expect tally(network, north) == Tally { working: 1, reserved: 0, backups: 0 }
}
