test "a 31st cable, a 25th connection and a second link between two cities are refused" {
  var network = Network()
  (cable, link) = (Order.lay(:miami, :dakar, [:vema], 2), Order.link(:miami, :dakar))
  for _ in 0..30 {
    expect cable.refusal(network) is none
    _ = network.lay(:miami, :dakar, [:vema], 2)
  }

  for _ in 0..24 {
    expect link.refusal(network) is none
    _ = network.link(:lisbon, :azores)
  }

  expect cable.refusal(network) == :too_many_cables
  expect link.refusal(network) == :too_many_connections
  expect Order.link(:azores, :lisbon).refusal(network) == :already_linked(:azores, :lisbon)
}
