import ./opening

test "two cables in one trench lie in it side by side" {
  network = opening.network()
  layout = Layout(network)
  sharing = network.cables.values().filter(cable => cable.trenches.has(:hudson))
  expect sharing.size == 2
  nearest = sharing.map(cable => {
    path = layout.lines[cable.id]
    path.at(path.approach(chart.bed(:hudson).middle()).along)
  })

  expect 1.2 < (nearest[0] - nearest[1]).length() < 2
  expect layout.cable_near(nearest[1], 1) == sharing[1].id
}

test "a traced route starts and ends at its cities" {
  network = opening.network()
  for _, connection in network.connections {
    path = Layout(network).trace(connection.working)
    expect (path.at(0) - chart.position(connection.from)).length() < 0.3
    expect (path.at(path.length()) - chart.position(connection.to)).length() < 0.3
  }
}
