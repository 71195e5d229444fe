// The page stands still during a search, so these tests are about time. Each takes well
// under a second, and runs out of time if the search tries every way along its chain of cities.

// Joins the city at `hop` to the next one.
fn join(edit network: Network, hop: Int, course: routes.Course) {
  _ = network.lay(atlas.cities[hop], atlas.cities[hop + 1], course, 6)
}

fn can_protect_ends(network: Network) -> Bool {
  Search(network, atlas.cities[0], atlas.cities[13]).protected() is not none
}

test "a lone cable that's one hop short of the far end is found quickly" {
  var network = Network()
  for hop, count in [3, 3, 3, 3, 3, 2, 2, 2, 2, 2, 2, 1, 2] {
    for _ in 0..count { join(edit network, hop, [Trench.all[network.cables.size]]) }
  }

  // Twenty orders make about this many searches, if there are 24 such connections.
  for _ in 0..1000 { expect not can_protect_ends(network) }
}

// One cable, two in the same trench, and three that meet in pairs.
const weak_spots: List<List<routes.Course>> = [
  [[:vema]],
  [[:vema, :ceara], [:vema, :amazon]],
  [[:vema, :ceara], [:ceara, :amazon], [:amazon, :vema]],
]

test "each kind of weak spot is found quickly, wherever it is and however many ways lead to it" {
  (weak_hop, courses) = (each(0..13), each(weak_spots))
  var network = Network()
  for hop in 0..13 {
    if hop == weak_hop {
      for course in courses { join(edit network, hop, course) }
    } else {
      for k in 0..4 { join(edit network, hop, [Trench.all[hop * 4 + k]]) }
    }
  }

  expect not can_protect_ends(network)
}
