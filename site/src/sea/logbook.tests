import random
import ../rules/planner
import ./crowds
import ./opening

test "a network comes back from its text with the same routes and strands" (seed: u16) {
  set_time_limit(2m)
  var rng = random.new(seed)
  var network = crowds.of_cables(1 + rng.below(30), edit rng)
  for cable in network.cables.values() {
    if Order.link(cable.from, cable.to).refusal(network) is none {
      _ = network.link(cable.from, cable.to)
    }
  }

  planner.plan(edit network)
  expect json.decode<Logbook>(json.encode(Logbook(network))).rebuild() == network

  // This leaves a gap in the ids, which rebuilding closes.
  network.raise(rng.below(network.cables.size))
  expect Logbook(network).rebuild().map(it => Logbook(it)) == Logbook(network)
}

test "a logbook that breaks a rule is refused" {
  var book = Logbook(opening.network())
  expect book.rebuild() is not none
  match each(0..8) {
    0 => book.connections[0].backup = book.connections[0].working
    1 => book.connections[0].working[0].strand = 4
    2 => book.connections[0].working[0].cable = -1
    3 => book.connections.push(LoggedConnection {
      from: :miami,
      to: :miami,
      working: [],
      backup: [],
    })
    4 => book.connections.push(LoggedConnection { ..book.connections[0], working: [], backup: [] })
    5 => book.cables[12].trenches = [:maury, :flemish]
    6 => book.cables.push(LoggedCable {
      from: :miami,
      to: :bahama,
      trenches: [:providence],
      strands: 2,
    })
    else => book.cables.extend(List.filled(18, book.cables[0]))
  }

  expect book.rebuild() is none
}
