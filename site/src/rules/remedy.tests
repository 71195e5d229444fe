import random
import ./atlas { Place, Trench }
import ./model
import ./planner
import ./routes { Course, Leg, StrandCount }

// Lays a cable, and has a connection work on each of its strands.
fn lay_full(
  edit network: Network,
  from: Place,
  to: Place,
  course: Course,
  strands: StrandCount,
) -> Int {
  id = network.lay(from, to, course, strands)
  cable = copy network.cables[id]
  for strand in 0..strands {
    expect network.assign(network.link(from, to), [Leg { cable, strand, is_forward: true }], [])
  }

  id
}

fn named(network: Network, id: Int) -> List<Int> {
  remedy_for(network, id).map(it => it.cables.map(cable => cable.id)) else []
}

test "a tie goes to the cable that needs no twin, but a shorter one wins even if it does" {
  var network = Network()
  counts: List<StrandCount> = each([6, 4], [4, 6])
  tied = counts.map(strands => lay_full(edit network, :miami, :dakar, [:hudson, :kane], strands))
  id = network.link(:miami, :dakar)
  expect named(network, id) == [tied[if counts[0] == 4 { 0 } else { 1 }]]

  short = lay_full(edit network, :miami, :dakar, [:hudson], 6)
  expect named(network, id) == [short]
  expect remedy_for(network, id)?.twins() == 1
}

test "a remedy protects a connection if it can, though less would route it" {
  var network = Network()
  north = lay_full(edit network, :miami, :dakar, [:hudson], 2)
  id = network.link(:miami, :dakar)
  expect remedy_for(network, id)?.promised == Standing.exposed

  south = lay_full(edit network, :miami, :dakar, [:vema], 2)
  expect remedy_for(network, id)?.promised == Standing.protected
  expect named(network, id) == [north, south]
}

// Five cities, with more connections than their cables have room for.
fn crowded(edit rng: random.Rng) -> Network {
  var network = Network()
  trenches = 6 + rng.below(30)
  for step in 0..26 {
    first = rng.below(5)
    (from, to) = (atlas.cities[first], atlas.cities[(first + 1 + rng.below(4)) % 5])
    if step >= 8 {
      _ = network.link(from, to)
    } else if rng.below(5) == 0 and network.cables.values().last() is some(last) {
      _ = lay_full(edit network, last.from, last.to, last.trenches, 6)
    } else {
      course = List.filled_by(1 + rng.below(2), _ => Trench.all[rng.below(trenches)])
      _ = network.lay(from, to, course, 1 + rng.below(6))
    }

    planner.plan(edit network)
  }

  network
}

test "the remedy is the least of all the sets that would do" (seed: u16) {
  set_time_limit(2m)
  var rng = random.new(seed)
  network = crowded(edit rng)
  for id, connection in network.connections {
    found = remedy_for(network, id)
    to_protect = model.least_cost(network, id, true)
    least = to_protect else (model.least_cost(network, id, false) else (0, 0))
    expect (found is none) == (least == (0, 0))
    remedy = found else continue
    expect connection.backup.is_empty() and model.cost(remedy.cables) == least
    expect remedy.promised == (if to_protect is none { :exposed } else { :protected })
    expect model.would_do(network, id, remedy.cables, to_protect is not none)
  }
}

// The page stands still during a search. A chain has the most routes that 30 cables can make, and
// with every cable full and in a trench of its own, few of them can be ruled out early.
test "the longest searches that 30 cables allow are quick" {
  var network = Network()
  counts: List<Int> = each([3, 3, 3, 3, 3, 3, 3, 3, 3, 3], [3, 3, 3, 3, 2, 2, 2, 2, 2, 2, 2, 2, 2])
  var wanted = List<Int>()
  for hop, count in counts {
    (from, to) = (atlas.cities[hop], atlas.cities[hop + 1])
    ids = List.filled_by(
      count,
      _ => lay_full(edit network, from, to, [Trench.all[network.cables.size]], 1),
    )
    wanted.extend(ids.sorted_by(id => network.cables[id].kilometers())[..2])
  }

  id = network.link(atlas.cities[0], atlas.cities[counts.size])
  for _ in 0..10 { expect named(network, id) == wanted.sorted() }
}
