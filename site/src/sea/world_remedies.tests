// These tests carry out remedies, in oceans that a person could have made.
import random
import ../rules/atlas { Place }
import ../rules/model
import ../rules/network { Network }
import ../rules/remedy { remedy_for, remedy_once_mended }
import ../rules/routes { Standing }
import ./chart
import ./crowds
import ./opening
import ./world { World }

// Returns the new connection's id.
fn link(edit world: World, from: Place, to: Place) -> Int {
  world.link(from, to)
  world.service.network.connections.keys().last() else panic("it was just linked")
}

fn standings(world: World, ids: [Int]) -> List<Standing> {
  ids.map(id => world.service.network.connections[id].standing())
}

test "a remedy's connection has first call on the strands, and nobody has after a change by hand" {
  var world = World(opening.network())
  ids = [link(edit world, :azores, :lisbon), link(edit world, :dakar, :lisbon)]
  var by_hand = copy world
  by_hand.resize(0, 6)
  expect standings(by_hand, ids) == [:protected, :exposed]

  world.supply(remedy_for(world.service.network, ids[1]) else panic("it has one"))
  expect standings(world, ids)[1] == :protected
  expect world.service.network.cables == by_hand.service.network.cables
}

test "a remedy isn't carried out while a trench is cut" {
  var world = World(opening.network())
  id = link(edit world, :azores, :lisbon)
  world.cut(:kane, chart.bed(:kane).middle())
  before = copy world.service.network
  world.supply(remedy_for(before, id) else panic("it has one"))
  expect world.service.network == before
}

// Each link is an order of its own, so the connections are planned after each.
fn link_at_random(edit world: World, count: Int, edit rng: random.Rng) {
  while world.service.network.connections.size < count {
    (from, to) = crowds.unlinked_cities(world.service.network, edit rng)
    world.link(from, to)
  }
}

test "every remedy keeps its promise, changes just its cables, and costs nobody anything" (
  seed: u16,
) {
  set_time_limit(2m)
  var rng = random.new(seed)
  var world = World(if seed % 2 == 0 { opening.network() } else { crowds.of_cables(20, edit rng) })
  link_at_random(edit world, 18, edit rng)
  for id in world.service.network.connections.keys().reversed() {
    before = copy world.service.network
    remedy = remedy_for(before, id) else continue
    world.supply(remedy)

    after = world.service.network
    expect after.connections[id].standing() == remedy.promised and remedy_for(after, id) is none
    expect after.cables.values() == model.with_more_strands(before, remedy.cables).cables.values()
    for other, was in before.connections {
      expect Int(after.connections[other].standing()) <= Int(was.standing())
    }
  }
}

// Every way from New York lies in the Hudson Canyon, so nobody has a backup.
test "strands that a detour has taken aren't named, since the repair will free them" {
  var world = World(Network())
  world.lay(:new_york, :bermuda, [:hudson, :kelvin], 2)
  world.lay(:new_york, :miami, [:hudson, :sohm, :atlantis, :kane, :nares, :providence], 1)
  world.lay(:miami, :bermuda, [:blake, :hatteras], 1)
  world.cut(:kelvin, chart.bed(:kelvin).middle())
  _ = link(edit world, :new_york, :bermuda)
  id = link(edit world, :new_york, :miami)
  expect standings(world, [id]) == [:unrouted]
  expect remedy_for(world.service.network, id) is not none
  expect remedy_once_mended(world.service.network, id) is none

  world.mend(:kelvin)
  expect standings(world, [id]) == [:exposed]
}

test "a remedy that's named in a broken ocean is the one that's there after the repair" (
  seed: u16,
) {
  set_time_limit(2m)
  var rng = random.new(seed), world = World(crowds.of_cables(16, edit rng))
  link_at_random(edit world, 4, edit rng)
  trench = world.service.network.cables[rng.below(16)].trenches[0]
  world.cut(trench, chart.bed(trench).middle())
  link_at_random(edit world, 12, edit rng)

  broken = copy world.service.network
  waits = world.exposures.keys().filter(id => world.exposures[id].cause == :repair)
  world.mend(trench)
  for id, _ in broken.connections {
    expect remedy_once_mended(broken, id)
      == (if waits.has(id) { none } else { remedy_for(world.service.network, id) })
  }
}
