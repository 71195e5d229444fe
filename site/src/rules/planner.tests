import random
import ./atlas { Place }
import ./model { Ocean }
import ./routes { Course, Leg }

test "a backup avoids a second cable that lies in the working route's trench" {
  var network = Network()
  _ = network.lay(:new_york, :bermuda, [:baltimore, :hatteras], 4)
  _ = network.lay(:new_york, :bermuda, [:baltimore, :abaco, :nares, :sargasso], 4)
  id = network.link(:new_york, :bermuda)
  plan(edit network)
  expect network.connections[id].standing() == :exposed

  apart = network.lay(:bermuda, :new_york, [:kelvin, :hudson], 4)
  plan(edit network)
  expect network.connections[id].backup.map(leg => leg.cable.id) == [apart]
}

test "the shortest route is passed over if it would block every backup" {
  var network = Network()
  trap = network.lay(:miami, :dakar, [:blake, :cayar], 4)
  _ = network.lay(:miami, :dakar, [:blake, :romanche, :vema], 4)
  _ = network.lay(:miami, :dakar, [:cayar, :sierra_leone, :tyro], 4)
  id = network.link(:miami, :dakar)
  plan(edit network)
  expect network.connections[id].standing() == :protected
  expect network.connections[id].working.all(leg => leg.cable.id != trap)
}

test "a connection moves to a shorter cable, but not while that one is cut" {
  var network = Network()
  long = network.lay(:new_york, :bermuda, [:hudson, :sohm, :muir], 2)
  id = network.link(:new_york, :bermuda)
  plan(edit network)
  short = network.lay(:new_york, :bermuda, [:hudson, :kelvin], 2)
  plan(edit network, cuts: [:kelvin])
  expect network.connections[id].working[0].cable.id == long
  plan(edit network)
  expect network.connections[id].working[0].cable.id == short
}

test "a cut cable is still used for a first route, or for a backup" {
  var network = Network()
  _ = network.lay(:new_york, :bermuda, [:hudson, :kelvin], 2)
  id = network.link(:new_york, :bermuda)
  plan(edit network, cuts: [:kelvin])
  expect network.connections[id].standing() == :exposed

  _ = network.lay(:new_york, :bermuda, [:baltimore, :hatteras], 2)
  plan(edit network, cuts: [:kelvin, :hatteras])
  expect network.connections[id].standing() == :protected
}

test "raising a cut cable doesn't move traffic from its backup onto another cut cable" {
  var network = Network()
  raised = network.lay(:new_york, :bermuda, [:baltimore, :hatteras], 2)
  _ = network.lay(:new_york, :bermuda, [:hudson, :hatteras], 2)
  _ = network.lay(:new_york, :bermuda, [:hudson, :sohm, :muir], 2)
  id = network.link(:new_york, :bermuda)
  plan(edit network)
  expect Service(network, [:hatteras]).fate(id) == :on_backup

  network.raise(raised)
  plan(edit network, cuts: [:hatteras])
  expect Service(network, [:hatteras]).fate(id) == :working
}

test "under two cuts, a connection gains its backup without going dark, if it can" {
  var network = Network()
  _ = network.lay(:miami, :dakar, [:blake, :romanche, :tyro], 2)
  _ = network.lay(:miami, :dakar, [:blake, :vema], 2)
  id = network.link(:miami, :dakar)
  expect network.assign(id, [Leg { cable: network.cables[0], strand: 0, is_forward: true }], [])

  _ = network.lay(:miami, :dakar, [:kane], 2)
  plan(edit network, cuts: [:vema, :kane])
  expect network.connections[id].standing() == :protected
  expect Service(network, [:vema, :kane]).fate(id) == :working
}

test "a dark connection with no backup takes a longer cable that goes round the break" {
  var network = Network()
  _ = network.lay(:new_york, :bermuda, [:hudson, :kelvin], 2)
  id = network.link(:new_york, :bermuda)
  plan(edit network)
  _ = network.lay(:new_york, :bermuda, [:hudson, :sohm, :muir], 2)
  plan(edit network, cuts: [:kelvin])
  expect Service(network, [:kelvin]).fate(id) == :working
}

// Here the only safe pair is the two cables that are cut, so the connection can't be both lit now
// and protected afterward. README.md has this as an open question.
test "under two cuts, a lit connection may go dark until one is mended, to gain a backup" {
  var network = Network()
  _ = network.lay(:miami, :dakar, [:blake, :cayar], 2)
  _ = network.lay(:miami, :dakar, [:blake, :romanche, :vema], 2)
  id = network.link(:miami, :dakar)
  cuts: List<Trench> = [:vema, :tyro]
  plan(edit network, cuts: cuts)
  expect Service(network, cuts).fate(id) == :working

  _ = network.lay(:miami, :dakar, [:cayar, :sierra_leone, :tyro], 2)
  plan(edit network, cuts: cuts)
  expect Service(network, cuts).fate(id) == :cut_off
  for cut in cuts { expect not Service(network, [cut]).carrier(id).is_empty() }
}

test "connections round a ring of two-strand cables all share the second strand" {
  var network = Network()
  ring: List<(Place, Place, Course)> = [
    (:new_york, :bermuda, [:hudson, :kelvin]),
    (:bermuda, :miami, [:sargasso, :nares, :providence]),
    (:miami, :new_york, [:blake, :baltimore]),
  ]

  for (from, to, course) in ring { _ = network.lay(from, to, course, 2) }
  for (from, to, _) in ring { _ = network.link(from, to) }
  plan(edit network)
  expect network.connections.all((_, connection) => connection.standing() == :protected)

  late = network.link(:miami, :bermuda)
  plan(edit network)
  expect network.connections[late].standing() == :waiting
}

// ## Against a search of every pair of routes

// Four cities and seven trenches make for crowded networks, where sharing matters.
fn change_at_random(edit network: Network, edit rng: random.Rng) {
  (from, to) = (Place.all[rng.below(4)], Place.all[rng.below(4)])
  course: Course = [Trench.all[rng.below(7)], Trench.all[rng.below(7)]]
  strands = if rng.below(4) == 0 { 1 } else { 2 }
  match rng.below(10) {
    0..=4 => if from != to and network.cables.size < 7 {
      _ = network.lay(from, to, course, strands)
    }
    5..=7 => if from != to { _ = network.link(from, to) }
    8 => if network.cables.keys().get(rng.below(7)) is some(id) { network.raise(id) }
    else => if network.connections.keys().get(rng.below(7)) is some(id) { network.unlink(id) }
  }
}

fn every_route(network: Network, from: Place, to: Place, visited: [Place]) -> List<List<Leg>> {
  if from == to { return [[]] }
  var found = List<List<Leg>>()
  for _, cable in network.cables {
    for strand in 0..cable.strands {
      leg = Leg { cable, strand, is_forward: cable.from == from }
      if leg.from() != from or visited.has(leg.to()) { continue }
      for rest in every_route(network, leg.to(), to, visited + [from]) { found.push([leg] + rest) }
    }
  }

  found
}

fn accepts(network: Network, id: Int, working: List<Leg>, backup: List<Leg>) -> Bool {
  var trial = copy network
  trial.assign(id, working, backup)
}

fn expect_nothing_better(network: Network, id: Int) {
  connection = network.connections[id]
  all = every_route(network, connection.from, connection.to, [])
  for working in all.filter(route => accepts(network, id, route, [])) {
    expect connection.standing() != :waiting
    if all.any(backup => accepts(network, id, working, backup)) {
      expect connection.standing() == :protected
      expect kilometers(connection.working) <= kilometers(working)
    }
  }
}

test "no connection is left without a route or a backup that the rules would allow" (seed: u16) {
  var network = Network(), rng = random.new(seed)
  for _ in 0..24 {
    change_at_random(edit network, edit rng)
    plan(edit network)
  }

  for id, _ in network.connections { expect_nothing_better(network, id) }
}

// ## Against a plain model, on larger networks and with trenches cut

fn expect_best_choice(network: Network, id: Int, cuts: [Trench]) {
  connection = network.connections[id]
  (open, safe) = model.choices(network, id)
  expect (connection.standing() == :waiting) == open.is_empty()
  expect (connection.standing() == :protected) == not safe.is_empty()

  // With no backup to fall back on, it stays on a cut route only if every way is cut.
  if safe.is_empty() and cuts.any(it => model.lies_in(model.way_of(connection.working), it)) {
    expect open.all(way => cuts.any(it => model.lies_in(way, it)))
  }

  // It works on a longer way than it might only while a shortest one is cut.
  ways = if safe.is_empty() { open } else { safe }
  least = ways.map(model.length).min() else return
  if model.length(model.way_of(connection.working)) != least {
    expect ways.any(way => model.length(way) == least and cuts.any(it => model.lies_in(way, it)))
  }
}

test "after each change, every connection has the best choice that the cuts allow" (seed: u16) {
  set_time_limit(2m)
  var network = Network(), rng = random.new(seed)
  ocean = Ocean(edit rng)
  for _ in 0..60 {
    ocean.change(edit network, edit rng)
    cuts = List.filled_by(rng.below(4), _ => ocean.trench(edit rng))
    plan(edit network, cuts: cuts)
    for id, _ in network.connections { expect_best_choice(network, id, cuts) }
  }
}

// The connection has just lost its routes, or is new, and nobody else moves.
test "a connection isn't routed into the dark if a way that's as safe is whole" (seed: u16) {
  set_time_limit(2m)
  var network = Network(), rng = random.new(seed)
  ocean = Ocean(edit rng)
  for _ in 0..40 {
    ocean.change(edit network, edit rng)
    plan(edit network)
    cuts = List.filled_by(1 + rng.below(3), _ => ocean.trench(edit rng))
    for id, _ in network.connections {
      (open, safe) = model.choices(network, id)
      ways = if safe.is_empty() { open } else { safe }
      if ways.all(way => cuts.any(it => model.lies_in(way, it))) { continue }

      var trial = copy network
      expect trial.assign(id, [], []) and improve(edit trial, id, cuts)
      expect (trial.connections[id].standing() == :protected) == not safe.is_empty()
      expect Service(trial, cuts).fate(id) is :working | :on_backup
    }
  }
}
