import random
import ./atlas { Place }
import ./model { Ocean }
import ./routes { Course, Leg }

test "a backup avoids a second cable that lies in the working route's trench" {
  var network = Network()
  _ = network.lay(:new_york, :bermuda, [:baltimore, :hatteras], 4)
  _ = network.lay(:new_york, :bermuda, [:baltimore, :abaco, :nares, :sargasso], 4)
  id = network.link(:new_york, :bermuda)
  plan(edit network)
  expect network.connections[id].standing() == :exposed

  apart = network.lay(:bermuda, :new_york, [:kelvin, :hudson], 4)
  plan(edit network)
  expect network.connections[id].backup.map(leg => leg.cable.id) == [apart]
}

test "the shortest route is passed over if it would block every backup" {
  var network = Network()
  trap = network.lay(:miami, :dakar, [:blake, :cayar], 4)
  _ = network.lay(:miami, :dakar, [:blake, :romanche, :vema], 4)
  _ = network.lay(:miami, :dakar, [:cayar, :sierra_leone, :tyro], 4)
  id = network.link(:miami, :dakar)
  plan(edit network)
  expect network.connections[id].standing() == :protected
  expect network.connections[id].working.all(leg => leg.cable.id != trap)
}

test "a connection moves to a shorter cable, but not while that one is cut" {
  var network = Network()
  long = network.lay(:new_york, :bermuda, [:hudson, :sohm, :muir], 2)
  id = network.link(:new_york, :bermuda)
  plan(edit network)
  short = network.lay(:new_york, :bermuda, [:hudson, :kelvin], 2)
  plan(edit network, cuts: [:kelvin])
  expect network.connections[id].working[0].cable.id == long
  plan(edit network)
  expect network.connections[id].working[0].cable.id == short
}

test "a cut cable is still used for a first route, or for a backup" {
  var network = Network()
  _ = network.lay(:new_york, :bermuda, [:hudson, :kelvin], 2)
  id = network.link(:new_york, :bermuda)
  plan(edit network, cuts: [:kelvin])
  expect network.connections[id].standing() == :exposed

  _ = network.lay(:new_york, :bermuda, [:baltimore, :hatteras], 2)
  plan(edit network, cuts: [:kelvin, :hatteras])
  expect network.connections[id].standing() == :protected
}

test "raising a cut cable doesn't move traffic from its backup onto another cut cable" {
  var network = Network()
  raised = network.lay(:new_york, :bermuda, [:baltimore, :hatteras], 2)
  _ = network.lay(:new_york, :bermuda, [:hudson, :hatteras], 2)
  _ = network.lay(:new_york, :bermuda, [:hudson, :sohm, :muir], 2)
  id = network.link(:new_york, :bermuda)
  plan(edit network)
  expect Service(network, [:hatteras]).fate(id) == :on_backup

  network.raise(raised)
  plan(edit network, cuts: [:hatteras])
  expect Service(network, [:hatteras]).fate(id) == :working
}

test "under two cuts, a connection gains its backup without going dark, if it can" {
  var network = Network()
  _ = network.lay(:miami, :dakar, [:blake, :romanche, :tyro], 2)
  _ = network.lay(:miami, :dakar, [:blake, :vema], 2)
  id = network.link(:miami, :dakar)
  expect network.assign(id, [Leg { cable: network.cables[0], strand: 0, is_forward: true }], [])

  _ = network.lay(:miami, :dakar, [:kane], 2)
  plan(edit network, cuts: [:vema, :kane])
  expect network.connections[id].standing() == :protected
  expect Service(network, [:vema, :kane]).fate(id) == :working
}

test "a dark connection with no backup takes a longer cable that goes round the break" {
  var network = Network()
  _ = network.lay(:new_york, :bermuda, [:hudson, :kelvin], 2)
  id = network.link(:new_york, :bermuda)
  plan(edit network)
  _ = network.lay(:new_york, :bermuda, [:hudson, :sohm, :muir], 2)
  plan(edit network, cuts: [:kelvin])
  expect Service(network, [:kelvin]).fate(id) == :working
}

// The only safe pair is the two cables that are cut, so the connection can't be both lit now and
// protected afterward.
test "under two cuts, a lit connection waits for its backup until one is mended" {
  var network = Network()
  _ = network.lay(:miami, :dakar, [:blake, :cayar], 2)
  _ = network.lay(:miami, :dakar, [:blake, :romanche, :vema], 2)
  id = network.link(:miami, :dakar)
  cuts: List<Trench> = [:vema, :tyro]
  plan(edit network, cuts: cuts)
  expect Service(network, cuts).fate(id) == :working

  _ = network.lay(:miami, :dakar, [:cayar, :sierra_leone, :tyro], 2)
  plan(edit network, cuts: cuts)
  expect Service(network, cuts).fate(id) == :working
  expect network.connections[id].standing() == :exposed

  plan(edit network, cuts: [each(cuts)])
  for cut in cuts { expect not Service(network, [cut]).carrier(id).is_empty() }
}

test "a new link doesn't stay dark on a safe pair, if a whole route comes free in the same plan" {
  var network = Network()
  whole = network.lay(:miami, :dakar, [:blake, :vema], 1)
  _ = network.lay(:dakar, :lisbon, [:cayar], 1)
  (late, early) = (network.link(:miami, :dakar), network.link(:miami, :lisbon))
  detour = network.cables.values().map(cable => Leg { cable, strand: 0, is_forward: true })
  expect network.assign(early, detour, [])

  _ = network.lay(:miami, :dakar, [:blake, :kane], 1)
  _ = network.lay(:miami, :dakar, [:vema, :tyro], 1)
  _ = network.lay(:miami, :lisbon, [:pico], 1)
  plan(edit network, cuts: [:kane, :tyro])
  expect Service(network, [:kane, :tyro]).carrier(late).map(leg => leg.cable.id) == [whole]
}

test "connections round a ring of two-strand cables all share the second strand" {
  var network = Network()
  ring: List<(Place, Place, Course)> = [
    (:new_york, :bermuda, [:hudson, :kelvin]),
    (:bermuda, :miami, [:sargasso, :nares, :providence]),
    (:miami, :new_york, [:blake, :baltimore]),
  ]

  for (from, to, course) in ring { _ = network.lay(from, to, course, 2) }
  for (from, to, _) in ring { _ = network.link(from, to) }
  plan(edit network)
  expect network.connections.all((_, connection) => connection.standing() == :protected)

  late = network.link(:miami, :bermuda)
  plan(edit network)
  expect network.connections[late].standing() == :unrouted
}

// ## Against a search of every pair of routes

// Four cities and seven trenches make for crowded networks, where sharing matters.
fn change_at_random(edit network: Network, edit rng: random.Rng) {
  (from, to) = (Place.all[rng.below(4)], Place.all[rng.below(4)])
  course: Course = [Trench.all[rng.below(7)], Trench.all[rng.below(7)]]
  strands = if rng.below(4) == 0 { 1 } else { 2 }
  match rng.below(10) {
    0..=4 => if from != to and network.cables.size < 7 {
      _ = network.lay(from, to, course, strands)
    }
    5..=7 => if from != to { _ = network.link(from, to) }
    8 => if network.cables.keys().get(rng.below(7)) is some(id) { network.raise(id) }
    else => if network.connections.keys().get(rng.below(7)) is some(id) { network.unlink(id) }
  }
}

fn every_route(network: Network, from: Place, to: Place, visited: [Place]) -> List<List<Leg>> {
  if from == to { return [[]] }
  var found = List<List<Leg>>()
  for _, cable in network.cables {
    for strand in 0..cable.strands {
      leg = Leg { cable, strand, is_forward: cable.from == from }
      if leg.from() != from or visited.has(leg.to()) { continue }
      for rest in every_route(network, leg.to(), to, visited + [from]) { found.push([leg] + rest) }
    }
  }

  found
}

fn accepts(network: Network, id: Int, working: List<Leg>, backup: List<Leg>) -> Bool {
  var trial = copy network
  trial.assign(id, working, backup)
}

fn expect_nothing_better(network: Network, id: Int) {
  connection = network.connections[id]
  all = every_route(network, connection.from, connection.to, [])
  for working in all.filter(route => accepts(network, id, route, [])) {
    expect connection.standing() != :unrouted
    if all.any(backup => accepts(network, id, working, backup)) {
      expect connection.standing() == :protected
      expect kilometers(connection.working) <= kilometers(working)
    }
  }
}

test "no connection is left without a route or a backup that the rules would allow" (seed: u16) {
  var network = Network(), rng = random.new(seed)
  for _ in 0..24 {
    change_at_random(edit network, edit rng)
    plan(edit network)
  }

  for id, _ in network.connections { expect_nothing_better(network, id) }
}

// ## Against a plain model, on larger networks and with trenches cut

fn has_lit_pair(service: Service, id: Int) -> Bool {
  busy = service.switched.flat_map(other => service.network.connections[other].backup)
  model.has_lit_pair(service.network, id, service.cuts, busy)
}

fn expect_best_choice(service: Service, id: Int, had_backup: Bool) {
  (connection, cuts) = (service.network.connections[id], service.cuts)
  (is_protected, is_dark) = (connection.standing() == :protected, service.carrier(id).is_empty())
  (open, safe) = model.choices(service.network, id)
  expect (connection.standing() == :unrouted) == open.is_empty()

  // It only waits for a backup while it's lit, and wouldn't be on any safe pair.
  if is_protected {
    expect not safe.is_empty()
  } else if not safe.is_empty() {
    expect not is_dark and not has_lit_pair(service, id)
  }

  // Unless it had a backup to keep, it's dark only if it would be whatever it took.
  if is_dark and not had_backup {
    expect open.all(way => model.is_cut(way, cuts)) and not has_lit_pair(service, id)
  }

  // It works on a longer way than it might only while a shortest one is cut.
  ways = if is_protected { safe } else { open }
  least = ways.map(model.length).min() else return
  if model.length(model.way_of(connection.working)) != least {
    expect ways.any(way => model.length(way) == least and model.is_cut(way, cuts))
  }
}

test "after each change, every connection has the best choice that the cuts allow" (seed: u16) {
  set_time_limit(2m)
  var network = Network(), rng = random.new(seed)
  ocean = Ocean(edit rng)
  for _ in 0..60 {
    ocean.change(edit network, edit rng)
    cuts = ocean.cuts(network, edit rng)
    planned = replanned(Service(network, cuts))
    for id, was in network.connections {
      expect_best_choice(planned, id, was.standing() == :protected)
    }

    network = planned.network
  }
}

// The connection has just lost its routes, or is new, and nobody else moves.
test "a connection isn't routed into the dark if any way is whole" (seed: u16) {
  set_time_limit(2m)
  var network = Network(), rng = random.new(seed)
  ocean = Ocean(edit rng)
  for _ in 0..40 {
    ocean.change(edit network, edit rng)
    plan(edit network)
    cuts = List.filled_by(1 + rng.below(3), _ => ocean.trench(edit rng))
    for id, _ in network.connections {
      if model.choices(network, id).0.all(way => model.is_cut(way, cuts)) { continue }

      var trial = copy network
      expect trial.assign(id, [], [])
      start = Service(trial, cuts)
      var planned = copy start
      expect improve(edit planned, id, start)
      expect (planned.network.connections[id].standing() == :protected) == has_lit_pair(start, id)
      expect planned.fate(id) is :working | :on_backup
    }
  }
}
