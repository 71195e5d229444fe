// These tests give orders and make repairs while trenches are cut.
import random
import ../rules/atlas { Place, Trench }
import ../rules/exposure
import ../rules/model
import ../rules/network { Network }
import ../rules/routes { Course, kilometers, trenches_of }
import ./chart
import ./crowds
import ./line { Line }
import ./opening
import ./survey
import ./world { World }

fn cut(edit world: World, trenches: [Trench]) {
  for trench in trenches { world.cut(trench, chart.bed(trench).middle()) }
}

// The lengths of the first connection's working route, its backup, and whichever carries it.
fn lengths(world: World) -> (Int, Int, Int) {
  id = world.service.network.connections.keys()[0]
  connection = world.service.network.connections[id]
  carrier = world.service.carrier(id)
  (kilometers(connection.working), kilometers(connection.backup), kilometers(carrier))
}

// Of the cables to the Azores, only the one by Hayes and this one make a safe pair.
const by_nazare: Course = [:nazare, :tore, :gloria]

fn off_lisbon() -> World {
  var world = World(Network())
  world.lay(:lisbon, :azores, [:setubal, :gloria], 4)
  world.lay(:lisbon, :azores, [:setubal, :madeira, :hayes, :pico], 4)
  world.lay(:lisbon, :penzance, [:nazare, :whittard], 4)
  world
}

test "laying a cable doesn't put a running connection out for the sake of a backup" {
  var world = off_lisbon()
  world.link(:lisbon, :azores)
  cut(edit world, [:hayes, :nazare])
  world.lay(:lisbon, :azores, by_nazare, 4)
  expect lengths(world) == (1714, 0, 1714)
}

test "a new link takes a whole route, if its safe pair is cut" {
  var world = off_lisbon()
  world.lay(:lisbon, :azores, by_nazare, 4)
  cut(edit world, [:hayes, :nazare])
  world.link(:lisbon, :azores)
  expect lengths(world) == (1714, 0, 1714)
}

test "a connection whose cable is raised takes a whole route, if its safe pair is cut" {
  var world = off_lisbon()
  world.link(:lisbon, :azores)
  world.lay(:lisbon, :azores, [:setubal, :gloria], 4)
  cut(edit world, [:hayes, :nazare])
  world.lay(:lisbon, :azores, by_nazare, 4)
  world.raise(0)
  expect lengths(world) == (1714, 0, 1714)
}

test "unlinking doesn't put a running connection out for the sake of a backup" {
  var world = off_lisbon()
  world.lay(:penzance, :azores, [:whittard, :tore, :gloria], 1)
  world.link(:penzance, :azores)
  world.link(:lisbon, :azores)
  [removed, kept] = world.service.network.connections.keys() else panic("there are two")
  cut(edit world, [:hayes, :nazare])
  expect world.service.fate(kept) == :working

  world.unlink(removed)
  expect lengths(world) == (1714, 0, 1714)
}

test "a connection that waits for its backup gets it at the repair, and then its shortest route" {
  var world = off_lisbon()
  world.link(:lisbon, :azores)
  cut(edit world, [:hayes, :nazare])
  world.lay(:lisbon, :azores, by_nazare, 4)
  world.mend(:hayes)
  expect lengths(world) == (2501, 4418, 4418)
  world.mend(:nazare)
  expect lengths(world) == (2501, 4418, 2501)
}

const by_kelvin: Course = [:hudson, :kelvin]
const by_muir: Course = [:hudson, :sohm, :muir]

test "a repair brings a connection back from its detour" {
  var world = World(Network())
  world.lay(:new_york, :bermuda, by_kelvin, 4)
  world.link(:new_york, :bermuda)
  cut(edit world, [:kelvin])
  expect lengths(world) == (2234, 0, 0)
  world.lay(:new_york, :bermuda, by_muir, 4)
  expect lengths(world) == (3674, 0, 3674)
  world.mend(:kelvin)
  expect lengths(world) == (2234, 0, 2234)
}

test "with no order since the ocean was whole, cuts and repairs move no route" {
  var world = World(Network())
  for course in [by_kelvin, by_muir] { world.lay(:new_york, :bermuda, course, 4) }
  world.link(:new_york, :bermuda)
  cut(edit world, [:kelvin, :muir])
  world.mend(:muir)
  expect lengths(world) == (2234, 0, 0)
  world.mend(:kelvin)
  expect lengths(world) == (2234, 0, 2234)
}

// The younger connection got to the strand first, so serving them afresh would swap them.
test "a cable's new strands don't hand a shared one to the connection that was crowded out" {
  var world = World(opening.network())
  ids = world.service.network.connections.keys()
  cut(edit world, [:vema, :imarssuak])
  fates = ids.map(id => world.service.fate(id))
  expect fates[0] == :crowded_out(ids[2]) and fates[2] == :on_backup

  world.resize(2, each(2, 6))
  expect ids.map(id => world.service.fate(id)) == fates
  expect world.service.cuts == [:vema, :imarssuak]
}

test "changing a cable's strands is an order, so a dark connection goes round its break" {
  var world = World(Network())
  for course in [by_kelvin, by_muir] { world.lay(:new_york, :bermuda, course, 4) }
  world.link(:new_york, :bermuda)
  cut(edit world, [:kelvin])
  world.resize(each(0, 1), each(2, 6))
  expect lengths(world) == (3674, 0, 3674)
  world.mend(:kelvin)
  expect lengths(world) == (2234, 0, 2234)
}

// ## Random orders, cuts and repairs

// These are near each other, so their cables often share trenches and give a choice of routes.
const cities: List<Place> = [:lisbon, :azores, :penzance, :las_palmas]
const junctions: List<Place> = [:biscay, :madeira, :kings, :porcupine, :meteor, :pico]

// Returns false if the order that was drawn can't be given.
fn order_at_random(edit world: World, edit rng: random.Rng) -> Bool {
  network = copy world.service.network
  (from, to) = (cities[rng.below(4)], cities[rng.below(4)])
  match rng.below(11) {
    0..=3 if from != to and network.cables.size < 9 => {
      stroke = Line([from, junctions[rng.below(junctions.size)], to].map(chart.position))
      world.lay(from, to, survey.course(from, to, stroke), 2)
    }
    4..=5 if from != to and not network.links(from, to) => world.link(from, to)
    6 => world.raise(network.cables.keys().get(rng.below(9)) else return false)
    7 => world.unlink(network.connections.keys().get(rng.below(6)) else return false)
    8 => {
      cable = network.cables.values().get(rng.below(9)) else return false
      strands = 2 + 2 * rng.below(3)
      if network.strands_in_use(cable).size > strands { return false }
      world.resize(cable.id, strands)
    }
    9..=10 => {
      cable = network.cables.values().get(rng.below(9)) else return false
      return world.move_cable(cable.id, crowds.course_between(cable.from, cable.to, edit rng))
    }
    else => return false
  }

  true
}

fn expect_nobody_waits(network: Network) {
  for id, connection in network.connections {
    (open, safe) = model.choices(network, id)
    expect connection.backup.is_empty() == safe.is_empty()
    ways = if safe.is_empty() { open } else { safe }
    expect kilometers(connection.working) == (ways.map(model.length).min() else 0)
  }
}

test "a whole ocean has nobody waiting, and routes only move if an order has been given" (
  seed: u16,
) {
  set_time_limit(2m)
  var world = World(Network()), rng = random.new(seed), has_ordered = false
  world.has_trawlers = false
  for _ in 0..100 {
    before = copy world.service
    laid = Trench.all.filter(trench => before.network.has_cable_in(trench))
    match rng.below(10) {
      0..=4 => if order_at_random(edit world, edit rng) { has_ordered = true }
      5..=6 => if not laid.is_empty() { cut(edit world, [laid[rng.below(laid.size)]]) }
      7..=8 => if before.cuts.get(rng.below(2)) is some(trench) { world.mend(trench) }
      else => for _ in 0..8 { world.step(1) }
    }

    expect has_ordered or world.service.network == before.network
    if world.service.cuts.is_empty() {
      expect_nobody_waits(world.service.network)
      has_ordered = false
    }
  }
}

test "the cut that's named is the first along the route that really puts the traffic out" (
  seed: u16,
) {
  set_time_limit(2m)
  var world = World(opening.network()), rng = random.new(seed)
  laid = Trench.all.filter(trench => world.service.network.has_cable_in(trench))
  cut(edit world, List.filled_by(1 + rng.below(3), _ => laid[rng.below(laid.size)]))
  outcomes = Map.of(laid, trench => {
    var trial = copy world
    cut(edit trial, [trench])
    (trench, trial.service)
  })

  for id, connection in world.service.network.connections {
    if connection.backup.is_empty() { continue }
    fatal = trenches_of(world.service.carrier(id)).filter(it => outcomes[it].carrier(id).is_empty())
    expect exposure.fatal_cut(world.service, id) == fatal.first()
  }
}

test "a cut isn't named if it would also free the strand that's needed" {
  var world = World(opening.network())
  ids = world.service.network.connections.keys()
  cut(edit world, [:kane])
  (to_fortaleza, to_azores) = (ids[2], ids[4])
  expect exposure.fatal_cut(world.service, to_azores) == Trench.navidad
  expect exposure.fatal_cut(world.service, to_fortaleza) == Trench.anegada
}
