import random
import ../rules/samples { route_in }
import ./crowds
import ./opening
import ./survey

// Drags an anchor straight across the middle of a trench.
fn rake(edit world: World, trench: Trench) {
  bed = chart.bed(trench)
  side = bed.heading(bed.length() / 2).perpendicular() * 2
  world.drag_anchor(bed.middle() - side, bed.middle() + side)
}

fn run_for(edit world: World, seconds: Int) {
  for _ in 0..seconds * 10 { world.step(0.1) }
}

test "an anchor cuts a trench that has cables, and leaves an empty one alone" {
  var world = World(opening.network())
  rake(edit world, :tyro)
  rake(edit world, :hudson)
  rake(edit world, :hudson)
  expect world.service.cuts == [:hudson]
}

test "one stroke cuts trenches in the order that it reaches them" {
  var world = World(opening.network())
  world.drag_anchor(shading.vec2(-30, -40), shading.vec2(-28, -54))
  expect world.service.cuts == [:faraday, :charlie_gibbs]
}

// The Titanic Canyon and the Flemish Pass meet at a sharp angle, so the outer lanes of one pass
// nearer to the bed of the other.
test "a cable at the edge of a crowded trench is cut in that trench, and not in its next one" {
  var network = Network()
  _ = network.lay(:new_york, :st_johns, [:hudson, :titanic, :flemish], 2)
  for _ in 0..2 {
    _ = network.lay(:new_york, :azores, [:hudson, :titanic, :milne, :pico], 6)
  }

  var world = World(network)
  bed = chart.bed(:titanic)
  along = bed.length() - 5
  side = bed.heading(along).perpendicular() * 1.9
  world.drag_anchor(bed.at(along) - side, bed.at(along) + side)
  expect world.service.cuts == [:titanic]
}

test "a stroke round a junction cuts each trench that has a cable there" (seed: u16) {
  set_time_limit(2m)
  var rng = random.new(seed)
  network = crowds.of_cables(1 + rng.below(30), edit rng)
  calm = World(network)
  for junction in Place.all.filter(place => not place.is_city()) {
    var world = copy calm
    ring = List.filled_by(
      25,
      k => chart.position(junction) + shading.direction(F32(k % 24) / 24 * 6.2832) * 4.5,
    )
    for k in 1..ring.size { world.drag_anchor(ring[k - 1], ring[k]) }
    for trench in Trench.all {
      if trench.from == junction or trench.to == junction {
        expect world.service.cuts.has(trench) == network.has_cable_in(trench)
      } else if world.service.cuts.has(trench) {
        // Another trench can only be cut if one of its lanes may come that near.
        expect ring.any(
          point => chart.bed(trench).approach(point).gap < layout.trench_width / 2 + 0.5
        )
      }
    }
  }
}

test "whichever trench is cut, the traffic of each protected connection moves clear of it" {
  for trench in Trench.all {
    var world = World(opening.network())
    rake(edit world, trench)
    for id, connection in world.service.network.connections {
      if connection.standing() != :protected or world.breaks.is_empty() { continue }
      expect world.streams[id].is_lit
      expect world.streams[id].to.all(point => (point - world.breaks[0].at).length() > 1.5)
    }
  }
}

test "traffic that's on a shared strand keeps it, even against an older connection" {
  var world = World(opening.network())
  ids = world.service.network.connections.keys()
  (to_penzance, to_fortaleza) = (ids[0], ids[2])
  rake(edit world, :vema)
  rake(edit world, :imarssuak)
  expect world.service.fate(to_fortaleza) == :on_backup
  expect world.service.fate(to_penzance) == :crowded_out(to_fortaleza)
}

test "traffic that's on a shared strand keeps it against a connection that's given a new backup" {
  var network = Network()
  courses: List<Course> = [[:faraday], [:faraday], [:kane], [:blake], [:vema], [:tyro, :romanche]]
  laid = courses.map(course => route_in(edit network, course, strands: 1))
  [raised, _, south, west, short, long] = laid else panic("six")
  [mover, holder, idler] = List.filled_by(3, _ => network.link(:miami, :dakar)) else panic("three")
  expect network.assign(mover, raised, long) and network.assign(idler, west, long)
  expect network.assign(holder, south, short)

  var world = World(network)
  for trench in [Trench.faraday, :kane] { world.cut(trench, chart.bed(trench).middle()) }
  expect world.service.switched == [mover, holder]

  // The mover takes the long backup while there is one, since it would be dark on the short one.
  (lost, backup) = each((raised, long), (long, short))
  world.raise(lost[0].cable.id)
  expect world.service.network.connections[mover].backup == backup
  expect world.service.fate(holder) == :on_backup
  expect world.service.fate(mover)
    == (if backup == long { :on_backup } else { :crowded_out(holder) })
}

test "a ship mends the break, unless the ships are held in port" {
  var world = World(opening.network())
  before = world.streams.values().map(it => it.to)
  world.sends_repair_ships = false
  rake(edit world, :hudson)
  run_for(edit world, 30)
  expect world.service.cuts == [:hudson] and world.streams.values().map(it => it.to) != before

  world.sends_repair_ships = true
  run_for(edit world, 16)
  expect world.service.cuts.is_empty() and world.streams.values().map(it => it.to) == before
}

test "left alone, trawlers cut one trench at a time, and no protected connection goes dark" {
  var world = World(opening.network()), ever_cut = Set<Trench>()
  for _ in 0..6000 {
    world.step(0.1)
    expect world.service.cuts.size <= 1
    for trench in world.service.cuts { _ = ever_cut.add(trench) }
    expect world.streams.all((id, flow) => flow.is_lit or world.exposures.has(id))
  }

  expect ever_cut.size >= 5
}

test "a trawler cuts just one trench, however crowded the ocean is" (seed: u16) {
  set_time_limit(2m)
  var rng = random.new(seed)
  var world = World(crowds.of_cables(30, edit rng))
  for _, cable in copy world.service.network.cables {
    if world.service.network.connections.size < 12 { world.link(cable.from, cable.to) }
  }

  world.sends_repair_ships = false
  for _ in 0..20 {
    run_for(edit world, 20)
    expect world.fleet.at_sea is none and world.service.cuts.size == 1
    world.mend(world.service.cuts[0])
  }
}

test "a trawler that has set out doesn't turn a person's one cut into two" {
  var world = World(opening.network())
  run_for(edit world, 11)
  expect world.fleet.at_sea is not none
  rake(edit world, :hudson)
  run_for(edit world, 8)
  expect world.service.cuts == [:hudson]
}

test "no trawler sets out while they're held off, and that time doesn't count as calm" {
  var world = World(opening.network())
  for _ in 0..300 {
    world.step(0.1, holds_off_trawlers: true)
    expect world.fleet.at_sea is none
  }

  run_for(edit world, 9)
  expect world.fleet.at_sea is none
  run_for(edit world, 2)
  expect world.fleet.at_sea is not none
}

test "a trawler's anchor is hauled in just while it's held off, or another trench is cut" {
  var world = World(opening.network())
  run_for(edit world, 11)
  for is_held_off in [true, false] {
    world.step(0.1, holds_off_trawlers: is_held_off)
    expect world.fleet.at_sea?.has_anchor_out == not is_held_off
  }

  rake(edit world, :hudson)
  world.step(0.1)
  expect world.fleet.at_sea?.has_anchor_out == false
}

test "whenever a person cuts, the passing of time never adds a second break" (seed: u16) {
  set_time_limit(2m)
  var world = World(opening.network()), rng = random.new(seed)
  for _ in 0..1200 {
    if rng.below(150) == 0 { rake(edit world, Trench.all[rng.below(Trench.all.size)]) }
    before = copy world.service.cuts
    world.step(0.1)
    expect world.service.cuts.size <= 1 or world.service.cuts.all(it => before.has(it))
  }
}

test "no trawler comes if they're turned off, or to an empty ocean" {
  var guarded = World(opening.network()), empty = World(Network())
  guarded.has_trawlers = false
  for _ in 0..60 {
    run_for(edit guarded, 1)
    run_for(edit empty, 1)
    expect guarded.fleet.at_sea is none and empty.fleet.at_sea is none
  }
}

fn play_at_random(edit world: World, edit rng: random.Rng) {
  network = copy world.service.network
  (from, to) = (atlas.cities[rng.below(14)], atlas.cities[rng.below(14)])
  match rng.below(14) {
    0..=3 => if from != to and network.cables.size < 30 {
      world.lay(from, to, survey.course(from, to), rng.below(3) * 2 + 2)
    }
    4..=6 => if from != to and network.connections.size < 24 { world.link(from, to) }
    7 => if network.cables.keys().get(rng.below(40)) is some(id) { world.raise(id) }
    8 => if network.connections.keys().get(rng.below(40)) is some(id) { world.unlink(id) }
    9 => world.drag_anchor(chart.position(from), chart.position(to))
    10..=11 => if network.cables.values().get(rng.below(20)) is some(cable) {
      _ = world.move_cable(cable.id, crowds.course_between(cable.from, cable.to, edit rng))
    }
    else => run_for(edit world, 4)
  }
}

test "whatever is done, the traffic that's drawn is the traffic that's carried" {
  set_time_limit(5m)
  var world = World(opening.network()), rng = random.new(each(0..4))
  for _ in 0..90 {
    play_at_random(edit world, edit rng)
    network = world.service.network
    expect world.streams.keys() == network.connections.keys()
    expect world.breaks.map(it => it.trench) == world.service.cuts
    expect world.layout == Layout(network)
    for id, connection in network.connections {
      route = world.service.carrier(id)
      expect world.exposures.has(id) == (connection.standing() == :exposed)
      expect world.exposures.get(id) == exposure.exposure_of(network, connection)
      expect world.streams[id].is_lit == not route.is_empty()
      expect route.is_empty()
        or world.streams[id].to == world.layout.trace(route).spaced(stream.path_size)
    }
  }
}

test "starting over leaves no break or stream behind, though the ids are used again" {
  var world = World(opening.network())
  world.unlink(world.service.network.connections.keys()[0])
  world.link(:bermuda, :miami)
  rake(edit world, :hudson)
  world.start_over(opening.network())
  expect world.service.cuts.is_empty() and world.streams == World(opening.network()).streams
}
