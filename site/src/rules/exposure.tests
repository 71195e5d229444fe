import random
import ./model { Ocean }
import ./planner
import ./routes { Course }

// Lays a cable of one strand on each course, and links its ends `links` times.
fn first_exposure(courses: [Course], links: Int = 1) -> Exposure? {
  var network = Network()
  for course in courses { _ = network.lay(:miami, :dakar, course, 1) }
  ids = List.filled_by(links, _ => network.link(:miami, :dakar))
  planner.plan(edit network)
  exposure_of(network, network.connections[ids[links - 1]])
}

test "a protected connection isn't exposed, and nor is one with no route" {
  expect first_exposure([[:blake], [:kane]]) is none
  expect first_exposure([]) is none
}

test "the trench that every cable lies in is the one that's shown" {
  expect first_exposure([[:blake, :kane, :cayar], [:providence, :kane, :gambia]])
    == Exposure { trench: :kane, cause: :bottleneck }
}

test "a full cable is told apart from a missing one" {
  expect first_exposure([[:blake], [:blake, :kane], [:kane, :vema, :tyro]], links: 2)?.cause
    == Cause.no_room
}

test "three cables that meet in pairs have no bottleneck, and no safe pair either" {
  expect first_exposure([[:blake, :kane], [:kane, :vema], [:vema, :blake]])?.cause
    == Cause.entangled
}

// Works the cause out from every way between the cities, and checks the trench that's shown.
fn expect_true_reason(network: Network, id: Int, found: Exposure) {
  connection = network.connections[id]
  cables = network.cables.values()
  ways = model.every_way(cables, connection.from, connection.to)
  bottlenecks = Trench.all.filter(trench => ways.all(way => model.lies_in(way, trench)))
  if not bottlenecks.is_empty() {
    expect found.cause == :bottleneck and bottlenecks.has(found.trench)
    return
  }

  has_safe_pair = ways.any(a => ways.any(b => not model.meet(a, b)))
  if model.choices(network, id).1.is_empty() {
    expect found.cause == (if has_safe_pair { Cause.no_room } else { :entangled })
  } else {
    expect found.cause == :repair
  }

  crowds = Trench.all.map(trench => cables.count(it => it.trenches.has(trench)))
  for trench in Trench.all.filter(it => model.lies_in(model.way_of(connection.working), it)) {
    expect crowds[Int(trench)] <= crowds[Int(found.trench)]
  }
}

// Returns the causes that came up.
fn check_reasons(seed: u16) -> List<Cause> {
  var network = Network(), rng = random.new(seed), causes = List<Cause>()
  ocean = Ocean(edit rng)
  for _ in 0..60 {
    ocean.change(edit network, edit rng)
    planner.plan(edit network, cuts: ocean.cuts(network, edit rng))
    for id, connection in network.connections {
      found = exposure_of(network, connection) else continue
      expect_true_reason(network, id, found)
      causes.push(found.cause)
    }
  }

  causes
}

test "the reason given for an exposure is the one that a search of every way finds" (seed: u16) {
  set_time_limit(2m)
  _ = check_reasons(seed)
}

test "the random networks bring up each reason many times" {
  set_time_limit(2m)
  causes = List.filled_by(100, seed => check_reasons(u16(seed))).flat_map(it => it)
  for cause in Cause.all { expect causes.count(it => it == cause) >= 20 }
}
