// A slow, plain model of what the planner should find, and random networks to try it on. It's
// written from the rules alone, and calls nothing that the search does.
import random
import ./atlas { Place, Trench }
import ./network { Network }
import ./routes { Cable, Connection, Leg }

// The cables that a route follows, whichever strands it takes.
pub type Way = List<Cable>

// Every way over these cables that visits no city twice.
pub fn every_way(cables: [Cable], from: Place, to: Place) -> List<Way> {
  if from == to { return [[]] }
  onward = cables.filter(it => it.from != from and it.to != from)
  var found = List<Way>()
  for cable in cables.filter(it => it.from == from or it.to == from) {
    next = if cable.from == from { cable.to } else { cable.from }
    for rest in every_way(onward, next, to) { found.push([cable] + rest) }
  }

  found
}

pub fn way_of(route: [Leg]) -> Way { route.map(leg => leg.cable) }

pub fn length(way: [Cable]) -> Int { way.sum(cable => cable.trenches.sum(it => it.kilometers())) }

pub fn lies_in(way: [Cable], trench: Trench) -> Bool { way.any(it => it.trenches.has(trench)) }

pub fn is_cut(way: [Cable], cuts: [Trench]) -> Bool { cuts.any(it => lies_in(way, it)) }

pub fn meet(a: [Cable], b: [Cable]) -> Bool {
  a.any(cable => cable.trenches.any(trench => lies_in(b, trench)))
}

fn uses(route: [Leg], cable: Cable, strand: Int) -> Bool {
  route.any(leg => leg.cable.id == cable.id and leg.strand == strand)
}

fn can_work_on(cable: Cable, others: [Connection]) -> Bool {
  any strand in 0..cable.strands {
    others.all(it => not uses(it.working, cable, strand) and not uses(it.backup, cable, strand))
  }
}

fn can_back_up(cable: Cable, working: [Cable], others: [Connection], busy: [Leg] = []) -> Bool {
  not meet([cable], working) and any strand in 0..cable.strands {
    not uses(busy, cable, strand)
      and others.all(
        it => not uses(it.working, cable, strand)
          and not (uses(it.backup, cable, strand) and meet(way_of(it.working), working))
      )
  }
}

// The ways on which a connection could work, with the others left as they are. The second list has
// those that could also have a backup.
pub fn choices(network: Network, id: Int) -> (List<Way>, List<Way>) {
  Connection { from, to, .. } = network.connections[id]
  others = network.connections.keys().filter(it => it != id).map(it => network.connections[it])
  cables = network.cables.values()
  open = every_way(cables.filter(it => can_work_on(it, others)), from, to)
  safe = open.filter(
    working => not every_way(cables.filter(it => can_back_up(it, working, others)), from, to)
      .is_empty()
  )
  (open, safe)
}

// Whether some safe pair would get a connection's traffic through now. `busy` has the strands that
// others' backups are carrying traffic on.
pub fn has_lit_pair(network: Network, id: Int, cuts: [Trench], busy: [Leg]) -> Bool {
  Connection { from, to, .. } = network.connections[id]
  others = network.connections.keys().filter(it => it != id).map(it => network.connections[it])
  whole = network.cables.values().filter(cable => not is_cut([cable], cuts))
  choices(network, id).1.any(working => {
    ready = whole.filter(it => can_back_up(it, working, others, busy: busy))
    not is_cut(working, cuts) or not every_way(ready, from, to).is_empty()
  })
}

// The network once each of these cables has two more strands, or a twin if that would make over
// six.
pub fn with_more_strands(take network: Network, cables: [Cable]) -> Network {
  for cable in cables {
    if cable.strands > 4 {
      _ = network.lay(cable.from, cable.to, cable.trenches, 2)
    } else {
      expect network.resize(cable.id, cable.strands + 2)
    }
  }

  network
}

// A set's length, and then its twins.
pub fn cost(cables: [Cable]) -> (Int, Int) { (length(cables), cables.count(it => it.strands > 4)) }

// The cost of the least set of cables whose strands would let the connection be protected, or just
// routed. This tries every set of those that are full, since the rest have a strand to give
// already.
pub fn least_cost(network: Network, id: Int, needs_backup: Bool) -> (Int, Int)? {
  others = network.connections.keys().filter(it => it != id).map(it => network.connections[it])
  var sets: List<List<Cable>> = [[]]
  for cable in network.cables.values().filter(it => not can_work_on(it, others)) {
    sets = sets + sets.map(set => set + [cable])
  }

  if not would_do(network, id, sets[sets.size - 1], needs_backup) { return none }
  cost(
    try sets
      .sorted_by(set => cost(set))
      .first_where(set => would_do(network, id, set, needs_backup))
  )
}

pub fn would_do(network: Network, id: Int, cables: [Cable], needs_backup: Bool) -> Bool {
  (open, safe) = choices(with_more_strands(network, cables), id)
  not (if needs_backup { safe } else { open }).is_empty()
}

// ## Random networks

// With few trenches most cables meet, and with many, most connections can be protected.
pub data Ocean { cities: Int, trenches: Int, most_strands: Int }

pub fn Ocean.new(edit rng: random.Rng) -> Ocean {
  Ocean {
    cities: 3 + rng.below(atlas.cities.size - 2),
    trenches: 6 + rng.below(40),
    most_strands: 1 + rng.below(routes.most_strands),
  }
}

pub fn Ocean.trench(self, edit rng: random.Rng) -> Trench { Trench.all[rng.below(@trenches)] }

// A few trenches, or else most of those that spare a connection which is about to gain a backup.
// That often leaves its route whole, and cuts every safe pair.
pub fn Ocean.cuts(self, network: Network, edit rng: random.Rng) -> List<Trench> {
  gainer = network.connections.keys().first_where(
    id => network.connections[id].standing() == :exposed and not choices(network, id).1.is_empty()
  )
  if gainer is some(id) and rng.below(4) > 0 {
    spared = way_of(network.connections[id].working)
    return Trench.all[..@trenches].filter(
      trench => not lies_in(spared, trench) and rng.below(8) > 0
    )
  }

  List.filled_by(rng.below(4), _ => @trench(edit rng))
}

pub fn Ocean.change(self, edit network: Network, edit rng: random.Rng) {
  first = rng.below(@cities)
  (from, to) = (atlas.cities[first], atlas.cities[(first + 1 + rng.below(@cities - 1)) % @cities])
  match rng.below(12) {
    0..=6 => if network.cables.size < @cities + 8 {
      course = List.filled_by(1 + rng.below(3), _ => @trench(edit rng))
      _ = network.lay(from, to, course, 1 + rng.below(@most_strands))
    }
    7..=9 => _ = network.link(from, to)
    10 => if network.cables.keys().get(rng.below(20)) is some(id) { network.raise(id) }
    else => if network.connections.keys().get(rng.below(20)) is some(id) { network.unlink(id) }
  }
}
