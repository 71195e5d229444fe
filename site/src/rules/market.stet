// Finds the least cable that needs more strands, to make room for a connection. It's like the
// planner's search, but a full cable has a price and isn't left out. None of this is proved.
import ./atlas { Place, Trench }
import ./network { Network }
import ./paths { Edge }
import ./routes { Cable }
import ./search

// A strand that a route could have, for the `price` of adding to its cable. Only a backup can have
// one that's shared, and a backup can't have one if its working route lies in a trench that it's
// `barred_by`. So a connection never needs two strands of one cable.
data Offer { cable: Cable, price: Int, is_shared: Bool, barred_by: List<Trench> }

// A route's offers, by their positions, and what it pays for them.
data Way { offers: List<Int>, price: Int }

// There's an edge for each offer, whose `via` is that offer's position.
pub type Market { from: Place, to: Place, offers: List<Offer>, edges: List<Edge<Int>> }

// A market for a new connection, which has to fit around those that the network already has.
pub fn Market.new(network: Network, from: Place, to: Place) -> Market {
  offers = network.cables.values().flat_map(cable => offers_on(network, cable))
  edges = List.filled_by(offers.size, k => {
    Offer { cable, price, .. } = offers[k]
    Edge { from: cable.from, to: cable.to, cost: price, via: k }
  })

  // `paths.cheapest` works outward from the far city, and is much quicker if its edges do too.
  hops = paths.costs_from(edges.map(edge => Edge { ..edge, cost: 1 }), to)
  outward = edges.sorted_by(edge => (hops[Int(edge.from)] else 0) + (hops[Int(edge.to)] else 0))
  Market { from, to, offers, edges: outward }
}

fn offers_on(network: Network, cable: Cable) -> List<Offer> {
  stock = search.stock_of(network, cable)
  free = Offer { cable, price: 0, is_shared: false, barred_by: cable.trenches }
  if stock.free is not none { return [free] }

  // One kilometer outweighs any number of twins, so they only break a tie.
  price = stock.kilometers * (network.cables.size + 1) + Int(cable.needs_twin())
  shared = stock.reserves.map(it => Offer {
    ..free,
    is_shared: true,
    barred_by: cable.trenches + it.called_by,
  })

  [Offer { ..free, price }] + shared
}

// The ids of the cables to add to, for a route alone. It's none if no cables join the cities.
pub fn Market.to_route(self) -> List<Int>? {
  @cables_bought(try @cheapest(k => not @offers[k].is_shared))
}

// The same for a route and a backup. It's none if every two ways meet in a trench.
pub fn Market.to_protect(self) -> List<Int>? {
  var hops = List.filled(Place.all.size, List<Hop>()), open = List<Edge<Int>>()
  for edge in @edges {
    if @offers[edge.via].is_shared { continue }
    bars = @barred_by(@offers[edge.via].cable)

    // A cable that can't be backed up by itself is no use in any working route.
    if @cheapest(k => not bars.has(k)) is none { continue }
    open.push(edge)
    hops[Int(edge.from)].push(Hop { offer: edge.via, to: edge.to, bars: copy bars })
    hops[Int(edge.to)].push(Hop { offer: edge.via, to: edge.from, bars })
  }

  var draft = Draft {
    bars: List.filled(@offers.size, 0),
    has_left: List.filled(Place.all.size, false),
  }

  guide = Guide { hops, remaining: paths.costs_from(open, @to) }
  @extend(edit draft, guide, @from, 0, try @cheapest(_ => true))
  @cables_bought(try draft.best)
}

// A step that a working route can take, with the offers that it `bars` the backup from.
data Hop { offer: Int, to: Place, bars: List<Int> }

// For each place, the hops that leave it, and the least that a working route pays from there on.
data Guide { hops: List<List<Hop>>, remaining: List<Int?> }

// A working route that's still being extended. `bars` counts how many of its hops bar each offer,
// and `best` has the offers of the cheapest safe pair so far.
data Draft { working: List<Int> = [], bars: List<Int>, has_left: List<Bool>, best: Way? = none }

// Tries each way of finishing the draft that might beat the best. `backup` was the cheapest before
// the last hop, and a longer route never has a cheaper one. The page stands still meanwhile, and 30
// cables can make tens of thousands of routes, so the draft is changed in place.
fn Market.extend(self, edit draft: Draft, guide: Guide, here: Place, paid: Int, backup: Way) {
  least = paid + (guide.remaining[Int(here)] else return) + backup.price
  if draft.best is some(best) and best.price <= least { return }
  if backup.offers.any(k => draft.bars[k] > 0) {
    other = @cheapest(k => draft.bars[k] == 0) else return
    @extend(edit draft, guide, here, paid, other)
    return
  }

  if here == @to {
    draft.best = Way { offers: draft.working + copy backup.offers, price: least }
    return
  }

  draft.has_left[Int(here)] = true
  for hop in guide.hops[Int(here)] {
    if draft.has_left[Int(hop.to)] { continue }
    draft.working.push(hop.offer)
    for k in hop.bars { draft.bars[k] += 1 }
    @extend(edit draft, guide, hop.to, paid + @offers[hop.offer].price, backup)
    for k in hop.bars { draft.bars[k] -= 1 }
    _ = draft.working.pop()
  }

  draft.has_left[Int(here)] = false
}

// The offers that a backup can't have, if its connection works on this cable.
fn Market.barred_by(self, cable: Cable) -> List<Int> {
  all = @edges.map(edge => edge.via)
  all.filter(k => cable.trenches.any(trench => @offers[k].barred_by.has(trench)))
}

fn Market.cheapest(self, is_open: fn(Int) -> Bool) -> Way? {
  steps = try paths.cheapest(@edges.filter(edge => is_open(edge.via)), @from, @to)
  Way { offers: steps.map(step => step.via), price: steps.sum(step => @offers[step.via].price) }
}

fn Market.cables_bought(self, way: Way) -> List<Int> {
  way.offers.filter(k => @offers[k].price > 0).map(k => @offers[k].cable.id)
}
