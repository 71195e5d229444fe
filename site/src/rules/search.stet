// Finds routes for a connection. None of this is proved, since it only proposes, and
// `Network.assign` decides.
import ./atlas { Place, Trench }
import ./network { Network }
import ./paths { Edge }
import ./routes { Cable, Connection, Leg, trenches_of }
import ./strands

// A backup pays this many times more for a free strand than for one that it can share.
const free_strand_price = 4

// What a cable has to offer: its first free strand, and its reserved ones.
pub data Stock {
  cable: Cable,
  kilometers: Int,
  free: Int?,
  reserves: List<Reserve>,
  takes_backups: Bool = true,
}

// `called_by` has the trenches whose cut already sends traffic to this strand.
pub data Reserve { strand: Int, called_by: List<Trench> }

// A working route that's still being extended. No route that finishes it is shorter than `bound`.
data Draft { legs: List<Leg>, end: Place, bound: Int }

pub type Search { from: Place, to: Place, stocks: List<Stock> }

// A search for a new connection, which has to fit around those that the network already has.
pub fn Search.new(network: Network, from: Place, to: Place) -> Search {
  Search { from, to, stocks: network.cables.values().map(cable => stock_of(network, cable)) }
}

pub fn stock_of(network: Network, cable: Cable) -> Stock {
  var stock = Stock { cable, kilometers: cable.kilometers(), free: none, reserves: [] }
  for strand in 0..cable.strands {
    match strands.use_of(network, cable.id, strand) {
      :free => stock.free = stock.free else strand
      :working(_) => {}
      :reserved(sharers) => {
        called_by = sharers.flat_map(id => trenches_of(network.connections[id].working))
        stock.reserves.push(Reserve { strand, called_by })
      }
    }
  }

  stock
}

// The same search, but for a backup that traffic could take at once. That lies in none of the
// `cuts`, and shares no strand with the `busy` ones.
pub fn Search.with_ready_backups(take self, cuts: [Trench], busy: [Leg]) -> Search {
  for edit stock in @stocks {
    id = stock.cable.id
    stock.takes_backups = not stock.cable.trenches.any(trench => cuts.has(trench))
    stock.reserves.retain(it => not routes.holds(busy, id, it.strand))
  }

  self
}

// The shortest route over free strands that lies in none of the `avoided` trenches, whether or not
// it could have a backup.
pub fn Search.unprotected(self, avoided: [Trench] = []) -> Connection? {
  Connection { from: @from, to: @to, working: try @route_along(@free_edges(avoided)) }
}

// The shortest working route that can have a backup, with its cheapest backup. The shortest route
// of all may block every backup, so this tries them from short to long. A longer route is only ever
// harder to back up, which lets it drop a draft as soon as that has no backup. Only the working
// route keeps out of the `avoided` trenches.
pub fn Search.protected(self, avoided: [Trench] = []) -> Connection? {
  // A cable that can't be backed up by itself is no use in any route. It would otherwise be found
  // out only after trying every way of getting to it.
  open = @free_edges(avoided).filter(edge => @backup_for([@leg_on(edge.via, true)]) is not none)
  remaining = paths.costs_from(open, @to)
  var drafts = Heap<Draft>()
  drafts.push(Draft { legs: [], end: @from, bound: 0 }, is_shorter)
  while drafts.pop(is_shorter) is some(draft) {
    backup = @backup_for(draft.legs) else continue
    if draft.end == @to {
      return Connection { from: @from, to: @to, working: draft.legs, backup }
    }

    for leg in @legs_after(draft, open) {
      legs = draft.legs + [leg]
      bound = routes.kilometers(legs) + (remaining[Int(leg.to())] else continue)
      drafts.push(Draft { legs, end: leg.to(), bound }, is_shorter)
    }
  }

  none
}

fn is_shorter(a: Draft, b: Draft) -> Bool { a.bound < b.bound }

// The `open` strands that lead on from the draft's end, to a city that it hasn't been through.
fn Search.legs_after(self, draft: Draft, open: [Edge<Pick>]) -> List<Leg> {
  open.filter_map(edge => {
    if draft.end != edge.from and draft.end != edge.to { return none }
    leg = @leg_on(edge.via, draft.end == edge.from)
    if draft.legs.any(earlier => earlier.from() == leg.to()) { none } else { leg }
  })
}

fn Search.backup_for(self, working: [Leg]) -> List<Leg>? {
  var is_at_risk = List.filled(Trench.all.size, false)
  for trench in trenches_of(working) { is_at_risk[Int(trench)] = true }

  @route_along(@edges((stock) => {
    if not stock.takes_backups { return none }
    if stock.cable.trenches.any(trench => is_at_risk[Int(trench)]) { return none }
    match stock.reserves.first_where(it => not it.called_by.any(cut => is_at_risk[Int(cut)])) {
      some(reserve) => (reserve.strand, stock.kilometers)
      none => (try stock.free, stock.kilometers * free_strand_price)
    }
  }))
}

// One strand of one of the search's stocks.
data Pick { stock: Int, strand: Int }

fn Search.leg_on(self, pick: Pick, is_forward: Bool) -> Leg {
  Leg { cable: @stocks[pick.stock].cable, strand: pick.strand, is_forward }
}

fn Search.free_edges(self, avoided: [Trench]) -> List<Edge<Pick>> {
  @edges(stock => {
    if avoided.any(trench => stock.cable.trenches.has(trench)) { return none }
    (try stock.free, stock.kilometers)
  })
}

// `offer` gives the strand to use on a cable and its cost, or none to leave the cable out.
fn Search.edges(self, offer: fn(Stock) -> (Int, Int)?) -> List<Edge<Pick>> {
  var edges = List<Edge<Pick>>()
  for index, stock in @stocks {
    (strand, cost) = offer(stock) else continue
    via = Pick { stock: index, strand }
    edges.push(Edge { from: stock.cable.from, to: stock.cable.to, cost, via })
  }

  edges
}

fn Search.route_along(self, edges: [Edge<Pick>]) -> List<Leg>? {
  (try paths.cheapest(edges, @from, @to)).map(step => @leg_on(step.via, step.is_forward))
}
