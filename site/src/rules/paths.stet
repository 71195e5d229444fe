// The cheapest way between two places, along trenches or along cables.
import ./atlas { Place }

// An edge can be followed either way. `via` is whatever the caller wants back for it.
pub data Edge<T> { from: Place, to: Place, cost: Int, via: T }
pub data Step<T> { via: T, is_forward: Bool }

// How a place is best reached. The starting place has no edge.
data Arrival { cost: Int, edge: Int? }

// Returns none if there's no way. No cost may be negative.
pub fn cheapest<T: Copy>(edges: [Edge<T>], from: Place, to: Place) -> List<Step<T>>? {
  arrivals = explore(edges, to)
  var steps = List<Step<T>>(), here = from
  while (try arrivals[Int(here)]).edge is some(index) {
    edge = edges[index]
    steps.push(Step { via: edge.via, is_forward: edge.from == here })
    here = if edge.from == here { edge.to } else { edge.from }
  }

  steps
}

// The cost from `start` to each place, in the order of `Place.all`.
pub fn costs_from<T>(edges: [Edge<T>], start: Place) -> List<Int?> {
  explore(edges, start).map(arrival => arrival?.cost)
}

// This is Bellman and Ford's method, which is quick enough for a few dozen places.
fn explore<T>(edges: [Edge<T>], start: Place) -> List<Arrival?> {
  var arrivals: List<Arrival?> = List.filled(Place.all.size, none)
  arrivals[Int(start)] = Arrival { cost: 0, edge: none }
  var has_improved = true
  while has_improved {
    has_improved = false
    for index, edge in edges {
      if improve(edit arrivals, edge.from, edge.to, edge.cost, index) { has_improved = true }
      if improve(edit arrivals, edge.to, edge.from, edge.cost, index) { has_improved = true }
    }
  }

  arrivals
}

fn improve(edit arrivals: List<Arrival?>, from: Place, to: Place, cost: Int, edge: Int) -> Bool {
  total = cost + (arrivals[Int(from)]?.cost else return false)
  if arrivals[Int(to)] is some(known) and known.cost <= total { return false }
  arrivals[Int(to)] = Arrival { cost: total, edge }
  true
}

test "two cheap edges beat one dear one, whichever way they point" {
  edges = [
    Edge { from: :miami, to: :dakar, cost: 9, via: 1 },
    Edge { from: :miami, to: :bermuda, cost: 4, via: 2 },
    Edge { from: :dakar, to: :bermuda, cost: 4, via: 3 },
  ]

  steps = cheapest(edges, :miami, :dakar) else panic("there's a way")
  expect steps == [Step { via: 2, is_forward: true }, Step { via: 3, is_forward: false }]
  expect cheapest(edges, :miami, :lisbon) is none
}
