import random

fn drag_through(edit hand: Hand, places: [Place]) -> Order? {
  var world = World(Network())
  hand.press(chart.position(places[0]))
  for place in places[1..] { hand.move(edit world, chart.position(place)) }
  hand.release()
}

fn holding(tool: Tool) -> Hand { Hand { tool } }

test "a drag from city to city lays a cable along the stroke" {
  var hand = holding(:cable)
  hand.strands = 6
  expect drag_through(edit hand, [:new_york, :sohm, :bermuda])
    == :lay(:new_york, :bermuda, [:hudson, :kelvin], 6)
  expect hand.sketch is none
}

test "a tap on each city takes the shortest way" {
  var hand = holding(:cable)
  expect drag_through(edit hand, [:new_york]) is none
  expect drag_through(edit hand, [:bermuda])
    == :lay(:new_york, :bermuda, [:baltimore, :hatteras], 4)
}

test "nothing is ordered from open water, to open water, or from a city to itself" {
  var hand = holding(:link)
  expect drag_through(edit hand, [:sohm, :bermuda]) is none
  expect drag_through(edit hand, [:bermuda, :sohm]) is none and hand.sketch is none
  expect drag_through(edit hand, [:bermuda, :sohm, :bermuda]) is none
  expect drag_through(edit hand, [:dakar]) == :link(:bermuda, :dakar)
}

test "a 31st cable, a 25th connection and a second link between two cities are refused" {
  var network = Network()
  (cable, link) = (Order.lay(:miami, :dakar, [:vema], 2), Order.link(:miami, :dakar))
  for _ in 0..30 {
    expect cable.refusal(network) is none
    _ = network.lay(:miami, :dakar, [:vema], 2)
  }

  for _ in 0..24 {
    expect link.refusal(network) is none
    _ = network.link(:lisbon, :azores)
  }

  expect cable.refusal(network) is not none and link.refusal(network) is not none
  expect Order.link(:azores, :lisbon).refusal(network) == "Azores and Lisbon are already linked."
}

// Half the points are on or near a city, and the rest are anywhere, even far off the chart.
fn any_point(edit rng: random.Rng) -> Vec2 {
  spread: F32 = if rng.below(2) == 0 { 5 } else { 200 }
  city = chart.position(atlas.cities[rng.below(atlas.cities.size)])
  city + (shading.vec2(F32(rng.float()), F32(rng.float())) - 0.5) * spread
}

test "however the pointer wanders, a cable runs unbroken between two different cities" (seed: u16) {
  var hand = holding(:cable), world = World(Network()), rng = random.new(seed)
  for _ in 0..20 {
    hand.press(any_point(edit rng))
    for _ in 0..rng.below(6) { hand.move(edit world, any_point(edit rng)) }
    some(:lay(from, to, course, _)) = hand.release() else continue
    expect from != to and from.is_city() and to.is_city()

    var here = from
    for k, trench in course {
      expect (trench.from == here or trench.to == here) and (k == 0 or not here.is_city())
      expect not course[..k].has(trench)
      here = trench.across_from(here)
    }

    expect here == to
  }
}
