// Networks for tests of the chart, with cables as a person could draw them.
import random
import ../rules/atlas { Place, Trench }
import ../rules/network { Network }
import ../rules/planner
import ./chart
import ./line { Line }
import ./survey

// Each cable is drawn by way of some junction, so they turn every corner and crowd the trenches.
pub fn course_between(from: Place, to: Place, edit rng: random.Rng) -> List<Trench> {
  junctions = Place.all.filter(place => not place.is_city())
  stroke = Line([from, junctions[rng.below(junctions.size)], to].map(chart.position))
  survey.course(from, to, stroke)
}

pub fn of_cables(count: Int, edit rng: random.Rng) -> Network {
  var network = Network()
  while network.cables.size < count {
    ends = List.filled_by(2, _ => atlas.cities[rng.below(atlas.cities.size)])
    if ends[0] == ends[1] { continue }
    course = course_between(ends[0], ends[1], edit rng)
    _ = network.lay(ends[0], ends[1], course, rng.below(3) * 2 + 2)
  }

  network
}

// Two cities that aren't linked yet.
pub fn unlinked_cities(network: Network, edit rng: random.Rng) -> (Place, Place) {
  loop {
    (from, to) = (atlas.cities[rng.below(14)], atlas.cities[rng.below(14)])
    if from != to and not network.links(from, to) { return (from, to) }
  }
}

// As many connections as there can be, with their routes planned, over as many cables or fewer.
pub fn at_the_limits(edit rng: random.Rng, cables: Int = 30) -> Network {
  var network = of_cables(cables, edit rng)
  while network.connections.size < 24 {
    (from, to) = unlinked_cities(network, edit rng)
    _ = network.link(from, to)
  }

  planner.plan(edit network)
  network
}
