// Small networks that are put together by hand, for tests of the rules. Every cable runs from Miami
// to Dakar, since the rules don't care whether its trenches join up.
import ./network { Network }
import ./routes { Cable, Course, Leg, StrandCount }

pub fn cable_in(edit network: Network, course: Course, strands: StrandCount = 2) -> Cable {
  id = network.lay(:miami, :dakar, course, strands)
  network.cables[id]
}

// The route over one strand of a cable.
pub fn over(cable: Cable, strand: Int) -> List<Leg> { [Leg { cable, strand, is_forward: true }] }

// The route over the first strand of a new cable.
pub fn route_in(edit network: Network, course: Course, strands: StrandCount = 2) -> List<Leg> {
  over(cable_in(edit network, course, strands), 0)
}

// Two connections work on cables 0 and 1, in the Faraday and the Kane. Their backups share the
// second strand of cable 2, in the Vema. Returns the network, and their ids in that order.
pub fn sharing_a_spare() -> (Network, Int, Int) {
  var network = Network()
  (faraday, kane) = (cable_in(edit network, [:faraday]), cable_in(edit network, [:kane]))
  spare = over(cable_in(edit network, [:vema]), 1)
  (north, south) = (network.link(:miami, :dakar), network.link(:miami, :dakar))
  expect network.assign(north, over(faraday, 1), spare)
  expect network.assign(south, over(kane, 1), spare)
  (network, north, south)
}
