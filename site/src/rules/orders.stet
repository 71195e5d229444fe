// The changes that a person can ask for, and the reasons for refusing one.
import ./atlas { Place, Trench }
import ./network { Network }
import ./remedy { Remedy }
import ./routes { Cable, Course, StrandCount }

// Beyond these, the chart can't be read.
pub const most_cables = 30
pub const most_connections = 24

pub type Order =
  | lay(from: Place, to: Place, course: Course, strands: StrandCount)
  | raise(cable_id: Int)
  | resize(cable: Cable, strands: StrandCount)
  | move_cable(cable: Cable, course: Course)
  | link(from: Place, to: Place)
  | unlink(id: Int)
  | supply(Remedy)

// ui/words.stet has a sentence for each.
pub type Refusal =
  | too_many_cables
  | too_many_connections
  | already_linked(from: Place, to: Place)
  | too_few_strands(in_use: Int, strands: StrandCount)
  | move_while_cut
  | move_to_elsewhere(from: Place, to: Place)
  | remedy_while_cut
  | too_many_twins(cables: Int)

// Why the order can't be carried out, if it can't.
pub fn Order.refusal(self, network: Network, cuts: [Trench] = []) -> Refusal? {
  claim (result is none) == match self {
    :lay(..) => network.cables.size < 30
    :link(from, to) => network.connections.size < 24 and every _, other in network.connections {
      (other.from, other.to) != (from, to) and (other.to, other.from) != (from, to)
    }
    :resize(cable, strands) => network.strands_in_use(cable).size <= strands
    :move_cable(cable, course) => cuts.is_empty() and routes.joins(course, cable.from, cable.to)
    :supply(remedy) => cuts.is_empty() and network.cables.size + remedy.twins() <= 30
    :raise(_) | :unlink(_) => true
  }

  match self {
    :lay(..) if network.cables.size >= most_cables => :too_many_cables
    :link(from, to) if network.links(from, to) => :already_linked(from, to)
    :link(..) if network.connections.size >= most_connections => :too_many_connections
    :resize(cable, strands) if network.strands_in_use(cable).size > strands =>
      :too_few_strands(network.strands_in_use(cable).size, strands)
    :move_cable(..) if not cuts.is_empty() => :move_while_cut
    :move_cable(cable, course) if not routes.joins(course, cable.from, cable.to) =>
      :move_to_elsewhere(cable.from, cable.to)
    :supply(remedy) => hindrances(remedy, network, cuts).first()
    else => none
  }
}

// Every reason why a remedy can't be carried out now.
pub fn hindrances(remedy: Remedy, network: Network, cuts: [Trench]) -> List<Refusal> {
  claim result.is_empty() == (cuts.is_empty() and network.cables.size + remedy.twins() <= 30)

  var reasons = List<Refusal>()
  if not cuts.is_empty() { reasons.push(:remedy_while_cut) }
  cables = network.cables.size + remedy.twins()
  if cables > most_cables { reasons.push(:too_many_twins(cables)) }
  reasons
}
