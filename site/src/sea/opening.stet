// The network that's on the sea floor when the page opens.
import ../rules/atlas { Place }
import ../rules/network { Network }
import ../rules/planner
import ../rules/routes { Course, StrandCount }

// Both of Reykjavík's cables leave by the Maury Channel, which is the first thing to put right.
const cables: List<(Place, Place, StrandCount, Course)> = [
  (:new_york, :st_johns, 4, [:hudson, :laurentian]),
  (:st_johns, :penzance, 4, [:orphan, :imarssuak, :charlie_gibbs, :goban]),
  (:new_york, :azores, 4, [:hudson, :titanic, :faraday, :terceira]),
  (:azores, :lisbon, 4, [:gloria, :setubal]),
  (:penzance, :lisbon, 4, [:whittard, :nazare]),
  (:new_york, :miami, 4, [:baltimore, :blake]),
  (:miami, :san_juan, 4, [:providence, :navidad]),
  (:san_juan, :azores, 4, [:puerto_rico, :kane, :atlantis, :oceanographer, :pico]),
  (:san_juan, :fortaleza, 4, [:anegada, :vema, :doldrums, :ceara]),
  (:fortaleza, :dakar, 4, [:romanche, :gambia]),
  (:dakar, :lisbon, 4, [:cayar, :canary, :madeira, :setubal]),
  (:reykjavik, :penzance, 2, [:maury, :rockall, :goban]),
  (:reykjavik, :st_johns, 2, [:maury, :bight, :reykjanes, :mid_ocean, :flemish]),
]

const links: List<(Place, Place)> = [
  (:new_york, :penzance),
  (:new_york, :lisbon),
  (:miami, :fortaleza),
  (:fortaleza, :lisbon),
  (:san_juan, :azores),
  (:dakar, :penzance),
  (:reykjavik, :penzance),
]

pub fn network() -> Network {
  var built = Network()
  for (from, to, strands, course) in cables { _ = built.lay(from, to, course, strands) }
  for (from, to) in links {
    _ = built.link(from, to)
    planner.plan(edit built)
  }

  built
}

test "every opening cable runs unbroken from one of its cities to the other" {
  for (from, to, _, course) in cables {
    var here = from
    for trench in course {
      expect trench.from == here or trench.to == here
      here = trench.across_from(here)
    }

    expect here == to
  }
}

test "only Reykjavík starts out exposed" {
  for _, connection in network().connections {
    expect connection.standing()
      == (if connection.from == :reykjavik { :exposed } else { :protected })
  }
}
