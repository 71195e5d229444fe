import ../rules/atlas { Trench }
import ../rules/planner
import ../rules/routes { Course }
import ../sea/opening

test "no goal is met at the start" {
  expect Goal.all.all(goal => not goal.is_met(Service(opening.network(), [])))
}

fn goals_met_by(cut: Trench, earlier: List<Trench>) -> List<Goal> {
  before = Service(opening.network(), earlier)
  after = before.changed_to(before.network, earlier + [cut])
  expect Goal.all.all(goal => not goal.is_met(after))
  Goal.all.filter(goal => goal.is_met(after, before_cut: before))
}

test "a cut is credited only with what it brings about" {
  expect goals_met_by(:imarssuak, []) == [:swing]
  expect goals_met_by(:bight, [:imarssuak]) == []
  expect goals_met_by(:vema, [:imarssuak]) == [:crowd]
  expect goals_met_by(:bight, [:imarssuak, :vema]) == []
}

// Each city, with the course to the next. No trench is used twice.
const ring: List<(Place, Course)> = [
  (:reykjavik, [:denmark, :farewell]),
  (:qaqortoq, [:eirik, :orphan]),
  (:st_johns, [:laurentian, :hudson]),
  (:new_york, [:baltimore, :hatteras]),
  (:bermuda, [:sargasso, :nares, :providence]),
  (:miami, [:blake, :abaco, :navidad]),
  (:san_juan, [:anegada, :demerara]),
  (:cayenne, [:amazon, :ceara]),
  (:fortaleza, [:romanche, :gambia]),
  (:dakar, [:cayar, :sahara]),
  (:las_palmas, [:agadir, :setubal]),
  (:lisbon, [:nazare, :tore, :gloria]),
  (:azores, [:terceira, :theta, :whittard]),
  (:penzance, [:goban, :rockall, :maury]),
]

test "the hardest goal can be met, by one ring round the ocean" {
  var network = Network()
  for k, (city, course) in ring {
    next = ring[(k + 1) % ring.size].0
    _ = network.lay(city, next, course, 2)
    if k % 2 == 0 { _ = network.link(city, next) }
  }

  planner.plan(edit network)
  expect Goal.thrift.is_met(Service(network, []))
}
