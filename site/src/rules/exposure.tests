import ./planner
import ./routes { Course }

// Lays a cable of one strand on each course, and links its ends `links` times.
fn first_exposure(courses: [Course], links: Int = 1) -> Exposure? {
  var network = Network()
  for course in courses { _ = network.lay(:miami, :dakar, course, 1) }
  ids = List.filled_by(links, _ => network.link(:miami, :dakar))
  planner.plan(edit network)
  exposure_of(network, network.connections[ids[links - 1]])
}

test "a protected connection isn't exposed, and nor is one with no route" {
  expect first_exposure([[:blake], [:kane]]) is none
  expect first_exposure([]) is none
}

test "the trench that every cable lies in is the one that's shown" {
  expect first_exposure([[:blake, :kane, :cayar], [:providence, :kane, :gambia]])
    == Exposure { trench: :kane, cause: :bottleneck }
}

test "a full cable is told apart from a missing one" {
  expect first_exposure([[:blake], [:blake, :kane], [:kane, :vema, :tyro]], links: 2)?.cause
    == Cause.no_room
}

test "three cables that meet in pairs have no bottleneck, and no safe pair either" {
  expect first_exposure([[:blake, :kane], [:kane, :vema], [:vema, :blake]])?.cause
    == Cause.entangled
}
