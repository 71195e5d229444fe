import ../rules/routes { Course }
import ../rules/samples { route_in }

fn connect(edit network: Network, working: Course, backup: List<Leg>) -> Int {
  id = network.link(:miami, :dakar)
  route = route_in(edit network, working)
  expect network.assign(id, route, backup)
  id
}

test "the spare strands of all the cables are added up, with the backups that rely on them" {
  var network = Network()
  _ = connect(edit network, [:blake], [])
  expect sharing(network) == "No strands are in reserve."

  north = route_in(edit network, [:faraday])
  _ = connect(edit network, [:kane], north)
  expect sharing(network) == "1 spare strand, none shared."

  _ = connect(edit network, [:tyro], north)
  expect sharing(network) == "By sharing, 1 spare strand does the work of 2."

  south = route_in(edit network, [:vema])
  _ = connect(edit network, [:kane], south)
  expect sharing(network) == "By sharing, 2 spare strands do the work of 3."
}

// The first two share a spare strand in the Vema, the third has no backup, and the last no route.
fn after_cuts(cuts: List<Trench>) -> Service {
  var network = Network()
  spare = route_in(edit network, [:vema])
  _ = connect(edit network, [:faraday], spare)
  _ = connect(edit network, [:kane], spare)
  _ = connect(edit network, [:blake], [])
  _ = network.link(:lisbon, :azores)
  Service(network, cuts)
}

fn marks_after(cuts: List<Trench>) -> Text {
  service = after_cuts(cuts)
  service.network.connections.keys().map(id => status_of(service, id).label).join(", ")
}

test marks_after {
  []                => "Protected, Protected, Exposed, No route"
  [:tyro]           => "Protected, Protected, Exposed, No route"
  [:blake]          => "Protected, Protected, Dark, No route"
  [:faraday]        => "On backup, At risk, Exposed, No route"
  [:vema]           => "At risk, At risk, Exposed, No route"
  [:faraday, :kane] => "On backup, Dark, Exposed, No route"
  [:kane, :vema]    => "At risk, Dark, Exposed, No route"
}

test "the census leaves out the states that nobody is in" {
  expect census(after_cuts([])) == "2 protected, 1 exposed and 1 with no route"
  expect census(after_cuts([:faraday, :kane, :blake])) == "1 on backup, 2 dark and 1 with no route"
}

fn news_after(cuts: List<Trench>) -> List<Text> {
  news = report(after_cuts(cuts)) else return []
  [news.headline, news.outcome] + news.losses
}

test "the news says that nothing was lost only if nothing was" {
  expect news_after([]).is_empty()
  expect news_after([:vema]) == ["The Vema Fracture is cut", "No traffic is routed there."]
  expect news_after([:kane])
    == ["The Kane Fracture is cut", "1 connection swung onto spare strands. Nothing was lost."]
  expect news_after([:kane, :blake]) == [
    "2 trenches are cut",
    "1 connection swung onto spare strands.",
    "Miami – Dakar is dark: it had no backup.",
  ]
  expect news_after([:kane, :vema])
    == ["2 trenches are cut", "", "Miami – Dakar is dark: both its routes are cut."]
}

test "each exposure is explained by its own cause" {
  texts = exposure.Cause.all.map(cause => why_exposed(Exposure { trench: :kane, cause }))
  expect texts[0].starts_with("Every way between these cities lies in the Kane Fracture,")
  expect texts[1].starts_with("A cut in the Kane Fracture would break it. There’s a way round,")
  expect texts[2].starts_with("A cut in the Kane Fracture would break it. Any two ways")
  expect texts[3] == "A cut in the Kane Fracture would break it. Its backup waits for a repair."
}

test "a weak trench names its one exposed connection, or counts several" {
  var network = Network(), exposures = Map<Int, Exposure>()
  for trench in [Trench.kane, :vema, :kane] {
    exposures[connect(edit network, [trench], [])] = Exposure { trench, cause: :bottleneck }
  }

  expect exposed_at(network, exposures, :vema) == "Miami – Dakar"
  expect exposed_at(network, exposures, :kane) == "2 connections"
}

expect way_from(:reykjavik, :denmark) == "Denmark Strait, southwest"
expect way_from(:gibbs, :reykjanes) == "Reykjanes Rift, north"

test "a cable is told apart from another that joins the same cities, either way round" {
  var network = Network()
  ids = [
    network.lay(:miami, :dakar, [:blake], 2),
    network.lay(:dakar, :miami, [:cayar], 2),
    network.lay(:miami, :lisbon, [:blake], 2),
  ]
  expect ids.map(id => short_name(network, network.cables[id]))
    == ["Miami – Dakar by the Blake Canyon", "Dakar – Miami by the Cayar Canyon", "Miami – Lisbon"]
}

test why_refused {
  :too_many_cables                  => "The ocean has room for 30 cables. Raise one first."
  :too_many_connections             => "There can be 24 connections. Remove one first."
  :already_linked(:azores, :lisbon) => "Azores and Lisbon are already linked."
}

test "a dead end is told by its city" {
  for city in atlas.cities { expect no_way_to(city).contains(city.title) }
}
