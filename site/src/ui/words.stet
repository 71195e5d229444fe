// What the page says about the network.
import ../rules/atlas { Place, Trench }
import ../rules/exposure { Exposure }
import ../rules/laws
import ../rules/network { Network }
import ../rules/orders { Refusal, most_cables, most_connections }
import ../rules/remedy { Remedy }
import ../rules/routes { Cable, Connection, Leg, added_strands }
import ../rules/service { Service }
import ../rules/strands

pub fn name_of(connection: Connection) -> Text { "{connection.from.title} – {connection.to.title}" }

pub fn itinerary(route: [Leg]) -> Text {
  length = "{routes.kilometers(route).with_commas()} km"
  if route.size == 1 { return "{length}, direct" }
  "{length}, by " + listed(route[1..].map(leg => copy leg.from().title))
}

const compass: List<Text> = [
  "west", "southwest", "south", "southeast", "east", "northeast", "north", "northwest", "west",
]

// A junction has no name, so a trench that leads to one is told by its direction.
pub fn way_from(start: Place, trench: Trench) -> Text {
  end = trench.across_from(start)
  if end.is_city() { return "{trench.title}, to {end.title}" }
  eighths = (end.north - start.north).atan2(end.east - start.east) / 6.28318 * 8
  "{trench.title}, {compass[(eighths + 4).round().to_int_clamped(0, 8)]}"
}

// "a", "a and b", or "a, b and c".
fn listed(names: [Text]) -> Text {
  if names.size < 2 { return names.join("") }
  names[..names.size - 1].join(", ") + " and " + names[names.size - 1]
}

pub table Status | label: Str  | tone: Literal {
  protected      | "Protected" | "success"
  at_risk        | "At risk"   | "warning"
  on_backup      | "On backup" | "primary"
  exposed        | "Exposed"   | "warning"
  dark           | "Dark"      | "danger"
  unrouted       | "No route"  | "muted"
}

pub fn status_of(service: Service, id: Int) -> Status {
  claim (result == :protected) == service.is_covered(id)
  claim (result is :dark | :unrouted) == service.carrier(id).is_empty()
  claim if service.network.connections.get(id) is some(connection) {
    (has_route, has_backup) = (not connection.working.is_empty(), not connection.backup.is_empty())
    is_whole = not laws.is_broken(connection.working, service.cuts)
    match result {
      :protected => has_backup and is_whole
      :at_risk => has_backup and is_whole and not service.cuts.is_empty()
      :exposed => has_route and not has_backup and is_whole
      :on_backup => not is_whole and service.carrier(id) == connection.backup
      :dark => not is_whole
      :unrouted => not has_route
    }
  }

  match service.fate(id) {
    :working if service.is_covered(id) => :protected
    :working if service.network.connections[id].standing() == :exposed => :exposed
    :working => :at_risk
    :on_backup => :on_backup
    :crowded_out(_) | :cut_off => :dark
    :unrouted => :unrouted
  }
}

// How many connections are in each state that has any.
pub fn census(service: Service) -> Text {
  states = service.network.connections.keys().map(id => status_of(service, id))
  listed(Status.all.filter(status => states.has(status)).map(status => {
    count = states.count(it => it == status)
    if status == :unrouted {
      "{count} with no route"
    } else {
      "{count} {status.label.lower_ascii()}"
    }
  }))
}

pub fn sharing(network: Network) -> Text {
  tallies = network.cables.values().map(cable => strands.tally(network, cable))
  (reserved, backups) = (tallies.sum(it => it.reserved), tallies.sum(it => it.backups))
  if reserved == 0 { return "No strands are in reserve." }
  if reserved == backups {
    return "{reserved.with_noun("spare strand", "spare strands")}, none shared."
  }

  "By sharing, {reserved.with_noun("spare strand does", "spare strands do")} the work of {backups}."
}

// The connections that are shown as exposed at a trench: one by its name, or several by their
// count.
pub fn exposed_at(network: Network, exposures: Map<Int, Exposure>, trench: Trench) -> Text {
  match exposures.keys().filter(id => exposures[id].trench == trench) {
    [only] => name_of(network.connections[only])
    several => "{several.size} connections"
  }
}

pub fn why_exposed(found: Exposure) -> Text {
  match found.cause {
    :bottleneck => "Every way between these cities lies in the {found.trench.title}, so a cut there would break it. Lay a cable that goes round."
    :no_room => "A cut in the {found.trench.title} would break it. There’s a way round, but no strand on it is free or safe to share."
    :entangled => "A cut in the {found.trench.title} would break it. Any two ways between these cities meet in some trench."
    :repair => "A cut in the {found.trench.title} would break it. Its backup waits for a repair."
  }
}

pub fn why_refused(refusal: Refusal) -> Text {
  match refusal {
    :too_many_cables => "The ocean has room for {most_cables} cables. Raise one first."
    :too_many_connections => "There can be {most_connections} connections. Remove one first."
    :already_linked(from, to) => "{from.title} and {to.title} are already linked."
    :too_few_strands(in_use, strands) =>
      "{in_use} strands are in use, so the cable can’t be thinned to {strands}."
    :move_while_cut => "Cables can’t be moved while a trench is cut. Mend the ocean first."
    :move_to_elsewhere(from, to) =>
      "That course doesn’t join {from.title} and {to.title}, so the cable hasn’t moved."
    :remedy_while_cut =>
      "Strands can’t be added for it while a trench is cut. Mend the ocean first."
    :too_many_twins(cables) => "That would make {cables} cables, and the ocean has room for {most_cables}. Raise {cables - most_cables} first."
  }
}

pub fn no_way_to(city: Place) -> Text {
  "From those trenches, every way to {city.title} passes another city, or a junction that the course has passed."
}

pub fn promise(remedy: Remedy) -> Text {
  cables = if remedy.cables.size == 1 { "this cable" } else { "each of these cables" }
  outcome = if remedy.promised == :protected {
    "protect it"
  } else {
    "give it a route, but it would be exposed"
  }

  "Two more strands for {cables} would {outcome}."
}

// A cable's cities, and its first trench too if another cable joins them.
pub fn short_name(network: Network, cable: Cable) -> Text {
  ends = [cable.from, cable.to]
  is_alone = network.cables.count((_, it) => ends.has(it.from) and ends.has(it.to)) == 1
  "{cable.from.title} – {cable.to.title}"
    + (if is_alone { "" } else { " by the {cable.trenches[0].title}" })
}

// What a remedy does to one of its cables.
pub fn addition(cable: Cable) -> Text {
  if cable.needs_twin() {
    "gets a twin"
  } else {
    "from {cable.strands} to {cable.strands + added_strands}"
  }
}

pub fn next_cut(fatal: Trench?) -> Text {
  trench = fatal else return "No one further cut would put it out."
  "A cut in the {trench.title} would put it out."
}

// What the trenches that are cut now have done.
pub data Report { headline: Text, outcome: Text, losses: List<Text> }

pub fn report(service: Service) -> Report? {
  headline = match service.cuts {
    [] => return none
    [only] => "The {only.title} is cut"
    else => "{service.cuts.size} trenches are cut"
  }

  losses = service.network.connections.keys().filter_map(id => loss(service, id))
  moved = service.switched.size
  outcome = if moved > 0 {
    "{moved.with_noun("connection", "connections")} swung onto spare strands."
      + (if losses.is_empty() { " Nothing was lost." } else { "" })
  } else if losses.is_empty() {
    "No traffic is routed there."
  } else {
    ""
  }

  Report { headline, outcome, losses }
}

// All that's said below the headline, where there's no room for more.
pub fn Report.in_brief(self) -> Text {
  if @losses.is_empty() { return "Nothing went dark." }
  "{@losses.size.with_noun("connection", "connections")} went dark."
}

// Why a connection has gone dark, if it has.
pub fn loss(service: Service, id: Int) -> Text? {
  claim (result is not none) == (status_of(service, id) == :dark)

  connection = service.network.connections[id]
  reason = match service.fate(id) {
    :crowded_out(rival) =>
      "{name_of(service.network.connections[rival])} got to their shared strand first"
    :cut_off if connection.backup.is_empty() => "it had no backup"
    :cut_off => "both its routes are cut"
    else => return none
  }

  "{name_of(connection)} is dark: {reason}."
}
