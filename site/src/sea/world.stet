// The network, and everything that moves on and around it. Nothing here touches the GPU.
import shading { Vec2 }
import ../rules/atlas { Place, Trench }
import ../rules/exposure { Exposure }
import ../rules/network { Network }
import ../rules/planner
import ../rules/routes { Course, StrandCount }
import ../rules/service { Service }
import ./breaks { Break }
import ./chart
import ./effects { Effect }
import ./hues
import ./layout { Layout }
import ./stream { Stream }
import ./trawlers { Trawler }

// `streams` has one for each connection, under the same id. `revision` goes up whenever the service
// changes, so that what's drawn from it can be kept until then. `calm` is how long it's been since
// anything happened.
pub type World {
  pub readonly service: Service,
  pub readonly layout: Layout,
  pub readonly exposures: Map<Int, Exposure>,
  pub readonly streams: Map<Int, Stream> = Map(),
  pub readonly breaks: List<Break> = [],
  pub readonly effects: List<Effect> = [],
  pub readonly newest_cable: Laying? = none,
  pub readonly trawler: Trawler? = none,
  pub readonly revision: Int = 0,
  pub sends_repair_ships: Bool = true,
  pub has_trawlers: Bool = true,
  calm: F32 = 0,
  time: F64 = 0.0,
}

// A cable is drawn being paid out from its first city, though it can be used at once.
pub data Laying { id: Int, age: F32 = 0 }

pub fn World.new(network: Network) -> World {
  var world = World {
    service: Service(network, []),
    layout: Layout(network),
    exposures: exposures_in(network),
  }

  world.steer_traffic()
  world
}

fn exposures_in(network: Network) -> Map<Int, Exposure> {
  var found = Map<Int, Exposure>()
  for id, connection in network.connections {
    found[id] = exposure.exposure_of(network, connection) else continue
  }

  found
}

// The trenches whose cut would break an exposed connection, and that aren't cut already.
pub fn World.weak_trenches(self) -> List<Trench> {
  Trench.all.filter(
    trench => @exposures.any((_, it) => it.trench == trench) and not @service.cuts.has(trench)
  )
}

// The time for shaders, which starts again each hour so that it stays exact as an F32.
pub fn World.clock(self) -> F32 { F32(@time - (@time / 3600.0).floor() * 3600.0) }

pub fn World.step(edit self, seconds: F32) {
  @time += seconds
  for _, edit flow in @streams { flow.step(seconds) }
  if edit @newest_cable is some(laying) { laying.age += seconds }
  effects.step(edit @effects, seconds)
  if @sends_repair_ships {
    for edit broken in @breaks { broken.effort += seconds }
  }

  if @breaks.first_where(it => it.spliced() == 1)?.trench is some(trench) { @mend(trench) }
  @trawl(seconds)
}

// Keeps the trawlers away for a while, so that they don't spoil what a person is doing.
pub fn World.disturb(edit self) { @calm = 0 }

fn World.trawl(edit self, seconds: F32) {
  if not @has_trawlers or @trawler?.has_gone() == true { @trawler = none }
  if edit @trawler is some(boat) {
    if boat.step(seconds) is some((from, to)) { @drag_anchor(from, to) }
  } else if @has_trawlers and @breaks.is_empty() {
    @calm += seconds
    if @calm < trawlers.calm_seconds { return }
    @trawler = Trawler.set_out(@service, shading.random(@revision))
    @calm = 0
  }
}

// ## Planning

pub fn World.lay(edit self, from: Place, to: Place, course: Course, strands: StrandCount) {
  var network = copy @service.network
  @newest_cable = Laying { id: network.lay(from, to, course, strands) }
  @chime_at([from, to])
  @adopt(network)
}

pub fn World.link(edit self, from: Place, to: Place) {
  var network = copy @service.network
  _ = network.link(from, to)
  @chime_at([from, to])
  @adopt(network)
}

pub fn World.raise(edit self, cable_id: Int) {
  var network = copy @service.network
  network.raise(cable_id)
  @adopt(network)
}

pub fn World.unlink(edit self, id: Int) {
  var network = copy @service.network
  network.unlink(id)
  @adopt(network)
}

// Ids start again in a new network, so nothing that's kept by id can stay.
pub fn World.start_over(edit self, network: Network) {
  (@streams, @breaks, @newest_cable, @trawler) = (Map(), [], none, none)
  @adopt(network)
}

fn World.chime_at(edit self, cities: [Place]) {
  for city in cities {
    @effects.push(Effect { kind: :splice, at: chart.position(city) })
  }
}

// Plans a changed network, and puts it in place of the present one.
fn World.adopt(edit self, take network: Network) {
  planner.plan(edit network, cuts: @breaks.map(it => it.trench))
  (@layout, @exposures) = (Layout(network), exposures_in(network))
  @streams.retain((id, _) => network.connections.has(id))
  @breaks.retain(it => network.has_cable_in(it.trench))
  @serve(network)
}

// ## Accidents

// Cuts the trench of each cable that the stroke crosses, in the order that the anchor reaches them.
pub fn World.drag_anchor(edit self, from: Vec2, to: Vec2) {
  effects.stir_silt(edit @effects, from, to)
  var snags = List<(Trench, Vec2)>()
  for id, cable in @service.network.cables {
    for at in @layout.lines[id].crossings(from, to) {
      snags.push((chart.nearest_of(cable.trenches, at), at))
    }
  }

  for (trench, at) in snags.sorted_by(((_, at)) => (at - from).length()) {
    bed = chart.bed(trench)
    @cut(trench, bed.at(bed.approach(at).along))
  }
}

// Cuts every cable in a trench. An empty trench comes to no harm.
pub fn World.cut(edit self, trench: Trench, at: Vec2) {
  if not @service.network.has_cable_in(trench) or @service.cuts.has(trench) { return }
  @breaks.push(Break(trench, at))
  @effects.push(Effect { kind: :snap, at })
  @serve(@service.network)
}

pub fn World.mend(edit self, trench: Trench) {
  index = @breaks.find_where(it => it.trench == trench) else return
  @effects.push(Effect { kind: :splice, at: @breaks.remove(index).at })
  @serve(@service.network)
}

// ## Keeping the traffic on its routes

fn World.serve(edit self, take network: Network) {
  @service = Service(network, @breaks.map(it => it.trench), first: @service.switched)
  @steer_traffic()
  @disturb()
}

fn World.steer_traffic(edit self) {
  for id, connection in @service.network.connections {
    route = @service.carrier(id)
    if not @streams.has(id) {
      hue = hues.least_used(@streams.values().map(it => it.hue))

      // New traffic starts out in open water, and swings down onto its route.
      arc = chart.arc(chart.position(connection.from), chart.position(connection.to))
      @streams[id] = Stream(hue, arc)
    }

    @streams[id].follow(if route.is_empty() { none } else { @layout.trace(route) })
  }

  @revision += 1
}
