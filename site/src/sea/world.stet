// The network, and everything that moves on and around it. Nothing here touches the GPU.
import shading { Vec2 }
import ../rules/atlas { Place, Trench }
import ../rules/exposure { Exposure }
import ../rules/laws
import ../rules/network { Network }
import ../rules/planner
import ../rules/remedy { Remedy }
import ../rules/routes { Cable, Course, StrandCount }
import ../rules/service { Service, nobody_is_displaced, stays_lit }
import ./breaks { Break }
import ./chart
import ./effects { Effect }
import ./hues
import ./layout { Layout }
import ./stream { Stream }
import ./trawlers { Fleet }

// `streams` has one for each connection, under the same id. `revision` goes up whenever the service
// changes, so that what's drawn from it can be kept until then. `has_new_orders` says whether
// there's been an order since the ocean was last whole, so that some routes may have been chosen
// round a break.
pub type World {
  pub readonly service: Service,
  pub readonly layout: Layout,
  pub readonly exposures: Map<Int, Exposure>,
  pub readonly streams: Map<Int, Stream> = Map(),
  pub readonly breaks: List<Break> = [],
  pub readonly effects: List<Effect> = [],
  pub readonly newest_cable: Laying? = none,
  pub readonly fleet: Fleet = Fleet(),
  pub readonly revision: Int = 0,
  pub readonly has_new_orders: Bool = false,
  pub sends_repair_ships: Bool = true,
  pub has_trawlers: Bool = true,
  time: F64 = 0.0,
}
  // The breaks on the chart are the cuts that the traffic is routed round.
  claim @service.cuts == @breaks.map(it => it.trench)
  claim are_shown(@exposures, @service.network)
  claim are_lit_by(@streams, @service)
  // What's drawn is kept until the revision changes.
  claim every method {
    @revision >= old @revision and (@revision > old @revision or identical(@service, old @service))
  }
  // Only an order changes a cable. Until there's been one in a broken ocean, the same goes for a
  // route.
  claim every pub method except [lay, link, raise, unlink, resize, move_cable, supply, start_over] {
    identical(@service.network.cables, old @service.network.cables)
      and (old @has_new_orders
        or (identical(@service.network, old @service.network) and not @has_new_orders))
  }
  claim not (@has_new_orders and @breaks.is_empty())
  // No order cuts a trench, or mends one that still has a cable.
  claim every pub method except [step, drag_anchor, cut, mend, start_over] {
    every trench: Trench {
      @service.cuts.has(trench) == (old @service.cuts).has(trench)
        or (not @service.cuts.has(trench) and not @service.network.has_cable_in(trench))
    }
  }
  // Connections come and go only when that's asked for, even if they lose their cables.
  claim every pub method except [link, unlink, start_over] {
    every id: Int {
      cities_of(@service.network, id) == cities_of(old @service.network, id)
    }
  }
  // The first two exceptions are only a series of cuts and repairs.
  claim every pub method except [step, drag_anchor, start_over] {
    nobody_is_displaced(@service, old @service)
  }
  // Only a cut puts traffic out, or taking something away. `raise` and `unlink` say whose.
  claim every pub method except [step, drag_anchor, cut, raise, unlink, start_over] {
    every id: Int { stays_lit(@service, old @service, id) }
  }

spec fn cities_of(network: Network, id: Int) -> (Place, Place)? {
  network.connections.get(id).map(it => (it.from, it.to))
}

// The exposed connections, and no others, each have a trench of their working route to show.
spec fn are_shown(exposures: Map<Int, Exposure>, network: Network) -> Bool {
  (every id, _ in exposures { network.connections.has(id) })
    and every id, connection in network.connections {
      match exposures.get(id) {
        some(found) =>
          connection.standing() == :exposed and laws.lies_in(connection.working, found.trench)
        none => connection.standing() != :exposed
      }
    }
}

// Each connection has a stream, which is lit just while its traffic gets through.
spec fn are_lit_by(streams: Map<Int, Stream>, service: Service) -> Bool {
  (every id, _ in streams { service.network.connections.has(id) })
    and every id, _ in service.network.connections {
      streams.get(id) is some(flow) and flow.is_lit == not service.carrier(id).is_empty()
    }
}

// A cable is drawn being paid out from its first city, though it can be used at once.
pub data Laying { id: Int, age: F32 = 0 }

pub fn World.new(network: Network) -> World {
  (service, layout) = (Service(network, []), Layout(network))
  var streams = Map<Int, Stream>()
  steer_traffic(edit streams, service, layout)
  World { service, layout, exposures: exposures_in(network), streams }
}

fn exposures_in(network: Network) -> Map<Int, Exposure> {
  claim are_shown(result, network)

  var found = Map<Int, Exposure>()
  for id, connection in network.connections {
    found[id] = exposure.exposure_of(network, connection) else continue
  }

  found
}

// The trenches whose cut would break an exposed connection, and that aren't cut already.
pub fn World.weak_trenches(self) -> List<Trench> {
  claim every trench: Trench {
    result.has(trench)
      == (not @service.cuts.has(trench) and any _, found in @exposures { found.trench == trench })
  }

  Trench.all.filter(
    trench => @exposures.any((_, it) => it.trench == trench) and not @service.cuts.has(trench)
  )
}

// The time for shaders, which starts again each hour so that it stays exact as an F32.
pub fn World.clock(self) -> F32 { F32(@time - (@time / 3600.0).floor() * 3600.0) }

// Returns whether a repair moved any route. While the trawlers are held off, none sets out, and one
// that's at sea cuts nothing.
pub fn World.step(edit self, seconds: F32, holds_off_trawlers: Bool = false) -> ignorable Bool {
  claim result == (@service.network != old @service.network)
  claim if holds_off_trawlers {
    every trench in @service.cuts { (old @service.cuts).has(trench) }
  }

  @time += seconds
  for _, edit flow in @streams { flow.step(seconds) }
  if edit @newest_cable is some(laying) { laying.age += seconds }
  effects.step(edit @effects, seconds)
  if @sends_repair_ships {
    for edit broken in @breaks { broken.effort += seconds }
  }

  has_moved = @breaks.first_where(it => it.spliced() == 1)?.trench is some(trench) and @mend(trench)
  if not @has_trawlers {
    @fleet.recall()
  } else if @fleet.step(seconds, @service, holds_off_trawlers, @revision) is some((from, to)) {
    @drag_anchor(from, to)
  }

  has_moved
}

pub fn World.disturb(edit self) { @fleet.disturb() }

// ## Planning

pub fn World.lay(edit self, from: Place, to: Place, course: Course, strands: StrandCount) {
  claim @newest_cable is some(laid)
    and @service.network.cables.get(laid.id)
      == Cable { id: laid.id, from, to, trenches: course, strands }
  claim every id, cable in old @service.network.cables { @service.network.cables.get(id) == cable }
  claim every id, _ in @service.network.cables {
    (old @service.network.cables).has(id) != (@newest_cable?.id == id)
  }

  claim planner.is_no_worse(@service.network, old @service.network, old @service.cuts)

  var network = copy @service.network
  @newest_cable = Laying { id: network.lay(from, to, course, strands) }
  @chime_at([from, to])
  @adopt(network)
}

pub fn World.link(edit self, from: Place, to: Place) {
  claim @service.network.links(from, to)
  claim every id, was in old @service.network.connections {
    planner.keeps(@service.network, id, was, old @service.cuts)
  }

  claim identical(@service.network.cables, old @service.network.cables)

  var network = copy @service.network
  _ = network.link(from, to)
  @chime_at([from, to])
  @adopt(network)
}

pub fn World.raise(edit self, cable_id: Int) {
  claim every id, was in old @service.network.connections {
    laws.runs_over(was.working, cable_id)
      or laws.runs_over(was.backup, cable_id)
      or (planner.keeps(@service.network, id, was, old @service.cuts)
        and stays_lit(@service, old @service, id))
  }

  claim every id: Int {
    @service.network.cables.get(id)
      == (if id == cable_id { none } else { (old @service.network.cables).get(id) })
  }

  var network = copy @service.network
  network.raise(cable_id)
  @adopt(network)
}

pub fn World.unlink(edit self, id: Int) {
  claim not @service.network.connections.has(id)
  claim every other, was in old @service.network.connections {
    other == id or planner.keeps(@service.network, other, was, old @service.cuts)
  }

  claim every other: Int { other == id or stays_lit(@service, old @service, other) }

  claim identical(@service.network.cables, old @service.network.cables)

  var network = copy @service.network
  network.unlink(id)
  @adopt(network)
}

// Sets a cable's count of strands, unless those in use wouldn't fit.
pub fn World.resize(edit self, cable_id: Int, strands: StrandCount) {
  spec before = old @service
  claim if before.network.cables.get(cable_id) is some(cable)
      and before.network.strands_in_use(cable).size <= strands {
    @service.network.cables.get(cable_id) == Cable { ..cable, strands }
  } else {
    identical(self, old self)
  }

  claim @service.network.cables.keys() == before.network.cables.keys()
  claim every other: Int {
    other == cable_id or @service.network.cables.get(other) == before.network.cables.get(other)
  }

  claim @service.cuts == before.cuts
  claim planner.nobody_loses_standing(@service.network, before.network)

  // Traffic only leaves its backup for a working route that's whole.
  claim every id in before.switched { @service.fate(id) is :on_backup | :working }

  resized = @service.resized(cable_id, strands) else return
  @settle(planner.replanned(resized), @breaks)
}

// Gives a cable another course. Returns false, and changes nothing, if a trench is cut or that's
// the course that it has.
pub fn World.move_cable(edit self, cable_id: Int, course: Course) -> Bool {
  spec before = old @service
  claim result
    == (before.cuts.is_empty()
      and before.network.cables.get(cable_id) is some(was)
      and was.trenches != course)
  claim if result {
    @service.network.cables.get(cable_id)
      == Cable { ..before.network.cables[cable_id], trenches: course }
  } else {
    identical(self, old self)
  }

  claim @service.network.cables.keys() == before.network.cables.keys()
  claim every other: Int {
    other == cable_id or @service.network.cables.get(other) == before.network.cables.get(other)
  }

  claim every id: Int { stays_lit(@service, before, id) }

  // Only a backup that the move made unsafe is lost, and never by a connection that's off the
  // cable.
  claim every id, was in before.network.connections {
    was.backup.is_empty()
      or @service.network.connections.get(id)?.standing() == :protected
      or (result and before.network.is_made_unsafe(id, @service.network.cables[cable_id]))
  }

  claim every id, was in before.network.connections {
    laws.runs_over(was.working, cable_id)
      or laws.runs_over(was.backup, cable_id)
      or planner.keeps(@service.network, id, was, before.cuts)
  }

  cable = copy (@service.network.cables.get(cable_id) else return false)
  if not @service.cuts.is_empty() or course == cable.trenches { return false }

  var network = copy @service.network
  network.move_cable(cable_id, course)
  @chime_at([cable.from, cable.to])
  @adopt(network)
  true
}

// Carries out a whole remedy as one order, unless a trench is cut.
pub fn World.supply(edit self, remedy: Remedy) {
  spec before = old @service
  claim if before.cuts.is_empty() {
    @service.network.connections.get(remedy.id)?.standing() == remedy.promised
      and remedy.is_all_that_changed(@service.network, before.network)
  } else {
    identical(self, old self)
  }

  claim planner.nobody_loses_standing(@service.network, before.network)

  if not @service.cuts.is_empty() { return }
  supplied = Service(remedy.applied_to(@service.network), [])
  planned = planner.replanned(supplied, first_call: remedy.id)
  if planned.network.connections[remedy.id].standing() != remedy.promised {
    panic("the remedy wouldn't do what it promised")
  }

  for cable in remedy.cables { @chime_at([cable.from, cable.to]) }
  @settle(planned, [])
}

// Ids start again in a new network, so nothing that's kept by id can stay.
pub fn World.start_over(edit self, network: Network) {
  @newest_cable = none
  @fleet.recall()
  @serve(Service(Network(), []), Map(), [])
  @adopt(network)
}

fn World.chime_at(edit self, cities: [Place]) {
  for city in cities {
    @effects.push(Effect { kind: :splice, at: chart.position(city) })
  }
}

// Plans a changed network, and puts it in place of the present one.
fn World.adopt(edit self, network: Network) {
  claim identical(@service.network.cables, network.cables)
  claim planner.is_no_worse(@service.network, network, old @service.cuts)
  claim every trench: Trench {
    @service.cuts.has(trench) == ((old @service.cuts).has(trench) and network.has_cable_in(trench))
  }

  claim every id: Int {
    network.connections.get(id) != (old @service.network.connections).get(id)
      or stays_lit(@service, old @service, id)
  }

  breaks = @breaks.filter(it => network.has_cable_in(it.trench))
  changed = @service.changed_to(network, breaks.map(it => it.trench))
  planned = planner.replanned(changed)
  proof network.ignores_empty_trenches(changed.cuts, @service.cuts)
  proof planned.network.ignores_empty_trenches(changed.cuts, @service.cuts)
  prove planner.is_no_worse(planned.network, network, @service.cuts)
  prove every id: Int {
    network.connections.get(id) != @service.network.connections.get(id)
      or stays_lit(changed, @service, id)
  }

  @settle(planned, breaks)
}

// Every order ends here, once it has been planned.
fn World.settle(edit self, take planned: Service, take breaks: List<Break>) {
  proved require planned.cuts == breaks.map(it => it.trench)
  claim identical(@service, planned)

  @layout = Layout(planned.network)
  @serve(planned, exposures_in(planned.network), breaks)
  @has_new_orders = not @breaks.is_empty()
}

// ## Accidents

// Cuts the trench of each cable that the stroke crosses, in the order that the anchor reaches them.
pub fn World.drag_anchor(edit self, from: Vec2, to: Vec2) {
  claim identical(@service.network, old @service.network)

  effects.stir_silt(edit @effects, from, to)
  snags = @service.network.cables.values().flat_map(cable => @layout.snags(cable, from, to))
  for snag in snags.sorted_by(it => (it.at - from).length()) {
    bed = chart.bed(snag.trench)
    @cut(snag.trench, bed.at(bed.approach(snag.at).along))
  }
}

// Cuts every cable in a trench. An empty trench comes to no harm.
pub fn World.cut(edit self, trench: Trench, at: Vec2) {
  spec before = old @service
  spec has_cable = any _, cable in before.network.cables { cable.trenches.has(trench) }
  claim identical(@service.network, before.network)
  claim @service.cuts
    == (if has_cable and not before.cuts.has(trench) {
      before.cuts + [trench]
    } else {
      before.cuts
    })

  // A connection that was marked protected still gets through.
  claim every id, connection in before.network.connections {
    if before.is_covered(id) {
      laws.leads(@service.carrier(id), connection.from, connection.to)
    }
  }

  // A connection whose details named this trench is put out.
  claim every id: Int {
    exposure.fatal_cut(before, id) != trench or @service.carrier(id).is_empty()
  }

  // Traffic that's on its backup stays there, unless that's what is cut.
  claim every id in before.switched {
    @service.switched.has(id) or laws.lies_in(before.network.connections[id].backup, trench)
  }

  if not @service.network.has_cable_in(trench) or @service.cuts.has(trench) { return }
  @effects.push(Effect { kind: :snap, at })
  @serve(@service.after_cut(trench), @exposures, @breaks + [Break(trench, at)])
  prove every id, connection in before.network.connections {
    if before.is_covered(id) {
      laws.leads(@service.carrier(id), connection.from, connection.to)
    }
  } by {
    service.covered_survives_another_cut(before, @service, id, trench)
  }
}

// Returns whether it moved any route.
pub fn World.mend(edit self, trench: Trench) -> ignorable Bool {
  claim result == (@service.network != old @service.network)
  claim planner.is_no_worse(@service.network, old @service.network, @service.cuts)
  claim every other: Trench {
    @service.cuts.has(other) == (other != trench and (old @service.cuts).has(other))
  }

  mended = @breaks.first_where(it => it.trench == trench) else return false
  @effects.push(Effect { kind: :splice, at: mended.at })
  breaks = @breaks.filter(it => it.trench != trench)
  repaired = @service.changed_to(@service.network, breaks.map(it => it.trench))

  // Without these steps, the proof takes a long search.
  prove every cut in repaired.cuts { @service.cuts.has(cut) }
  prove every id in @service.switched {
    repaired.switched.has(id)
      or not laws.is_broken(@service.network.connections[id].working, repaired.cuts)
  }

  prove every id: Int { stays_lit(repaired, @service, id) }

  if not @has_new_orders {
    @serve(repaired, @exposures, breaks)
    return false
  }

  planned = planner.replanned(repaired)
  @serve(planned, exposures_in(planned.network), breaks)
  @service.network != repaired.network
}

// ## Keeping the traffic on its routes

// These change together, since each has to agree with the others.
fn World.serve(
  edit self,
  take next: Service,
  take exposures: Map<Int, Exposure>,
  take breaks: List<Break>,
) {
  proved require are_shown(exposures, next.network) and next.cuts == breaks.map(it => it.trench)
  claim identical(@service, next)
  claim @has_new_orders == (old @has_new_orders and not @breaks.is_empty())

  (@service, @exposures, @breaks) = (next, exposures, breaks)
  if @breaks.is_empty() { @has_new_orders = false }
  steer_traffic(edit @streams, @service, @layout)
  @revision += 1
  @disturb()
}

fn steer_traffic(edit streams: Map<Int, Stream>, service: Service, layout: Layout) {
  claim are_lit_by(streams, service)

  streams.retain((id, _) => service.network.connections.has(id))
  for id, connection in service.network.connections {
    invariant every known, _ in streams { service.network.connections.has(known) }
    invariant every done, _ in service.network.connections {
      _rest.has(done)
        or (streams.get(done) is some(flow) and flow.is_lit == not service.carrier(done).is_empty())
    }

    route = service.carrier(id)
    if not streams.has(id) {
      hue = hues.least_used(streams.values().map(it => it.hue))

      // New traffic starts out in open water, and swings down onto its route.
      arc = chart.arc(chart.position(connection.from), chart.position(connection.to))
      streams[id] = Stream(hue, arc)
    }

    streams[id].follow(if route.is_empty() { none } else { layout.trace(route) })
  }
}
