// The world that the page shows, and all that changes it: time, cuts, repairs and orders.
import shading { Vec2 }
import ../rules/atlas { Trench }
import ../rules/network { Network }
import ../rules/orders { Order, Refusal }
import ../sea/chart
import ../sea/world { World }
import ./controls
import ./progress
import ./saving

pub var world = World(saving.first_network())

// The world changes on every frame. Views read these instead, which seldom do.
pub live service = @world.service
pub live hues = Map.of(@world.streams.keys(), id => (id, @world.streams[id].hue))
pub live weak_trenches = @world.weak_trenches()
pub live sends_repair_ships = @world.sends_repair_ships
pub live has_trawlers = @world.has_trawlers
pub live exposures = @world.exposures
pub live has_new_orders = @world.has_new_orders

// ## Time, ships and trawlers

pub fn send_repair_ships(is_on: Bool) { @world.sends_repair_ships = is_on }

pub fn allow_trawlers(is_on: Bool) { @world.has_trawlers = is_on }

pub fn disturb() { @world.disturb() }

pub fn step(seconds: F32) {
  if pass_time(seconds) { note_change() }
}

// Returns whether a repair moved any route.
fn pass_time(seconds: F32) -> Bool {
  // While a cable is being moved, only a person cuts a trench.
  claim if controls.hand.moving is not none {
    every trench in @world.service.cuts { (old @world.service.cuts).has(trench) }
  }

  @world.step(seconds, holds_off_trawlers: controls.hand.moving is not none)
}

// ## Cuts and repairs

pub fn cut_or_mend(trench: Trench) {
  if @world.service.cuts.has(trench) {
    mend(trench)
  } else {
    before = copy @world.service
    @world.cut(trench, chart.bed(trench).middle())
    progress.note(@world.service, before_cut: before)
  }
}

pub fn drag_anchor(from: Vec2, to: Vec2) {
  (revision, before) = (@world.revision, copy @world.service)
  @world.drag_anchor(from, to)
  if @world.revision != revision { progress.note(@world.service, before_cut: before) }
}

pub fn mend_all() {
  for trench in copy @world.service.cuts { mend(trench) }
}

fn mend(trench: Trench) {
  if @world.mend(trench) { note_change() }
}

// ## Changing the network

// Every order comes through here. Returns the reason if it's refused.
pub fn carry_out(order: Order) -> Refusal? {
  if order.refusal(@world.service.network, cuts: @world.service.cuts) is some(reason) {
    return reason
  }

  match order {
    :lay(from, to, course, count) => @world.lay(from, to, course, count)
    :raise(cable_id) => @world.raise(cable_id)
    :resize(cable, count) => @world.resize(cable.id, count)
    :move_cable(cable, course) => if not @world.move_cable(cable.id, course) { return none }
    :link(from, to) => @world.link(from, to)
    :unlink(id) => @world.unlink(id)
    :supply(remedy) => @world.supply(remedy)
  }

  note_change()
  none
}

fn note_change() {
  saving.save(@world.service.network)
  progress.note(@world.service)
}

pub fn start_over(network: Network) {
  show(network)
  saving.save(@world.service.network)
}

// Puts another network in place of this one, without saving it.
pub fn show(network: Network) {
  controls.single_out(none)
  controls.drop()
  @world.start_over(network)
}
