// All that the page knows, and the ways in which it changes.
import shading { Vec2 }
import extra/gestures
import ../rules/atlas { Place, Trench }
import ../rules/exposure
import ../rules/network { Network }
import ../rules/orders { Order, Refusal }
import ../rules/remedy { remedy_for, remedy_once_mended }
import ../rules/routes { Cable, StrandCount }
import ../sea/chart
import ../sea/hand { Focus, Hand, Tool }
import ../sea/lens { Lens }
import ../sea/world { World }
import ./ordering
import ./placards
import ./progress
import ./saving

// How near to a city the pointer has to be, in the page's pixels.
const reach: F32 = 24

pub var world = World(saving.first_network())
pub var lens = Lens(1280.0, 800.0)
pub var hand = Hand()
var pointers = gestures.Pointers.new()

// The world changes on every frame. Views read these instead, which seldom do.
pub live service = @world.service
pub live hues = Map.of(@world.streams.keys(), id => (id, @world.streams[id].hue))
pub live weak_trenches = @world.weak_trenches()
pub live sends_repair_ships = @world.sends_repair_ships
pub live has_trawlers = @world.has_trawlers
pub live exposures = @world.exposures
live network = @service.network
live has_new_orders = @world.has_new_orders
pub live focus = @hand.focus
pub live tool = @hand.tool
pub live strands = @hand.strands
pub live moving = @hand.moving?.cable
pub live first_city = @hand.sketch?.from
pub live cable_tip = @hand.sketch?.tip()
pub live ways_on = @hand.ways_on()

// The cut that's named in the open details, which is ringed along with the weak trenches.
pub live fatal_cut = if @focus is some(:connection(id)) {
  exposure.fatal_cut(@service, id)
} else {
  none
}

pub live ringed = Trench.all.filter(trench => @weak_trenches.has(trench) or @fatal_cut == trench)

// The remedy that's named in the open details. A cut doesn't change it.
pub live open_remedy = match @focus {
  some(:connection(id)) if @has_new_orders => remedy_once_mended(@network, id)
  some(:connection(id)) => remedy_for(@network, id)
  else => none
}

pub live picked = @open_remedy?.cables else []
pub live hindrances = @open_remedy.map(it => orders.hindrances(it, @network, @service.cuts)) else []

pub fn take_up(chosen: Tool) { @hand.take_up(chosen) }

pub fn set_strands(count: StrandCount) { @hand.strands = count }

pub fn send_repair_ships(is_on: Bool) { @world.sends_repair_ships = is_on }

pub fn allow_trawlers(is_on: Bool) { @world.has_trawlers = is_on }

pub fn single_out(chosen: Focus?) { @hand.focus = chosen }

pub fn begin_move(cable: Cable) { @hand.begin_move(cable) }

pub fn drop() { @hand.drop() }

pub fn dismiss() {
  if @hand.sketch is none and @hand.moving is none { @hand.focus = none }
  @hand.drop()
}

pub fn cut_or_mend(trench: Trench) {
  if @world.service.cuts.has(trench) {
    mend(trench)
  } else {
    before = copy @world.service
    @world.cut(trench, chart.bed(trench).middle())
    progress.note(@world.service, before_cut: before)
  }
}

fn drag_anchor(from: Vec2, to: Vec2) {
  (revision, before) = (@world.revision, copy @world.service)
  @world.drag_anchor(from, to)
  if @world.revision != revision { progress.note(@world.service, before_cut: before) }
}

pub fn mend_all() {
  for trench in copy @world.service.cuts { mend(trench) }
}

fn mend(trench: Trench) {
  if @world.mend(trench) { note_change() }
}

pub fn step(seconds: F32) {
  if pass_time(seconds) { note_change() }
}

// Returns whether a repair moved any route.
fn pass_time(seconds: F32) -> Bool {
  // While a cable is being moved, only a person cuts a trench.
  claim if old @hand.moving is not none {
    every trench in @world.service.cuts { (old @world.service.cuts).has(trench) }
  }

  @world.step(seconds, holds_off_trawlers: @hand.moving is not none)
}

pub fn fit(width: F64, height: F64) {
  if not @lens.fits(width, height) { @lens = Lens(width, height) }
}

pub fn look(motion: gestures.Motion) { @lens.follow(motion) }

pub fn show_city(city: Place, name_size: Vec2) {
  (top_left, bottom_right) = placards.corners_of(@lens, city, name_size)
  @lens.bring_into_view(top_left, bottom_right)
}

// ## The pointer

// One finger or the main button works on the ocean. A second finger, another button or Shift moves
// the view instead.
pub fn press(event: PointerEvent) {
  @world.disturb()
  @pointers.press(event)
  if @pointers.count() > 1 or not is_plain(event) {
    @hand.abandon_drag()
  } else {
    @hand.reach = reach * @lens.pixel()
    @hand.press(@world, @lens.point_under(event.x, event.y))
  }
}

fn is_plain(event: PointerEvent) -> Bool { event.button == 0 and not event.shift }

pub fn slide(event: PointerEvent) {
  motion = @pointers.move(event)
  if not @hand.is_dragging and motion is some(panning) {
    look(panning)
  } else if motion is not none or @pointers.count() == 0 {
    to = @lens.point_under(event.x, event.y)
    if @hand.anchor() is some(from) { drag_anchor(from, to) }
    @hand.slide(to)
  }
}

pub fn lift(event: PointerEvent) {
  if @pointers.lift(event) {
    @hand.tap(@world, @lens.point_under(event.x, event.y))
    if is_plain(event) and not @hand.is_dragging { @hand.drop() }
  }

  let_go()
}

pub fn cancel(event: PointerEvent) {
  @pointers.cancel(event)
  @hand.abandon_drag()
}

// The same as a tap on the city.
pub fn choose(city: Place) {
  @hand.press(@world, chart.position(city))
  let_go()
}

fn let_go() {
  order = @hand.release() catch dead_end { return ordering.refuse(dead_end) }
  if order is some(given) { ordering.give(given) }
}

pub fn steer(trench: Trench) {
  order = @hand.steer(trench) catch dead_end { return ordering.refuse(dead_end) }
  if order is some(given) { ordering.give(given) }
}

// ## Changing the network

// Every order comes through here. Returns the reason if it's refused.
pub fn carry_out(order: Order) -> Refusal? {
  if order.refusal(@world.service.network, cuts: @world.service.cuts) is some(reason) {
    return reason
  }

  match order {
    :lay(from, to, course, count) => @world.lay(from, to, course, count)
    :raise(cable_id) => @world.raise(cable_id)
    :resize(cable, count) => @world.resize(cable.id, count)
    :move_cable(cable, course) => if not @world.move_cable(cable.id, course) { return none }
    :link(from, to) => @world.link(from, to)
    :unlink(id) => @world.unlink(id)
    :supply(remedy) => @world.supply(remedy)
  }

  note_change()
  none
}

fn note_change() {
  saving.save(@world.service.network)
  progress.note(@world.service)
}

pub fn start_over(network: Network) {
  show(network)
  saving.save(@world.service.network)
}

pub fn show(network: Network) {
  @hand.focus = none
  @hand.drop()
  @world.start_over(network)
}
