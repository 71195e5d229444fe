// The person's hand, and the buttons, keys and pointer that work it.
import extra/gestures
import ../rules/atlas { Place, Trench }
import ../rules/routes { Cable, StrandCount }
import ../sea/chart
import ../sea/hand { Focus, Hand, Tool }
import ./ocean
import ./ordering
import ./viewport

pub var hand = Hand()

// The hand changes whenever the pointer does. Views read these instead.
pub live focus = @hand.focus
pub live tool = @hand.tool
pub live strands = @hand.strands
pub live moving = @hand.moving?.cable
pub live first_city = @hand.sketch?.from
pub live cable_tip = @hand.sketch?.tip()
pub live ways_on = @hand.ways_on()

// ## Buttons and keys

pub fn take_up(chosen: Tool) { @hand.take_up(chosen) }

pub fn set_strands(count: StrandCount) { @hand.strands = count }

pub fn single_out(chosen: Focus?) { @hand.focus = chosen }

pub fn begin_move(cable: Cable) { @hand.begin_move(cable) }

pub fn drop() { @hand.drop() }

pub fn dismiss() {
  if @hand.sketch is none and @hand.moving is none { @hand.focus = none }
  @hand.drop()
}

// The same as a tap on the city.
pub fn choose(city: Place) {
  @hand.press(ocean.world, chart.position(city))
  let_go()
}

pub fn steer(trench: Trench) {
  order = @hand.steer(trench) catch dead_end { return ordering.refuse(dead_end) }
  if order is some(given) { ordering.give(given) }
}

// ## The pointer

// How near to a city the pointer has to be, in the page's pixels.
const reach: F32 = 24

var pointers = gestures.Pointers.new()

// One finger or the main button works on the ocean. A second finger, another button or Shift moves
// the view instead.
pub fn press(event: PointerEvent) {
  ocean.disturb()
  @pointers.press(event)
  if @pointers.count() > 1 or not is_plain(event) {
    @hand.abandon_drag()
  } else {
    @hand.reach = reach * viewport.lens.pixel()
    @hand.press(ocean.world, viewport.lens.point_under(event.x, event.y))
  }
}

fn is_plain(event: PointerEvent) -> Bool { event.button == 0 and not event.shift }

pub fn slide(event: PointerEvent) {
  motion = @pointers.move(event)
  if not @hand.is_dragging and motion is some(panning) {
    viewport.look(panning)
  } else if motion is not none or @pointers.count() == 0 {
    to = viewport.lens.point_under(event.x, event.y)
    if @hand.anchor() is some(from) { ocean.drag_anchor(from, to) }
    @hand.slide(to)
  }
}

pub fn lift(event: PointerEvent) {
  if @pointers.lift(event) {
    @hand.tap(ocean.world, viewport.lens.point_under(event.x, event.y))
    if is_plain(event) and not @hand.is_dragging { @hand.drop() }
  }

  let_go()
}

pub fn cancel(event: PointerEvent) {
  @pointers.cancel(event)
  @hand.abandon_drag()
}

fn let_go() {
  order = @hand.release() catch dead_end { return ordering.refuse(dead_end) }
  if order is some(given) { ordering.give(given) }
}
