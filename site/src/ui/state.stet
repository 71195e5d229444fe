// All that the page knows, and the ways in which it changes.
import extra/gestures
import ../sea/hand { Hand }
import ../sea/lens { Lens }
import ../sea/opening
import ../sea/world { World }

pub var world = World(opening.network())
pub var lens = Lens(1280.0, 800.0)
pub var hand = Hand()
var pointers = gestures.Pointers.new()

// The world changes on every frame. Views read these instead, which seldom do.
pub live service = @world.service
pub live hues = Map.of(@world.streams.keys(), id => (id, @world.streams[id].hue))
pub live weak_trenches = @world.weak_trenches()
pub live sends_repair_ships = @world.sends_repair_ships

pub fn send_repair_ships(is_on: Bool) { @world.sends_repair_ships = is_on }

pub fn mend_all() {
  for trench in copy @world.service.cuts { @world.mend(trench) }
}

pub fn step(seconds: F32) { @world.step(seconds) }

pub fn fit(width: F64, height: F64) {
  if not @lens.fits(width, height) { @lens = Lens(width, height) }
}

pub fn look(motion: gestures.Motion) { @lens.follow(motion) }

// ## The pointer

// One finger or the main button works on the ocean. A second finger, another button or Shift moves
// the view instead.
pub fn press(event: PointerEvent) {
  @pointers.press(event)
  if @pointers.count() > 1 or event.button != 0 or event.shift {
    @hand.let_go()
  } else {
    @hand.press(@lens.point_under(event.x, event.y))
  }
}

pub fn move(event: PointerEvent) {
  motion = @pointers.move(event) else return
  if @hand.grip == :empty {
    look(motion)
  } else {
    @hand.drag(edit @world, @lens.point_under(event.x, event.y))
  }
}

pub fn lift(event: PointerEvent) {
  @pointers.lift(event)
  @hand.let_go()
}

pub fn cancel(event: PointerEvent) {
  @pointers.cancel(event)
  @hand.let_go()
}
