// What the person is doing on the chart, in the chart's own units.
import shading { Vec2 }
import ./world { World }

pub type Grip = empty | anchor

pub type Hand { pub readonly at: Vec2? = none, pub readonly grip: Grip = :empty }

pub fn Hand.new() -> Hand { Hand {} }

// Where the anchor is, if it's down.
pub fn Hand.anchor(self) -> Vec2? {
  if @grip == :anchor { @at } else { none }
}

pub fn Hand.press(edit self, at: Vec2) { (@at, @grip) = (at, :anchor) }

pub fn Hand.drag(edit self, edit world: World, to: Vec2) {
  if @anchor() is some(from) { world.drag_anchor(from, to) }
  @at = to
}

pub fn Hand.let_go(edit self) { @grip = :empty }
