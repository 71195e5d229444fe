// What the person is doing on the chart, in the chart's own units.
import shading { Vec2 }
import ../rules/atlas { Place, Trench }
import ../rules/orders { Order }
import ../rules/routes { Cable, StrandCount }
import ./chart
import ./sketch { Sketch }
import ./tracing { Tracing }
import ./world { World }

pub type Tool = anchor | cable | link

// A city that the chosen trenches can't go on to, so that there's nothing to order.
pub data DeadEnd { city: Place }

// If the order is for a cable, its course leaves `start` by these trenches, in this order.
spec fn begins_in(order: Order, start: Place, trenches: [Trench]) -> Bool {
  match order {
    :lay(from, _, course, _) => from == start and course.starts_with(trenches)
    :move_cable(cable, course) if start == cable.to => course.reversed().starts_with(trenches)
    :move_cable(_, course) => course.starts_with(trenches)
    else => true
  }
}

pub type Focus = connection(Int) | cable(Int)

// A cable whose new course is being drawn, and the tool to go back to afterward.
pub data Move { cable: Cable, tool_before: Tool }

// `focus` is what has been singled out for a closer look. `reach` is how near to a city counts as
// on it. `sketch_before_drag` is what to go back to, if the drag turns out to be a pinch.
pub type Hand {
  pub readonly tool: Tool = :anchor,
  pub readonly at: Vec2? = none,
  pub readonly is_dragging: Bool = false,
  pub readonly sketch: Sketch? = none,
  pub readonly moving: Move? = none,
  pub focus: Focus? = none,
  pub strands: StrandCount = 4,
  pub reach: F32 = 2.5,
  sketch_before_drag: Sketch? = none,
}

pub fn Hand.new() -> Hand { Hand {} }

pub fn Hand.take_up(edit self, tool: Tool) {
  @drop()
  @tool = tool
}

// The next course that's drawn is for this cable, and not for a new one.
pub fn Hand.begin_move(edit self, cable: Cable) {
  @drop()
  (@moving, @tool) = (Move { cable, tool_before: @tool }, :cable)
}

// Gives up whatever was begun.
pub fn Hand.drop(edit self) {
  (@is_dragging, @sketch) = (false, none)
  if @moving.take() is some(move) { @tool = move.tool_before }
}

// Gives up the drag, but keeps a cable or a link that was waiting before it.
pub fn Hand.abandon_drag(edit self) {
  if not @is_dragging { return }
  (@is_dragging, @sketch) = (false, @sketch_before_drag.take())
  if @sketch is some(sketch) { @at = chart.position(sketch.tip()) }
}

// Where the anchor is, if it's down.
pub fn Hand.anchor(self) -> Vec2? {
  if @tool == :anchor and @is_dragging { @at } else { none }
}

// A cable or a link can be dragged from city to city, or made by a tap on each. A press on open sea
// leaves it alone, since that may be the start of a pan. One on its first city starts it afresh.
pub fn Hand.press(edit self, world: World, at: Vec2) {
  claim if old @sketch is some(before) and chart.city_near(at, @reach) != before.from {
    @sketch is some(after) and after.from == before.from and after.chosen() == before.chosen()
  }

  if @tool == :anchor {
    (@at, @is_dragging, @sketch_before_drag) = (at, true, none)
  } else if chart.city_near(at, @reach) is some(city) {
    (@at, @is_dragging, @sketch_before_drag) = (at, true, @sketch)
    if @sketch is none or @sketch?.from == city {
      @sketch = Sketch(city, tracing: Tracing(world, city))
    }

    @aim(at)
  }
}

// The pointer has gone to this point, whether or not it's pressed.
pub fn Hand.slide(edit self, to: Vec2) {
  claim @sketch?.from == (old @sketch)?.from and @sketch?.chosen() == (old @sketch)?.chosen()

  if @is_dragging and @at is some(from) and edit @sketch is some(sketch) { sketch.draw(from, to) }
  @at = to
  @aim(to)
}

// A sketch that's let go on its first city waits for a second one.
pub fn Hand.release(edit self) -> Order? {
  claim if succeeds and result is some(order) {
    old @sketch is some(before) and begins_in(order, before.from, before.chosen())
  }

  claim if @sketch is some(after)
      and @at is some(at)
      and chart.city_near(at, @reach) != after.from {
    old @sketch is some(before) and after.from == before.from and after.chosen() == before.chosen()
  }

  if not @is_dragging { return none }
  @is_dragging = false
  sketch = try @sketch.take()
  if chart.city_near(try @at, @reach) == sketch.from {
    @sketch = Sketch(sketch.from)
    return none
  }

  @finish(sketch, sketch.to)
}

// What a sketch asks for, once it has ended at a city or at sea. A move ends with it either way.
fn Hand.finish(edit self, sketch: Sketch, to: Place?) -> Order? {
  if @tool == :cable and to is some(city) and not routes.joins(sketch.course, sketch.from, city) {
    @drop()
    fail DeadEnd { city }
  }

  if @moving is some(move) {
    cable = copy move.cable
    @drop()
    return :move_cable(
      cable,
      if sketch.from == cable.to { sketch.course.reversed() } else { sketch.course },
    )
  }

  if @tool == :link { return :link(sketch.from, try to) }
  :lay(sketch.from, try to, sketch.course, @strands)
}

// The trenches that a waiting cable can take next.
pub fn Hand.ways_on(self) -> List<Trench> {
  if @tool != :cable or @is_dragging { return [] }
  @sketch?.ways_on() else []
}

// Takes a waiting cable along one more trench, and orders it once it has reached a city.
pub fn Hand.steer(edit self, trench: Trench) -> Order? {
  claim if succeeds and old @sketch is some(was) and (old self).ways_on().has(trench) {
    match result {
      some(order) => begins_in(order, was.from, was.chosen() + [trench])
      none =>
        @sketch is some(now) and now.from == was.from and now.chosen() == was.chosen() + [trench]
    }
  }

  if not @ways_on().has(trench) { return none }
  sketch = (try @sketch.take()).going_on_by(trench)
  if sketch.tip().is_city() { return @finish(sketch, sketch.tip()) }
  @sketch = sketch
  none
}

// A tap that isn't on a city singles out the cable under it, or clears the focus.
pub fn Hand.tap(edit self, world: World, at: Vec2) {
  if @tool != :anchor and chart.city_near(at, @reach) is not none { return }
  @focus = world.layout.cable_near(at, @reach * 0.7).map(id => Focus.cable(id))
}

fn Hand.aim(edit self, at: Vec2) {
  edit sketch = @sketch else return
  city = chart.city_near(at, @reach)
  if @tool == :cable {
    sketch.aim_course_at(at, city, @moving?.cable.id)
  } else {
    sketch.aim_at(city)
  }
}
