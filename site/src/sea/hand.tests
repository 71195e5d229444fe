import random
import ../rules/network { Network }
import ./crowds
import ./layout

fn draw(edit hand: Hand, world: World, stroke: [Vec2]) -> Order? {
  hand.press(world, stroke[0])
  for point in stroke[1..] { hand.slide(point) }
  hand.release()
}

fn drag_through(edit hand: Hand, places: [Place]) -> Order? {
  draw(edit hand, World(Network()), places.map(chart.position))
}

fn holding(tool: Tool) -> Hand { Hand { tool } }

test "a drag from city to city lays a cable along the stroke" {
  var hand = holding(:cable)
  hand.strands = 6
  expect drag_through(edit hand, [:new_york, :sohm, :bermuda])
    == :lay(:new_york, :bermuda, [:hudson, :kelvin], 6)
  expect hand.sketch is none
}

test "a tap on each city takes the shortest way" {
  var hand = holding(:cable)
  expect drag_through(edit hand, [:new_york]) is none
  expect drag_through(edit hand, [:bermuda])
    == :lay(:new_york, :bermuda, [:baltimore, :hatteras], 4)
}

test "nothing is ordered from open water, to open water, or from a city to itself" {
  var hand = holding(:link)
  expect drag_through(edit hand, [:sohm, :bermuda]) is none
  expect drag_through(edit hand, [:bermuda, :sohm]) is none and hand.sketch is none
  expect drag_through(edit hand, [:bermuda, :sohm, :bermuda]) is none
  expect drag_through(edit hand, [:dakar]) == :link(:bermuda, :dakar)
}

// Half the points are on or near a city, and the rest are anywhere, even far off the chart.
fn any_point(edit rng: random.Rng) -> Vec2 {
  spread: F32 = if rng.below(2) == 0 { 5 } else { 200 }
  city = chart.position(atlas.cities[rng.below(atlas.cities.size)])
  city + (shading.vec2(F32(rng.float()), F32(rng.float())) - 0.5) * spread
}

test "however the pointer wanders, a cable runs unbroken between two different cities" (seed: u16) {
  var hand = holding(:cable), rng = random.new(seed)
  world = World(Network())
  for _ in 0..20 {
    hand.press(world, any_point(edit rng))
    for _ in 0..rng.below(6) { hand.slide(any_point(edit rng)) }
    some(:lay(from, to, course, _)) = hand.release() else continue
    expect from != to and from.is_city() and to.is_city()

    var here = from
    for k, trench in course {
      expect (trench.from == here or trench.to == here) and (k == 0 or not here.is_city())
      expect not course[..k].has(trench)
      here = trench.across_from(here)
    }

    expect here == to
  }
}

// Every course of up to `most` trenches that goes on from the last of `passed` to a city.
fn every_course(passed: [Place], most: Int) -> List<List<Trench>> {
  here = passed[passed.size - 1]
  if passed.size > 1 and here.is_city() { return [[]] }
  var found = List<List<Trench>>()
  for trench in Trench.all.filter(it => most > 0 and (it.from == here or it.to == here)) {
    next = trench.across_from(here)
    if passed.has(next) { continue }
    for rest in every_course(passed + [next], most - 1) { found.push([trench] + rest) }
  }

  found
}

test "each course of up to six trenches can be traced by the pointer, or steered by keys" {
  from = each(atlas.cities)
  world = World(Network())
  for course in every_course([from], 6) {
    path = chart.line_along(from, course)
    to = chart.city_near(path.at(path.length()), 0.1) else panic("it ends at a city")
    var hand = holding(:cable)
    hand.press(world, path.at(0))
    for point in path.spaced(course.size * 4) { hand.slide(point) }
    expect hand.release() == :lay(from, to, course, 4)

    expect drag_through(edit hand, [from]) is none
    for trench in course[..course.size - 1] {
      expect hand.steer(trench) is none and not hand.ways_on().has(trench)
    }

    expect hand.steer(course[course.size - 1]) == :lay(from, to, course, 4)
    expect hand.sketch is none
  }
}

// ## Choosing trenches, and then a city

// A search of every way on from the last of `passed` to `to`, for the shortest that's under
// `limit`.
fn shortest_rest(passed: [Place], to: Place, limit: Int = 99_999) -> List<Trench>? {
  here = passed[passed.size - 1]
  if here == to { return [] }
  if here.is_city() { return none }
  var best: List<Trench>? = none, most = limit
  for trench in Trench.all.filter(it => it.from == here or it.to == here) {
    next = trench.across_from(here)
    if passed.has(next) or trench.kilometers() >= most { continue }
    way = [trench]
      + (shortest_rest(passed + [next], to, limit: most - trench.kilometers()) else continue)
    most = way.sum(it => it.kilometers())
    best = way
  }

  best
}

// Chooses a city, and up to 12 trenches that stay out at sea. Returns the places that they pass.
fn set_out(edit hand: Hand, from: Place, edit rng: random.Rng) -> List<Place> {
  expect drag_through(edit hand, [from]) is none
  var passed: List<Place> = [from]
  for _ in 0..=rng.below(12) {
    here = passed[passed.size - 1]
    ways = hand.ways_on().filter(it => not it.across_from(here).is_city())
    if ways.is_empty() { break }
    trench = ways[rng.below(ways.size)]
    expect hand.steer(trench) is none
    passed.push(trench.across_from(here))
  }

  passed
}

test "after any trenches, any city is reached by the shortest way that's left, or is refused" (
  seed: u16,
) {
  set_time_limit(2m)
  var rng = random.new(seed), cities = copy atlas.cities
  rng.shuffle(edit cities)
  for to in cities[1..] {
    (from, is_move, is_backward) = (cities[0], rng.below(2) == 0, rng.below(2) == 0)
    ends = if is_backward { (to, from) } else { (from, to) }
    cable = Cable { id: 0, from: ends.0, to: ends.1, trenches: [:kane], strands: 4 }
    var hand = holding(:cable)
    if is_move { hand.begin_move(cable) }
    passed = set_out(edit hand, from, edit rng)
    chosen = copy (hand.sketch?.chosen() else panic("it's waiting"))

    // The pointer may wander on its way to the city, and while it's pressed there.
    for _ in 0..rng.below(3) { hand.slide(any_point(edit rng)) }
    slips = List.filled_by(rng.below(3), _ => Place.all[rng.below(Place.all.size)])
    stroke = [to] + slips + [to]
    if shortest_rest(passed, to) is some(rest) {
      course = chosen + rest
      expect drag_through(edit hand, stroke)
        == (if is_move {
          Order.move_cable(cable, if is_backward { course.reversed() } else { course })
        } else {
          Order.lay(from, to, course, 4)
        })
    } else {
      expect drag_through(edit hand, stroke) fails DeadEnd { city: to }
    }

    expect hand.sketch is none and hand.moving is none
  }
}

test "a tap or a stroke from the first city starts the course afresh, whatever was chosen" (
  seed: u16,
) {
  var rng = random.new(seed), hand = holding(:cable)
  _ = set_out(edit hand, :new_york, edit rng)
  expect drag_through(edit hand, [:new_york, :sohm, :bermuda])
    == :lay(:new_york, :bermuda, [:hudson, :kelvin], 4)

  _ = set_out(edit hand, :new_york, edit rng)
  expect drag_through(edit hand, [:new_york]) is none
  expect drag_through(edit hand, [:bermuda])
    == :lay(:new_york, :bermuda, [:baltimore, :hatteras], 4)
}

// ## Moving a cable

const to_bermuda = Cable {
  id: 0,
  from: :new_york,
  to: :bermuda,
  trenches: [:baltimore, :hatteras],
  strands: 2,
}

fn moving_with(tool: Tool) -> Hand {
  var hand = holding(tool)
  hand.begin_move(to_bermuda)
  hand
}

test "a move is drawn from either city, by a stroke or by keys, and then the tool comes back" {
  (tool, is_backward) = (each(Tool.all), each(false, true))
  var hand = moving_with(tool), places: List<Place> = [:new_york, :sohm, :bermuda]
  var course: List<Trench> = [:hudson, :kelvin]
  if is_backward { (places, course) = (places.reversed(), course.reversed()) }

  expect drag_through(edit hand, places) == :move_cable(to_bermuda, [:hudson, :kelvin])
  expect hand.moving is none and hand.tool == tool

  hand.begin_move(to_bermuda)
  expect drag_through(edit hand, places[..1]) is none and hand.steer(course[0]) is none
  expect hand.steer(course[1]) == :move_cable(to_bermuda, [:hudson, :kelvin])
  expect hand.moving is none and hand.sketch is none and hand.tool == tool
}

test "a second move takes the place of the first, and another tool takes the place of both" {
  var hand = moving_with(:anchor)
  expect drag_through(edit hand, [:new_york]) is none
  hand.begin_move(Cable { ..to_bermuda, id: 1 })
  expect hand.sketch is none and hand.moving?.cable.id == 1 and hand.moving?.tool_before == :anchor
  hand.take_up(:link)
  expect hand.moving is none and hand.tool == :link
}

test "a move is refused unless it's drawn between the cable's two cities, in a whole ocean" {
  from = each(atlas.cities)
  for to in Place.all.filter(it => it != from) {
    var hand = moving_with(:anchor)
    order = drag_through(edit hand, [from, to]) else panic("a stroke always ends a move")
    is_joined = [from, to].has(:new_york) and [from, to].has(:bermuda)
    expect (order.refusal(Network()) is none) == is_joined
    expect order.refusal(Network(), cuts: [:kane]) == :move_while_cut
  }
}

test "however the pointer wanders, a move orders nothing else, and ends with its order" (
  seed: u16,
) {
  var hand = moving_with(:anchor), rng = random.new(seed)
  world = World(Network())
  for _ in 0..20 {
    hand.press(world, any_point(edit rng))
    for _ in 0..rng.below(6) { hand.slide(any_point(edit rng)) }
    if rng.below(4) == 0 { hand.abandon_drag() }
    order = hand.release()
    expect (order is none) == (hand.moving is not none)
    if order is none { continue }
    expect order is some(:move_cable(..))
    hand.begin_move(to_bermuda)
  }
}

// ## Tracing a cable

// Up to 30 cables, of which the last few join the same two cities by short courses of any shape.
fn ocean_of_rivals(edit rng: random.Rng) -> (World, List<Cable>) {
  var network = crowds.of_cables(rng.below(25), edit rng), rivals = List<Cable>()
  from = atlas.cities[rng.below(atlas.cities.size)]
  var courses = every_course([from], 5)
  rng.shuffle(edit courses)
  to = atlas.cities.first_where(it => routes.joins(courses[0], from, it)) else panic("it lands")
  for course in courses.filter(it => routes.joins(it, from, to)) {
    if rivals.size == 6 { break }
    id = network.lay(from, to, course, rng.below(3) * 2 + 2)
    rivals.push(network.cables[id])
  }

  (World(network), rivals)
}

// A stroke from one end of a cable to the other, which keeps to a side or wanders from edge to
// edge, and may often double back.
fn stroke_on(world: World, cable: Cable, edit rng: random.Rng) -> List<Vec2> {
  path = world.layout.lines[cable.id]
  (shakiness, doubt) = (F32(rng.below(3)) * 0.4, F32(rng.below(2)) * 0.45)
  var points = List<Vec2>(), along: F32 = 0, side = F32(rng.float()) * 2 - 1
  while along < path.length() {
    side = (side + (F32(rng.float()) * 2 - 1) * shakiness).clamp(-1, 1)
    offset = side * layout.width_of(cable) / 2 * layout.taper(path, along)
    points.push(path.at(along) + path.heading(along).perpendicular() * offset)
    along = max(along + (F32(rng.float()) - doubt) * 1.5, min(along, 3))
  }

  points + [path.at(path.length())]
}

test "a stroke that stays on a cable gives its course, to a move or to a new cable" (seed: u16) {
  set_time_limit(5m)
  var rng = random.new(seed), hand = holding(:cable)
  (world, rivals) = ocean_of_rivals(edit rng)
  (cable, other) = (rivals[rng.below(rivals.size)], rivals[rng.below(rivals.size)])
  var stroke = stroke_on(world, cable, edit rng)
  var laid = Order.lay(cable.from, cable.to, cable.trenches, 4)
  if rng.below(2) == 0 {
    (stroke, laid) = (stroke.reversed(), :lay(cable.to, cable.from, cable.trenches.reversed(), 4))
  }

  expect draw(edit hand, world, stroke) == laid
  for moved in [cable, other] {
    hand.begin_move(moved)
    expect draw(edit hand, world, stroke) == :move_cable(moved, cable.trenches)
  }
}

test "a stroke along other trenches still moves a cable there" (seed: u16) {
  set_time_limit(5m)
  var rng = random.new(seed), hand = holding(:cable)
  (world, rivals) = ocean_of_rivals(edit rng)
  cable = rivals[0]
  for course in every_course([cable.from], 4).filter(it => routes.joins(it, cable.from, cable.to)) {
    hand.begin_move(cable)
    stroke = chart.line_along(cable.from, course).spaced(course.size * 4)
    expect draw(edit hand, world, stroke) == :move_cable(cable, course)
  }
}
