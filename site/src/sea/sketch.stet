// A cable or a link that has been begun, and the course that a cable would take.
import shading { Vec2 }
import ../rules/atlas { Place, Trench }
import ./chart
import ./line { Line }
import ./survey
import ./tracing { Tracing }

const longest_stroke = 300

// Only a stroke that begins at the first city has a `tracing`.
data Stroke { points: List<Vec2>, tracing: Tracing? }

// What the course goes by. Once a trench is chosen by name, no stroke counts.
type Guide = chosen(List<Trench>) | drawn(Stroke)

fn Guide.chosen_trenches(self) -> [Trench] {
  if self is :chosen(trenches) { trenches } else { [] }
}

// `to` is the city that it would end at if it were let go now, and `course` has the trenches that a
// cable would lie in.
pub type Sketch {
  pub readonly from: Place,
  pub readonly to: Place? = none,
  pub readonly course: List<Trench> = [],
  guide: Guide,
}
  claim @course.starts_with(@guide.chosen_trenches())

pub fn Sketch.new(city: Place, take tracing: Tracing? = none) -> Sketch {
  Sketch { from: city, guide: :drawn(Stroke { points: [chart.position(city)], tracing }) }
}

// The trenches that were chosen one at a time, which begin the course.
pub fn Sketch.chosen(self) -> [Trench] { @guide.chosen_trenches() }

// Where those have got to.
pub fn Sketch.tip(self) -> Place {
  var here = @from
  for trench in @chosen() { here = trench.across_from(here) }
  here
}

// The trenches that can be chosen next, without coming back to where the course has been.
pub fn Sketch.ways_on(self) -> List<Trench> {
  tip = @tip()
  Trench.all.filter(
    it => (it.from == tip or it.to == tip) and not survey.passes(@chosen(), it.across_from(tip))
  )
}

pub fn Sketch.going_on_by(self, trench: Trench) -> Sketch {
  chosen = @chosen() + [trench]
  Sketch { from: @from, course: chosen, guide: :chosen(chosen) }
}

// The pointer has been dragged from one point to the other.
pub fn Sketch.draw(edit self, from: Vec2, to: Vec2) {
  if edit @guide is :drawn(stroke) {
    is_new = stroke.points.last() is some(last) and (last - to).length() > 1.5
    if is_new and stroke.points.size < longest_stroke { stroke.points.push(to) }
    if edit stroke.tracing is some(tracing) { tracing.follow(from, to) }
  }
}

// `city` is the one that the pointer is on.
pub fn Sketch.aim_at(edit self, city: Place?) {
  @to = if city == @from { none } else { city }
}

// The same for a cable, whose course also follows the pointer, to its city or else to the nearest
// junction. `moving_id` is the cable that the course is for, unless that's a new one.
pub fn Sketch.aim_course_at(edit self, at: Vec2, city: Place?, moving_id: Int?) {
  @aim_at(city)
  if city == @from {
    @course = @chosen()
    return
  }

  end = city else survey.junction_near(at)
  @course = match @guide {
    :chosen(trenches) => trenches + (survey.onward(trenches, @tip(), end) else [])
    :drawn(stroke) => stroke.course(@from, end, at, moving_id)
  }
}

// A cable that the stroke has stayed on gives its own course. Only if there's none are the trenches
// guessed, from the stroke as far as the pointer.
fn Stroke.course(self, from: Place, to: Place, pointer: Vec2, moving_id: Int?) -> List<Trench> {
  if @tracing?.course_to(to, moving_id) is some(traced) { return traced }
  survey.course(from, to, if @points.size > 1 { Line(@points + [pointer]) } else { none })
}
