// Turns a stroke of the pointer into the trenches that a cable will lie in.
import shading { Vec2 }
import ../rules/atlas { Place, Trench }
import ../rules/paths { Edge }
import ./chart
import ./line { Line }

// The trenches between two places that stay closest to the stroke, or the shortest way if there's
// no stroke. A cable lands only at its ends, so it never passes through a third city.
pub fn course(from: Place, to: Place, stroke: Line? = none) -> List<Trench> {
  onward([], from, to, stroke: stroke) else panic("the junctions are all joined")
}

// The same for the rest of a course, which has reached `from` by the trenches `behind`. It can't
// come back to a place that those have passed, so there may be no way.
pub fn onward(behind: [Trench], from: Place, to: Place, stroke: Line? = none) -> List<Trench>? {
  open = Trench.all.filter(
    trench => [trench.from, trench.to].all(
      end => end == from or ((end == to or not end.is_city()) and not passes(behind, end))
    )
  )
  edges = open.map(it => Edge { from: it.from, to: it.to, cost: cost(it, stroke), via: it })
  (try paths.cheapest(edges, from, to)).map(step => step.via)
}

pub fn passes(trenches: [Trench], place: Place) -> Bool {
  trenches.any(it => it.from == place or it.to == place)
}

// A trench is dear if it strays from the stroke, or if it cuts off a loop that the stroke makes.
fn cost(trench: Trench, stroke: Line?) -> Int {
  followed = stroke else return trench.kilometers()
  length = chart.bed(trench).length()
  nearest = chart.bed(trench).spaced(5).map(point => followed.approach(point))
  straying = nearest.sum(approach => approach.gap.powi(2))
  skipped = max((nearest[4].along - nearest[0].along).abs() - length * 1.5, 0)
  (length * (5 + straying) + skipped * 80).to_int_clamped()
}

// Where a cable from `from` has got to, while the pointer that's drawing it is out at sea.
pub fn junction_near(point: Vec2) -> Place {
  junctions = Place.all.filter(place => not place.is_city())
  junctions.min_by(place => (chart.position(place) - point).length()) else panic("there are some")
}

test "a cable follows the stroke, even the long way round" {
  expect course(:new_york, :bermuda) == [:baltimore, :hatteras]
  way: List<Place> = [:new_york, :sohm, :corner, :kane, :nares, :bermuda]
  stroke = Line(way.map(place => chart.position(place) + shading.vec2(1.5, -1)))
  expect course(:new_york, :bermuda, stroke) == [:hudson, :sohm, :atlantis, :kane, :sargasso]
}

test "any two cities can be joined, with no gap and no landing between them" {
  for from in atlas.cities {
    for to in atlas.cities.filter(it => it != from) {
      var here = from
      for k, trench in course(from, to) {
        expect (trench.from == here or trench.to == here) and (k == 0 or not here.is_city())
        here = trench.across_from(here)
      }

      expect here == to
    }
  }
}
