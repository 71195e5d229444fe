// Which marks there are on the chart, and where.
import shading { direction, rgb, sin, smoothstep }
import ../rules/atlas { Place, Trench }
import ../sea/breaks { Break }
import ../sea/chart
import ../sea/effects { Effect }
import ../sea/hand { Hand }
import ../sea/trawlers { Trawler }
import ../sea/world { World }
import ./shapes { Mark }

const lamplight = rgb(1.6, 1.15, 0.6)
const alarm = rgb(2.6, 0.13, 0.08)
const amber = rgb(1.7, 0.62, 0.05)
const steel = rgb(0.85, 0.95, 1.1)

// From the sea floor up to the surface. `pixel` is the size of one of the page's pixels.
pub fn all(world: World, hand: Hand, ringed: [Trench], pixel: F32) -> List<Mark> {
  var marks = world.effects.flat_map(of_effect) + cities(world, pixel) + ringed.map(hazard)
  for broken in world.breaks {
    marks.push(Mark {
      shape: :wound,
      at: broken.at,
      radius: 4,
      color: alarm,
      amount: broken.spliced(),
    })
  }

  marks.extend(world.breaks.map(repair_ship))
  if world.fleet.at_sea is some(boat) { marks.extend(trawler(boat)) }
  if hand.sketch is some(sketch) {
    marks.push(beacon(sketch.from, world.clock()))
    if sketch.to is some(city) { marks.push(beacon(city, world.clock())) }
  }

  if hand.anchor() is some(at) {
    heading = direction(sin(world.clock() * 4) * 0.12)
    marks.push(Mark { shape: :anchor, at, radius: 2.2, color: steel, heading })
  }

  marks
}

// A city is lit once a cable lands there. It doesn't grow with the zoom, or it would cover its
// name.
fn cities(world: World, pixel: F32) -> List<Mark> {
  atlas.cities.map(city => Mark {
    shape: :city,
    at: chart.position(city),
    radius: min(2.4, pixel * 26),
    color: lamplight,
    amount: F32(Int(world.service.network.cables.any((_, it) => it.from == city or it.to == city))),
  })
}

fn beacon(city: Place, time: F32) -> Mark {
  Mark {
    shape: :ring,
    at: chart.position(city),
    radius: 4,
    color: steel * 2,
    amount: shading.fract(time),
  }
}

fn hazard(trench: Trench) -> Mark {
  bed = chart.bed(trench)
  heading = bed.heading(bed.length() / 2)
  Mark { shape: :hazard, at: bed.middle(), radius: 3.2, color: amber, heading }
}

fn of_effect(effect: Effect) -> List<Mark> {
  (at, amount) = (effect.at, effect.spent())
  match effect.kind {
    :silt => [Mark { shape: :silt, at, radius: 2, color: rgb(0.3, 0.27, 0.22), amount }]
    :snap => [
      Mark { shape: :ring, at, radius: 13, color: rgb(1.1, 0.5, 0.4), amount },
      Mark { shape: :sparks, at, radius: 9, color: rgb(6, 3, 1.2), amount },
    ]
    :splice => [Mark { shape: :ring, at, radius: 7, color: rgb(0.3, 2, 1), amount }]
  }
}

fn repair_ship(broken: Break) -> Mark {
  sailed = broken.sailed()
  Mark {
    shape: :ship,
    at: broken.voyage.at(sailed),
    radius: 3.4,
    color: rgb(1.3, 0.42, 0.06),
    amount: smoothstep(0, 1, min(sailed, broken.voyage.length() - sailed)),
    heading: broken.voyage.heading(sailed),
    opacity: smoothstep(0.5, 2, broken.effort) * smoothstep(1, 0.9, broken.spliced()),
  }
}

fn trawler(boat: Trawler) -> List<Mark> {
  (heading, opacity) = (boat.run.heading(boat.sailed), boat.opacity())
  [
    Mark {
      shape: :anchor,
      at: boat.anchor(),
      radius: 1.3,
      color: steel,
      heading: heading.perpendicular(),
      opacity: if boat.has_anchor_out { opacity * smoothstep(2.6, 4, boat.sailed) } else { 0 },
    },
    Mark {
      shape: :ship,
      at: boat.run.at(boat.sailed),
      radius: 3.8,
      color: rgb(0.8, 0.08, 0.06),
      amount: 1,
      heading,
      opacity,
    },
  ]
}
