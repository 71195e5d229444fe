import random
import ./crowds
import ./opening

test "two cables in one trench lie in it side by side" {
  network = opening.network()
  layout = Layout(network)
  sharing = network.cables.values().filter(cable => cable.trenches.has(:hudson))
  expect sharing.size == 2
  nearest = sharing.map(cable => {
    path = layout.lines[cable.id]
    path.at(path.approach(chart.bed(:hudson).middle()).along)
  })

  expect 1.2 < (nearest[0] - nearest[1]).length() < 2
  expect layout.cable_near(nearest[1], 1) == sharing[1].id
}

test "a traced route starts and ends at its cities" {
  network = opening.network()
  for _, connection in network.connections {
    path = Layout(network).trace(connection.working)
    expect (path.at(0) - chart.position(connection.from)).length() < 0.3
    expect (path.at(path.length()) - chart.position(connection.to)).length() < 0.3
  }
}

// The trenches in which a cable is snagged by a very short stroke across one piece of its line.
fn nick(layout: Layout, cable: Cable, piece: Int) -> List<Trench> {
  points = layout.lines[cable.id].points
  side = (points[piece] - points[piece - 1]).normalize_or_zero().perpendicular() * 0.02
  at = points[piece].mix(points[piece - 1], 0.5)
  layout.snags(cable, at - side, at + side).map(snag => snag.trench)
}

test "a cable is snagged in the trench whose lane it's in, however crowded that is" (seed: u16) {
  set_time_limit(2m)
  var rng = random.new(seed)
  network = crowds.of_cables(1 + rng.below(30), edit rng)
  (layout, cables) = (Layout(network), network.cables.values())
  for cable in cables {
    for trench in cable.trenches {
      (bed, lane) = (chart.bed(trench), lane_of(cable, trench, cables))

      // Any nearer to a junction, a cable may have turned back already. The next test looks there.
      for from_end in [F32(3.3), 3.9, 4.5, 6].filter(it => it < bed.length() / 2) {
        for along in [from_end, bed.length() - from_end] {
          in_lane = bed.at(along) + bed.heading(along).perpendicular() * lane
          side = bed.heading(along).perpendicular() * 0.6
          expect layout.snags(cable, in_lane - side, in_lane + side).any(it => it.trench == trench)
        }
      }
    }
  }
}

test "a cable passes from each trench to the next at the junction between them" (seed: u16) {
  set_time_limit(2m)
  var rng = random.new(seed)
  network = crowds.of_cables(1 + rng.below(30), edit rng)
  layout = Layout(network)
  for id, cable in network.cables {
    var junction = cable.from
    for k in 1..cable.trenches.size {
      junction = cable.trenches[k - 1].across_from(junction)
      turn = layout.turns[id][k - 1]
      gap = (layout.lines[id].at(turn) - chart.position(junction)).length()
      expect gap < turning_room + trench_width / 2
      piece = layout.lines[id].distances.count(it => it < turn)
      expect nick(layout, cable, piece - 1).has(cable.trenches[k - 1])
      expect nick(layout, cable, piece + 1).has(cable.trenches[k])
    }
  }
}
