// These tests move cables to other courses in a World, with no page.
import random
import ../rules/atlas { Trench }
import ../rules/model
import ../rules/network { Network }
import ../rules/routes { Cable, Course, kilometers }
import ./chart
import ./crowds
import ./opening
import ./trawlers { Trawler }
import ./world { World }

// This is for the opening network's cable 7, from San Juan to the Azores.
const by_tyro: Course = [:puerto_rico, :kane, :tyro, :hayes, :pico]

test "nothing changes while a trench is cut, or for the course that a cable has" {
  var world = World(opening.network())
  whole = copy world
  expect not world.move_cable(7, whole.service.network.cables[7].trenches) and world == whole

  world.cut(:maury, chart.bed(:maury).middle())
  broken = copy world
  expect not world.move_cable(7, by_tyro) and world == broken

  world.mend(:maury)
  expect world.move_cable(7, by_tyro)
}

test "a trawler goes to a moved cable's new trenches, and not to its old ones" {
  var world = World(opening.network())
  expect world.move_cable(7, by_tyro)
  visited = List.filled_by(100, k => Trawler.set_out(world.service, F32(k) / 100)?.trench)
  expect visited.has(Trench.tyro) and not visited.has(Trench.atlantis)
}

test "a connection that gave up its backup is planned again, and takes another if there is one" {
  var world = World(Network())
  world.lay(:new_york, :bermuda, [:baltimore, :hatteras], 2)
  world.lay(:new_york, :bermuda, [:hudson, :kelvin], 2)
  world.link(:new_york, :bermuda)
  world.lay(:new_york, :bermuda, [:hudson, :sohm, :muir], 2)
  expect world.move_cable(1, [:baltimore, :abaco, :nares, :sargasso])
  expect kilometers(world.service.network.connections[2].backup) == 3674

  expect world.move_cable(3, [:baltimore, :hatteras])
  expect world.service.network.connections[2].standing() == :exposed and world.exposures.has(2)
}

test "in a full ocean, a move harms no other cable, no traffic and no bystander" (seed: u16) {
  set_time_limit(5m)
  var rng = random.new(seed)
  before = crowds.at_the_limits(edit rng)
  cable = before.cables.values()[rng.below(30)]
  course = crowds.course_between(cable.from, cable.to, edit rng)
  var world = World(before)
  expect world.move_cable(cable.id, course) == (course != cable.trenches)

  after = world.service.network
  expect after.cables.values() == before.cables.values()
    .map(it => if it == cable { Cable { ..it, trenches: course } } else { it })
  for id, was in before.connections {
    expect was.working.is_empty() or world.service.fate(id) == :working
    if not was.backup.is_empty() and not model.way_of(was.working + was.backup).has(cable) {
      expect after.connections[id].standing() == :protected
    }
  }

  for trench in course {
    broken = world.service.after_cut(trench)
    for id, now in after.connections {
      expect now.backup.is_empty() or not broken.carrier(id).is_empty()
    }
  }
}
