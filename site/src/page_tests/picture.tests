// These tests look for each kind of thing in the picture.
import shading { Vec2, vec2 }
import test_tabs { BrowserTab, css, wait }
import ../paint/wildlife
import ../rules/atlas { Trench }
import ../rules/network { Network }
import ../rules/routes { Leg }
import ../sea/breaks { Break }
import ../sea/chart
import ../sea/layout { Layout }
import ../sea/opening
import ../sea/world { World }
import ./driver { develop, open_ocean, pull, pull_across }

with test_tabs

data Color { r: Int, g: Int, b: Int }

fn color_at(tab: BrowserTab, point: Vec2) -> Color {
  (x, y) = driver.on_page(point)
  seen = tab.color_at(css("canvas"), x, y)
  Color { r: Int(seen.r), g: Int(seen.g), b: Int(seen.b) }
}

fn Color.brightness(self) -> Int { @r + @g + @b }

// The colors at five by five points of a square, which is `radius` degrees from middle to side.
fn colors_around(tab: BrowserTab, middle: Vec2, radius: F32) -> List<Color> {
  List.filled_by(25, k => color_at(tab, middle + (vec2(F32(k % 5), F32(k / 5)) - 2) * radius / 2))
}

// A point on a strand of one of the opening cables, which is this share of the way along.
fn on_strand(cable_id: Int, strand: Int, share: F32 = 0.5) -> Vec2 {
  network = opening.network()
  path = Layout(network).trace([Leg { cable: network.cables[cable_id], strand, is_forward: true }])
  path.at(path.length() * share)
}

fn is_aqua(color: Color) -> Bool { color.b > 150 and color.g > 130 and color.b > color.r + 30 }

// A strand is under two pixels wide here, so one pixel may fall between it and its neighbor.
fn shines_aqua(tab: BrowserTab, cable_id: Int, strand: Int) -> Bool {
  any k in 0..6 {
    is_aqua(color_at(tab, on_strand(cable_id, strand, 0.6 + F32(k) * 0.03)))
  }
}

fn is_red(color: Color) -> Bool { color.r > 180 and color.r > color.b + 60 }

test "the first screen has sea, land, trenches, cities and strands" {
  set_time_limit(12m)
  tab = open_ocean()
  (plain, desert) = (color_at(tab, vec2(-53, -29)), color_at(tab, vec2(-8, -22)))
  expect plain.b > plain.r + 30 and desert.r > desert.b
  expect color_at(tab, chart.bed(:tyro).middle()).brightness() < plain.brightness() - 20

  whale = color_at(tab, wildlife.whale_position(5.3))
  expect whale.g > plain.g + 20

  // A city is lit only if a cable lands there.
  expect color_at(tab, chart.position(:dakar)).brightness() > 600
  expect color_at(tab, chart.position(:bermuda)).brightness() < 350

  // The cut that would break Reykjavík's connection is ringed in amber.
  expect colors_around(tab, chart.bed(:maury).middle(), 1.6).any(color => color.r > color.b + 60)

  // New York to Penzance works on the first of these, and nobody uses the second.
  expect shines_aqua(tab, 1, 0)
  expect color_at(tab, on_strand(12, 0, 0.4)).brightness() < 220

  // Lime and lemon share a reserve here, so it's dashed, and has more red than the sea or a gap.
  dashes = List.filled_by(12, k => color_at(tab, on_strand(2, 0, 0.3 + F32(k) * 0.004)))
  expect dashes.any(color => color.r > 75) and dashes.any(color => color.r < 50)
}

test "an anchor breaks a cable, the traffic swings to its backup, and a ship mends the break" {
  set_time_limit(12m)
  tab = open_ocean()
  (site, open_water) = (chart.bed(:imarssuak).middle(), vec2(-59, -33))
  expect colors_around(tab, open_water, 3).all(color => color.brightness() < 220)
  expect not shines_aqua(tab, 5, 0)

  pull_across(tab, :imarssuak)
  wait(1s)
  develop(tab)
  anchor =
    site + chart.bed(:imarssuak).heading(chart.bed(:imarssuak).length() / 2).perpendicular() * 4
  expect color_at(tab, anchor).brightness() > 450
  expect is_red(color_at(tab, site))
  expect colors_around(tab, open_water, 3).count(color => color.brightness() > 300) >= 2

  tab.pointer_up()
  wait(10s)
  develop(tab)
  expect shines_aqua(tab, 5, 0) and not shines_aqua(tab, 1, 0)
  voyage = Break(:imarssuak, site).voyage
  stern = color_at(tab, voyage.at(voyage.length()) - voyage.heading(voyage.length()) * 0.08)
  expect stern.r > 180 and stern.g > 120

  wait(9s)
  develop(tab)
  expect not is_red(color_at(tab, site)) and shines_aqua(tab, 1, 0)
}

test "a cable is sketched in its trenches while it's drawn, and lies there afterward" {
  set_time_limit(12m)
  tab = open_ocean()
  bed = chart.bed(:muir)
  in_trench = List.filled_by(8, k => bed.at(5 + F32(k) * 0.3))
  expect in_trench.all(point => color_at(tab, point).r < 25)

  tab.click("Cable")
  pull(tab, [
    chart.position(:bermuda), chart.position(:corner), chart.position(:pico),
    chart.position(:azores),
  ])
  develop(tab)
  expect in_trench.any(point => color_at(tab, point).r > 150)

  tab.pointer_up()
  wait(3s)
  develop(tab)
  expect in_trench.any(point => 35 < color_at(tab, point).r < 110)
  expect color_at(tab, chart.position(:bermuda)).brightness() > 600
}

test "singling out a connection dims the others and draws its backup" {
  set_time_limit(12m)
  tab = open_ocean()
  tab.click("Miami – Fortaleza")
  develop(tab)
  expect not shines_aqua(tab, 1, 0)
  backup = List.filled_by(6, k => color_at(tab, on_strand(2, 0, 0.3 + F32(k) * 0.004)))
  expect backup.any(color => color.g > 170 and color.g > color.b + 60)
}

test "the wheel zooms the cities and the sea floor together" {
  set_time_limit(12m)
  tab = open_ocean()
  tab.set_gpu_drawing(true)
  for _ in 0..4 { tab.scroll_by(css("canvas"), 0.0, -500.0) }
  develop(tab)

  // The sea now fills the part of the window where the desert was.
  was_desert = color_at(tab, vec2(-8, -22))
  expect was_desert.b > was_desert.r + 20

  // San Juan has moved, and its lamp is still just above its name.
  name = tab.bounding_box(css(".city", text: "San Juan"))
  expect name.y > 500.0
  expect tab.color_at(css("canvas"), name.x + name.width / 2.0, name.y - 10.0).r > 200
}

test "a trawler comes to a calm ocean, and cuts the trench that it crosses" {
  set_time_limit(12m)
  var twin = World(opening.network())
  while (twin.fleet.at_sea?.sailed else 0) < 5 { twin.step(0.1) }
  boat = twin.fleet.at_sea else panic("it has just sailed")

  tab = open_ocean()
  wait(Duration.from_ms((twin.clock() * 1000).to_int_clamped()) - 5400ms)
  develop(tab)
  expect any k in 0..7 { is_red(color_at(tab, boat.run.at(3.8 + F32(k) * 0.3))) }
  expect tab.count(css(".news h2")) == 0
  wait(5s)
  expect tab.has_text(css(".news h2"), "is cut")
}

test "a cleared ocean is drawn empty, and can be started over" {
  set_time_limit(12m)
  tab = open_ocean()
  driver.cut(tab, :vema)
  tab.click("Clear the ocean")
  tab.click(css("dialog .danger"))
  wait(4s)
  develop(tab)
  expect tab.is_visible("No cities are linked yet.") and not shines_aqua(tab, 1, 0)
  expect color_at(tab, chart.position(:dakar)).brightness() < 350

  tab.click("Start over")
  tab.click(css("dialog .danger"))
  wait(5s)
  develop(tab)
  expect driver.states(tab).size == 7 and shines_aqua(tab, 1, 0)
}

test "the network and its picture come back after the GPU is lost" {
  set_time_limit(12m)
  tab = open_ocean(is_drawn: false)
  tab.click("Repair ships")
  driver.cut(tab, :imarssuak)
  wait(5s)
  tab.lose_gpu(missing_for: 1s)
  wait(1900ms)
  tab.set_gpu_drawing(true)
  wait(400ms)
  expect shines_aqua(tab, 5, 0) and is_red(color_at(tab, chart.bed(:imarssuak).middle()))
  expect color_at(tab, vec2(-53, -29)).b > 50
}

test "a connection with no route hangs over the water as a dashed arc" {
  set_time_limit(12m)
  tab = open_ocean()
  arc = chart.arc(chart.position(:cayenne), chart.position(:las_palmas))
  on_arc = List.filled_by(6, k => arc.at(arc.length() * 0.42 + F32(k) * 0.25))
  expect on_arc.all(point => color_at(tab, point).b < 110)
  tab.click("Link")
  driver.draw_through(tab, [:cayenne, :las_palmas])
  wait(3s)
  develop(tab)
  expect on_arc.any(point => color_at(tab, point).b > 130)
}

// Traffic may cross the rim in a few places, so most of it is enough.
fn is_ringed(tab: BrowserTab, trench: Trench) -> Bool {
  middle = chart.bed(trench).middle()
  rim = List.filled_by(12, k => color_at(tab, middle + shading.direction(F32(k) * 0.5236) * 1.6))
  rim.count(color => color.r > 120 and color.r > color.b + 40) >= 8
}

test "the cut that a connection's details name is ringed while they're open" {
  set_time_limit(12m)
  tab = open_ocean()
  tab.click("Repair ships")
  driver.cut(tab, :kane)
  tab.click("Miami – Fortaleza")
  wait(5s)
  develop(tab)
  expect is_ringed(tab, :anegada) and is_ringed(tab, :maury) and not is_ringed(tab, :navidad)

  for label in ["Mend now", "All connections"] { tab.click(label) }
  driver.cut(tab, :canary)
  tab.click("New York – Penzance")
  wait(5s)
  develop(tab)
  route = routes.trenches_of(opening.network().connections.values()[0].working)
  expect (route + [:anegada, :maury]).filter(trench => is_ringed(tab, trench)) == [:maury]
}

test "a cable is drawn at its new thickness" {
  set_time_limit(12m)
  tab = open_ocean()
  var network = opening.network()
  expect network.resize(12, 6)

  // The outermost of six strands lies beyond the two that the cable had, and is gray.
  path = Layout(network).trace([Leg { cable: network.cables[12], strand: 0, is_forward: true }])
  edge = List.filled_by(8, k => path.at(path.length() * (0.55 + F32(k) * 0.01)))
  expect edge.sum(point => color_at(tab, point).r) < 8 * 20
  driver.set_strands(tab, 12, 6)
  develop(tab)
  expect edge.sum(point => color_at(tab, point).r) > 8 * 35
}

// The outline is dashed, so some of these points fall in its gaps.
fn is_picked_out(tab: BrowserTab, network: Network, cable_id: Int) -> Bool {
  path = Layout(network).lines[cable_id]
  offset = (layout.width_of(network.cables[cable_id]) / 2 + 0.7) * 0.85
  edge = List.filled_by(10, k => {
    along = path.length() * 0.75 + F32(k) * 0.2
    color_at(tab, path.at(along) + path.heading(along).perpendicular() * offset)
  })

  edge.count(color => min(color.r, color.g) > 170) >= 3
}

test "the cables of a remedy are picked out while it's open, and no others" {
  set_time_limit(12m)
  tab = open_ocean()
  tab.click("Stray trawlers")
  driver.link(tab, :azores, :lisbon)
  wait(5s)
  tab.click("Azores – Lisbon")
  develop(tab)
  network = opening.network()
  expect is_picked_out(tab, network, 0) and not is_picked_out(tab, network, 1)

  tab.click("All connections")
  develop(tab)
  expect not is_picked_out(tab, network, 0)
}

test "a cable stays where it is until it's moved, and then its traffic and its ring follow" {
  set_time_limit(12m)
  tab = open_ocean()
  tab.click("Stray trawlers")
  var network = opening.network()
  network.move_cable(11, [:denmark, :bight, :rockall, :goban])
  strand = Layout(network).trace([Leg { cable: network.cables[11], strand: 0, is_forward: true }])
  in_trench = List.filled_by(8, k => strand.at(5 + F32(k) * 0.3))
  driver.open_cable(tab, 11)
  tab.click("Move this cable")
  develop(tab)

  // So far the trench has only the dim dashes that show where a cable could go.
  expect in_trench.all(point => color_at(tab, point).r < 100)
  expect is_ringed(tab, :maury) and not is_ringed(tab, :bight)

  driver.draw_through(tab, [:reykjavik, :irminger, :rockall, :porcupine, :penzance])
  tab.press("escape")
  wait(5s)
  develop(tab)
  expect in_trench.any(point => color_at(tab, point).r > 150)
  expect is_ringed(tab, :bight) and not is_ringed(tab, :maury)
}
