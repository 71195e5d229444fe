import shading { Vec2, vec2 }
import test_tabs
import ./rules/routes { Cable, Leg }
import ./sea/layout { Layout }
import ./sea/opening
import ./sea/chart
import ./viewing { color_at, open_ocean }

with test_tabs

test "the sea is blue, the desert isn't, and a trench is darker than the plain beside it" {
  set_time_limit(2m)
  tab = open_ocean()
  (plain, desert) = (color_at(tab, vec2(-53, -29)), color_at(tab, vec2(-8, -22)))
  expect plain.b > plain.r + 30 and desert.r > desert.b
  expect color_at(tab, chart.bed(:tyro).middle()).brightness() < plain.brightness() - 20
}

// The middle of a strand, halfway along its cable.
fn on_strand(cable: Cable, strand: Int) -> Vec2 {
  Layout(opening.network()).trace([Leg { cable, strand, is_forward: true }]).middle()
}

test "a working strand shines in its connection's color, and an unused one is dark" {
  set_time_limit(2m)
  tab = open_ocean()
  cable = opening.network().cables[1]
  aqua = color_at(tab, on_strand(cable, 0))
  expect aqua.b > 150 and aqua.b > aqua.r + 40
  expect color_at(tab, on_strand(opening.network().cables[12], 0)).brightness() < 220
}

test "a city is lit if a cable lands there" {
  set_time_limit(2m)
  tab = open_ocean()
  expect color_at(tab, chart.position(:dakar)).brightness() > 600
  expect color_at(tab, chart.position(:bermuda)).brightness() < 350
}
