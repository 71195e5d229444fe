// These tests choose a cable's first trenches by name, and then a city.
import test_tabs { BrowserTab, css }
import ../rules/atlas { Place, Trench }
import ../sea/chart
import ./driver { course_of, open_cable, open_calm_ocean, states, totals }

with test_tabs

type Means = mouse | finger | keyboard

fn choose(tab: BrowserTab, city: Place, means: Means) {
  (x, y) = driver.on_page(chart.position(city))
  match means {
    :mouse => driver.tap(tab, chart.position(city))
    :finger => {
      tab.finger_down(css("canvas"), x, y)
      tab.finger_up()
    }
    :keyboard => tab.press_in(city.title, "enter")
  }
}

fn go_by(tab: BrowserTab, from: Place, trenches: [Trench], to: Place, means: Means) {
  choose(tab, from, means)
  for label in driver.buttons_along(from, trenches) { tab.click(label) }
  choose(tab, to, means)
}

test "a cable begins in the trenches that were chosen, and goes on by the shortest way" {
  set_time_limit(5m)
  tab = open_calm_ocean()
  means = each(Means.all)
  tab.click("Cable")
  go_by(tab, :penzance, [:goban], :lisbon, means)
  expect course_of(tab, 13) == "3,248 km: Goban, King’s, Theta, Nazaré"
  expect totals(tab) == "14 cables, 46,675 km, 172,774 strand-km"

  go_by(tab, :azores, [:pico], :lisbon, means)
  expect course_of(tab, 14) == "4,418 km: Pico, Hayes, Madeira, Setúbal"
  go_by(tab, :cayenne, [:amazon], :san_juan, means)
  expect course_of(tab, 15) == "5,059 km: Amazon, Doldrums, Vema, Anegada"
}

test "a move begins in the trenches that were chosen, and asks nothing" {
  set_time_limit(5m)
  tab = open_calm_ocean()
  open_cable(tab, 4)
  for label in ["Move this cable", "Start at Penzance", "Goban Canyon, west"] { tab.click(label) }
  choose(tab, :lisbon, :mouse)
  expect tab.count(css("dialog, .toast")) == 0
  tab.press("escape")
  expect course_of(tab, 4) == "3,248 km: Goban, King’s, Theta, Nazaré"
  expect totals(tab).starts_with("13 cables, 44,973 km")
  expect states(tab)
    == ["Exposed", "Protected", "Protected", "Protected", "Protected", "Exposed", "Exposed"]
}

test "a city that the chosen trenches can't go on to is refused, and the first city starts afresh" {
  set_time_limit(5m)
  tab = open_calm_ocean()
  means = each(Means.all)
  tab.click("Cable")
  go_by(tab, :qaqortoq, [:farewell, :bight, :rockall], :reykjavik, means)
  expect totals(tab) == "13 cables, 43,427 km, 159,782 strand-km"
  expect tab.has_text(
    css(".toast"),
    "From those trenches, every way to Reykjavík passes another city, or a junction that the course has passed.",
  )

  go_by(tab, :penzance, [:goban], :penzance, means)
  choose(tab, :lisbon, means)
  expect course_of(tab, 13) == "1,702 km: Whittard, Nazaré"
}

test "a move whose chosen trenches can't go on to its city ends, and the tool comes back" {
  set_time_limit(5m)
  tab = open_calm_ocean()
  tab.click("Link")
  open_cable(tab, 11)
  tab.click("Move this cable")
  go_by(tab, :penzance, [:goban, :rockall, :bight, :reykjanes], :reykjavik, :mouse)
  expect tab.has_text(
    css(".toast"),
    "From those trenches, every way to Reykjavík passes another city, or a junction that the course has passed.",
  )
  expect tab.count(css(".moving")) == 0 and tab.attribute("Link", "aria-pressed") == "true"
  tab.press("escape")
  expect course_of(tab, 11) == "2,412 km: Maury, Rockall, Goban"
}
