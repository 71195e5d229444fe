// These tests read what the page says of the strands in use, and change a cable's strands.
import test_tabs { BrowserTab, css, wait }
import ./driver { details, in_cable_list, open_cable, open_calm_ocean, set_strands, totals }

with test_tabs

test "the list gives each cable's strands in use, marks the full ones, and adds up the strand-km" {
  set_time_limit(5m)
  tab = open_calm_ocean()
  expect totals(tab) == "13 cables, 43,427 km, 159,782 strand-km"
  expect in_cable_list(tab, "> div:has(.full) button")
    == ["New York – St John’s by the Hudson Canyon", "St John’s – Penzance by the Orphan Deep"]

  loads = in_cable_list(tab, ".load")
  expect loads[..3] == ["4 of 4 Full", "4 of 4 Full", "1 of 4"]
  expect loads[4] == "3 of 4" and loads[12] == "0 of 2"
}

fn all_details(tab: BrowserTab) -> List<List<Text>> {
  tab.texts(css(".roster .name")).map(name => details(tab, name))
}

test "a cable isn't thinned if the strands in use wouldn't fit" {
  set_time_limit(5m)
  tab = open_calm_ocean()
  open_cable(tab, 4)
  expect tab.texts(css(".inspector h2")) == ["Penzance – Lisbon cable"]
  tab.click("2 strands")
  expect tab.has_text(css(".toast"), "3 strands are in use, so the cable can’t be thinned to 2.")
  expect tab.texts(css(".inspector .segmented [aria-pressed=true]")) == ["4 strands"]
  tab.press("escape")
  expect totals(tab).ends_with(" 159,782 strand-km")
}

test "a thinned cable keeps its place and its routes, also after a reload" {
  set_time_limit(5m)
  tab = open_calm_ocean()
  (routes, names) = (all_details(tab), in_cable_list(tab, "button"))
  expect names[2].starts_with("New York – Azores")
  set_strands(tab, 2, 2)
  for _ in 0..2 {
    expect in_cable_list(tab, ".load")[2] == "1 of 2"
      and totals(tab).ends_with(" 150,008 strand-km")
    expect all_details(tab) == routes and in_cable_list(tab, "button") == names
    tab.reload()
    wait(200ms)
  }
}

test "a cable is thinned under traffic that's on its backup, on the third and fourth strands" {
  set_time_limit(5m)
  tab = open_calm_ocean()
  for name in ["New York – Penzance", "New York – Lisbon"] {
    for label in [name, "Remove this connection"] { tab.click(label) }
  }

  driver.cut(tab, :gambia)
  before = details(tab, "Fortaleza – Lisbon")
  expect before[0] == "On backup" and before[2].starts_with("16,505 km")
  open_cable(tab, 0)
  expect tab.texts(css(".strands small")).map(it => it == "Free") == [true, true, false, false]
  tenants = tab.texts(css(".strands li"))[2..]

  tab.click("2 strands")
  expect tab.texts(css(".strands li")) == tenants
  tab.click("All connections")
  expect in_cable_list(tab, ".load")[0] == "2 of 2 Full"
  expect tab.texts(css(".news h2")) == ["The Gambia Deep is cut"]
  expect details(tab, "Fortaleza – Lisbon") == before

  tab.click("Mend now")
  expect tab.texts(css(".census")) == ["4 protected and 1 exposed"]
  tab.reload()
  wait(200ms)
  expect tab.texts(css(".census")) == ["4 protected and 1 exposed"]
  expect in_cable_list(tab, ".load")[0] == "2 of 2 Full"
}

test "choosing the count that a cable already has isn't an order" {
  set_time_limit(5m)
  tab = driver.open_empty_ocean()
  driver.lay(tab, :new_york, [:hudson, :kelvin])
  driver.lay(tab, :new_york, [:hudson, :sohm, :muir])
  driver.link(tab, :new_york, :bermuda)
  for label in ["New York – Bermuda", "Cut the Kelvin Gap", "All connections"] { tab.click(label) }
  set_strands(tab, 1, 4)
  expect driver.states(tab) == ["Dark"]
  set_strands(tab, 1, 2)
  expect driver.states(tab) == ["Exposed"]
}
