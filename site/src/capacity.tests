// These tests read what the page says of the strands in use, and change a cable's strands.
import test_tabs { BrowserTab, css }
import ./viewing { open_calm_ocean, totals }

with test_tabs

// Each row of the list of cables.
fn rows(tab: BrowserTab, selector: Str = ".cables > div") -> List<Text> {
  tab.press_in(css(".cables summary"), "enter")
  found = tab.texts(css(selector))
  tab.press_in(css(".cables summary"), "enter")
  found
}

test "the list gives each cable's strands in use, marks the full ones, and adds up the strand-km" {
  set_time_limit(5m)
  tab = open_calm_ocean()
  expect totals(tab) == "13 cables, 43,427 km in all, 159,782 strand-km"
  expect rows(tab, selector: ".cables > div:has(.full) button")
    == ["New York – St John’s by the Hudson Canyon", "St John’s – Penzance by the Orphan Deep"]

  loads = rows(tab, selector: ".load")
  expect loads[..3] == ["4 of 4 Full", "4 of 4 Full", "1 of 4"]
  expect loads[4] == "3 of 4" and loads[12] == "0 of 2"
}
