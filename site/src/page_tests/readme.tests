// This follows the example in README.md, step by step.
import test_tabs { BrowserTab, css }
import ../rules/atlas { Place }
import ../sea/chart
import ./driver { cut, states }

with test_tabs

fn choose(tab: BrowserTab, city: Place) { driver.tap(tab, chart.position(city)) }

test "the example runs as it's shown" {
  set_time_limit(5m)
  tab = driver.open_empty_ocean()

  tab.click("Cable")
  choose(tab, :new_york)
  for label in ["Baltimore Canyon, south", "Hatteras Deep, to Bermuda"] { tab.click(label) }
  choose(tab, :new_york)
  for label in ["Hudson Canyon, east", "Kelvin Gap, to Bermuda"] { tab.click(label) }
  expect driver.totals(tab) == "2 cables, 3,984 km, 15,936 strand-km"

  tab.click("Link")
  for city in [Place.new_york, :bermuda] { choose(tab, city) }
  expect states(tab) == ["Protected"]
  expect tab.texts(css(".sharing")) == ["1 spare strand, none shared."]

  tab.click("Anchor")
  cut(tab, :baltimore)
  expect states(tab) == ["On backup"]
  expect tab.texts(css(".news :is(h2, p)"))
    == ["The Baltimore Canyon is cut", "1 connection swung onto spare strands. Nothing was lost."]

  cut(tab, :hudson)
  expect tab.texts(css(".news p")) == ["New York – Bermuda is dark: both its routes are cut."]
  tab.click("Mend now")
  expect states(tab) == ["Protected"]
}
