// These tests watch what ticks the things to try.
import test_tabs { BrowserTab, becomes_true, css, wait }
import ../sea/chart
import ./driver { cut, open_ocean, states, tap }

with test_tabs

fn after_trawler() -> BrowserTab {
  tab = open_ocean(is_drawn: false)
  tab.click("Repair ships")
  expect becomes_true(30s, () => states(tab).has("On backup"))
  tab
}

test "a trawler's cut doesn't tick the first thing to try, and a person's does" {
  set_time_limit(5m)
  tab = after_trawler()
  driver.link(tab, :bermuda, :miami)
  expect tab.texts(css(".goal small")) == ["0 of 6 done"]
  tab.click("Mend now")
  cut(tab, :kane)
  expect tab.texts(css(".goal small")) == ["1 of 6 done"]
}

test "no order, repair or harmless cut takes the credit for traffic that a trawler swung" {
  set_time_limit(5m)
  tab = after_trawler()
  for step in 0..7 {
    match step {
      0 => driver.lay(tab, :bermuda, [:hatteras, :blake])
      1 => driver.link(tab, :bermuda, :miami)
      2 => cut(tab, :bight)
      3 => {
        tap(tab, chart.bed(:mid_ocean).middle())
        for label in ["Cut the Bight Fracture", "Cut the Flemish Pass", "All connections"] {
          tab.click(label)
        }
      }
      4 => {
        tap(tab, chart.bed(:mid_ocean).middle())
        tab.click("Raise this cable")
      }
      5 => for label in ["Bermuda – Miami", "Remove this connection"] { tab.click(label) }
      else => tab.click("Link it again")
    }

    expect states(tab).has("On backup") and tab.texts(css(".goal small")) == ["0 of 6 done"]
  }
}

test "the things to try are ticked in any order, and after a reload only at the next change" {
  set_time_limit(5m)
  tab = driver.open_calm_ocean()
  driver.protect_bermuda(tab)
  expect driver.details(tab, "New York – Bermuda")
    == ["Protected", "1,750 km, direct", "2,234 km, direct"]
  expect tab.texts(css(".goal small")) == ["1 of 6 done"]
  expect tab.has_text(css(".goal p"), "Drag the anchor")

  tab.reload()
  wait(200ms)
  expect tab.texts(css(".goal small")) == ["0 of 6 done"]
  driver.set_strands(tab, 12, 4)
  expect tab.texts(css(".goal small")) == ["1 of 6 done"]
}
