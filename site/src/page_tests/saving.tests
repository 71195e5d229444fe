// These tests look for ways to lose what a person has built.
import json
import test_tabs { BrowserTab, css, wait }
import ../rules/atlas
import ../sea/chart
import ../sea/logbook { Logbook }
import ./driver { cut, details, draw_through, lay, link, open_ocean, states }

with test_tabs

test "a cable is still there after a reload" {
  set_time_limit(5m)
  tab = open_ocean(is_drawn: false)
  tab.click("Cable")
  draw_through(tab, [:reykjavik, :irminger, :gibbs, :flemish, :kings, :biscay, :penzance])
  tab.reload()
  wait(200ms)
  expect states(tab) == List<Text>.filled(7, "Protected")
}

type Change =
  | lay
  | link
  | resize
  | move
  | raise
  | lay_again
  | unlink
  | link_again
  | clear
  | start_over

fn make(tab: BrowserTab, change: Change) {
  match change {
    :lay | :link => {
      tab.press(if change == :lay { "c" } else { "l" })
      draw_through(tab, [:miami, :bermuda])
    }
    :resize => driver.set_strands(tab, 0, 6)
    :move => {
      driver.open_cable(tab, 12)
      tab.click("Move this cable")
      draw_through(tab, [:reykjavik, :irminger, :gibbs, :flemish, :st_johns])
      tab.press("escape")
    }
    :raise => {
      driver.tap(tab, chart.bed(:faraday).middle())
      tab.click("Raise this cable")
    }
    :lay_again => tab.click("Lay it again")
    :unlink => {
      tab.click("San Juan – Azores")
      tab.click("Remove this connection")
    }
    :link_again => tab.click("Link it again")
    :clear | :start_over => {
      tab.click(if change == :clear { "Clear the ocean" } else { "Start over" })
      tab.click(css("dialog .danger"))
    }
  }
}

fn shown(tab: BrowserTab) -> List<Text> {
  wait(200ms)
  tab.texts(css(".roster .name, .roster .badge, .sharing, .cables summary"))
}

test "every kind of change reaches a tab that's open, and one that's loaded afterward" {
  set_time_limit(10m)
  (tab, other) = (open_ocean(is_drawn: false), open_ocean(is_drawn: false))

  // Tabs don't share their breaks, and these changes take long enough for a trawler to make one.
  tab.click("Stray trawlers")
  for change in Change.all {
    before = shown(tab)
    make(tab, change)
    after = shown(tab)
    expect after != before and shown(other) == after
    other.reload()
    expect shown(other) == after
  }
}

test "a save that can't be used gives the opening network, and isn't erased by a visit" {
  set_time_limit(5m)
  text = each(
    "not JSON",
    `{"cables":[{"from":"miami","to":"dakar","trenches":["vema"],"strands":2}],"connections":[]}`,
  )
  tab = open_ocean(is_drawn: false)
  make(tab, :clear)
  expect tab.stored(:local, "network") == `{"cables":[],"connections":[]}`
  tab.store(:local, "network", text)
  tab.reload()
  wait(200ms)
  expect states(tab).size == 7 and tab.stored(:local, "network") == text
}

fn on_detour() -> BrowserTab {
  tab = driver.open_empty_ocean()
  lay(tab, :new_york, [:hudson, :kelvin])
  link(tab, :new_york, :bermuda)
  cut(tab, :kelvin)
  expect states(tab) == ["Dark"]
  lay(tab, :new_york, [:hudson, :sohm, :muir])
  expect details(tab, "New York – Bermuda") == ["Exposed", "3,674 km, direct"]
  tab
}

test "a connection is back from its detour after a repair, and after a reload" {
  set_time_limit(5m)
  tab = on_detour()
  tab.click("Mend now")
  expect details(tab, "New York – Bermuda") == ["Exposed", "2,234 km, direct"]
  tab.reload()
  expect details(tab, "New York – Bermuda") == ["Exposed", "2,234 km, direct"]
}

test "a backup that waits for a repair is there after a reload" {
  set_time_limit(5m)
  tab = driver.open_empty_ocean()
  lay(tab, :lisbon, [:setubal, :gloria])
  lay(tab, :lisbon, [:setubal, :madeira, :hayes, :pico])
  lay(tab, :lisbon, [:nazare, :whittard])
  lay(tab, :lisbon, [:nazare, :tore, :gloria])
  for trench in [atlas.Trench.hayes, :nazare] { cut(tab, trench) }
  link(tab, :lisbon, :azores)
  expect details(tab, "Lisbon – Azores") == ["Exposed", "1,714 km, direct"]
  expect tab.texts(css(".weak b")) == ["Setúbal Canyon"]
  tab.click("Lisbon – Azores")
  expect tab.texts(css(".inspector p"))
    == ["A cut in the Setúbal Canyon would break it. Its backup waits for a repair."]

  tab.reload()
  expect details(tab, "Lisbon – Azores") == ["Protected", "2,501 km, direct", "4,418 km, direct"]
}

type Repair = key | details | ship | reload

test "every kind of repair saves the routes that it gives" {
  set_time_limit(10m)
  tab = on_detour()
  match each(Repair.all) {
    :key => tab.press("m")
    :details => {
      driver.tap(tab, chart.bed(:kelvin).middle())
      tab.click("Cut the Kelvin Gap")
    }
    :ship => {
      tab.click("Repair ships")
      wait(16s)
    }
    :reload => tab.reload()
  }

  wait(200ms)
  saved = json.decode<Logbook>(tab.stored(:local, "network") else "")
  expect saved.connections[0].working.map(leg => leg.cable) == [0]
}

test "opening a second tab leaves the first one's break and its detour alone" {
  set_time_limit(5m)
  (tab, other) = (on_detour(), open_ocean(is_drawn: false))
  expect details(other, "New York – Bermuda") == ["Exposed", "2,234 km, direct"]
  expect details(tab, "New York – Bermuda") == ["Exposed", "3,674 km, direct"]
  expect tab.texts(css(".news h2")) == ["The Kelvin Gap is cut"]
}

test "a change in another tab ends this one's move, closes its details and clears its breaks" {
  set_time_limit(5m)
  (tab, other) = (driver.open_calm_ocean(), driver.open_calm_ocean())
  driver.open_cable(tab, 12)
  for label in ["Move this cable", "Cut the Bight Fracture"] { tab.click(label) }
  begun = css(".moving, .inspector, .news section")
  expect tab.count(begun) == 3

  driver.set_strands(other, 0, 6)
  wait(200ms)
  expect tab.count(begun) == 0 and tab.attribute("Anchor", "aria-pressed") == "true"
  expect driver.totals(tab) == "13 cables, 43,427 km, 164,370 strand-km"
}

// People's browsers hold text like this, so it has to go on opening.
const saved_text = `{"cables":[{"from":"new_york","to":"bermuda","trenches":["baltimore","hatteras"],"strands":4},{"from":"new_york","to":"bermuda","trenches":["hudson","kelvin"],"strands":4}],"connections":[{"from":"new_york","to":"bermuda","working":[{"cable":0,"strand":0,"is_forward":true}],"backup":[{"cable":1,"strand":0,"is_forward":true}]}]}`

test "a network is saved as just this text, and a page opens on it" {
  set_time_limit(5m)
  tab = driver.open_empty_ocean()
  driver.protect_bermuda(tab)
  expect tab.stored(:local, "network") == saved_text

  other = open_ocean(is_drawn: false)
  expect other.texts(css(".census, .sharing, .cables summary"))
    == ["1 protected", "1 spare strand, none shared.", "2 cables, 3,984 km, 15,936 strand-km"]
}
