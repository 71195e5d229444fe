// These tests read a connection's remedy in its details, and press its button.
import random
import test_tabs { BrowserTab, css, wait }
import ../rules/atlas { Place }
import ../rules/remedy { remedy_for }
import ../sea/crowds
import ../ui/words
import ./driver { details, expect_in_sight, link, open_calm_ocean, set_strands, states, totals }

with test_tabs

const button = "Add the strands"

fn link_all(tab: BrowserTab, pairs: [(Place, Place)]) {
  for (from, to) in pairs { link(tab, from, to) }
}

// The open remedy's length, and then its cables.
fn named(tab: BrowserTab) -> List<Text> { tab.texts(css(".remedy :is(h3 small, li)")) }

fn remedy_of(tab: BrowserTab, name: Str) -> List<Text> {
  tab.click(name)
  found = named(tab)
  tab.click("All connections")
  found
}

// Returns the state that the connection is then in.
fn press_button_of(tab: BrowserTab, name: Str) -> Text {
  for label in [name, button] { tab.press_in(label, "enter") }
  expect named(tab) == [] and tab.is_focused(css(".inspector"))
  state = tab.texts(css(".inspector .badge"))[0]
  tab.press("escape")
  state
}

const to_st_johns = "New York – St John’s from 4 to 6"
const just_st_johns: List<Text> = ["2,294 km", to_st_johns]

test "a remedy names only the full cable that's needed, and waits for a cut to be mended" {
  set_time_limit(5m)
  tab = open_calm_ocean()
  expect remedy_of(tab, "Reykjavík – Penzance") == [] and remedy_of(tab, "Dakar – Penzance") == []
  link(tab, :azores, :lisbon)
  expect states(tab)[7] == "Exposed" and remedy_of(tab, "Azores – Lisbon") == just_st_johns

  driver.cut(tab, :kane)
  tab.click("Azores – Lisbon")
  expect named(tab) == just_st_johns and tab.is_disabled(button)
  expect tab.texts(css(".remedy p")) == [
    "Strands can’t be added for it while a trench is cut. Mend the ocean first.",
    "Two more strands for this cable would protect it.",
  ]

  tab.click("Mend now")
  expect named(tab) == just_st_johns and tab.count(css(".remedy .warning")) == 0
  tab.click(button)
  expect tab.texts(css(".inspector .badge")) == ["Protected"]
  tab.reload()
  wait(200ms)
  expect states(tab)[7] == "Protected" and totals(tab).ends_with(" 164,370 strand-km")
  driver.open_cable(tab, 0)
  expect tab.has_text(css(".tally"), "of 6 strands")
}

test "the button serves its own connection first, and a change by hand serves the oldest" {
  set_time_limit(5m)
  tab = open_calm_ocean()
  link_all(tab, [(:azores, :lisbon), (:dakar, :lisbon)])
  expect states(tab)[7..] == ["Exposed", "Exposed"]
  for name in ["Azores – Lisbon", "Dakar – Lisbon"] { expect remedy_of(tab, name) == just_st_johns }
  if each(true, false) {
    expect press_button_of(tab, "Dakar – Lisbon") == "Protected"
  } else {
    set_strands(tab, 0, 6)
    expect states(tab)[7..] == ["Protected", "Exposed"]
  }
}

fn crowded() -> BrowserTab {
  tab = open_calm_ocean()
  link_all(tab, [
    (:miami, :lisbon), (:st_johns, :dakar), (:new_york, :azores), (:san_juan, :penzance),
    (:fortaleza, :new_york),
  ])
  tab
}

test "a remedy may need several cables, for a backup or for both routes" {
  set_time_limit(5m)
  tab = crowded()
  expect remedy_of(tab, "St John’s – Dakar")
    == ["7,127 km", to_st_johns, "San Juan – Fortaleza from 4 to 6"]

  expect states(tab)[10] == "No route"
  expect remedy_of(tab, "San Juan – Penzance") == [
    "13,947 km",
    to_st_johns,
    "Azores – Lisbon from 4 to 6",
    "Penzance – Lisbon from 4 to 6",
    "San Juan – Azores from 4 to 6",
    "Reykjavík – Penzance from 2 to 4",
  ]
  expect press_button_of(tab, "San Juan – Penzance") == "Protected"
  expect totals(tab).ends_with(" 187,676 strand-km")
}

test "a connection that can't be protected is offered a route, if any cables would give it one" {
  set_time_limit(5m)
  tab = open_calm_ocean()
  link_all(tab, [(:reykjavik, :st_johns), (:reykjavik, :lisbon), (:reykjavik, :azores)])
  expect states(tab)[7..] == ["Exposed", "Exposed", "No route"]
  for name in ["Reykjavík – St John’s", "Reykjavík – Lisbon"] { expect remedy_of(tab, name) == [] }

  tab.click("Reykjavík – Azores")
  expect named(tab) == just_st_johns
  expect tab.texts(css(".remedy p"))
    == ["Two more strands for this cable would give it a route, but it would be exposed."]

  tab.click(button)
  expect tab.texts(css(".inspector .badge")) == ["Exposed"] and named(tab) == []
  expect tab.has_text(css(".inspector .warning"), "lies in the Maury Channel")
  expect tab.texts(css(".inspector h3 small"))[0].starts_with("11,732 km")

  tab.click("All connections")
  link(tab, :bermuda, :miami)
  expect states(tab)[10] == "No route" and remedy_of(tab, "Bermuda – Miami") == []
}

const with_twin: List<Text> = [
  "3,996 km",
  "New York – St John’s gets a twin",
  "Penzance – Lisbon from 4 to 6",
]

fn short_of_a_twin() -> BrowserTab {
  tab = open_calm_ocean()
  set_strands(tab, 0, 6)
  link_all(tab, [(:azores, :lisbon), (:new_york, :st_johns), (:azores, :st_johns)])
  expect states(tab)[9] == "No route"
  tab
}

test "a cable of six strands gets a twin" {
  set_time_limit(5m)
  tab = short_of_a_twin()
  expect remedy_of(tab, "Azores – St John’s") == with_twin
  expect press_button_of(tab, "Azores – St John’s") == "Protected"
  expect totals(tab) == "14 cables, 45,721 km, 172,362 strand-km"
}

test "the button can't be pressed if its twin would be a 31st cable" {
  set_time_limit(10m)
  tab = short_of_a_twin()
  for _ in 0..17 {
    driver.lay(tab, :bermuda, [:sargasso, :barracuda, :demerara])
  }

  expect totals(tab).starts_with("30 cables")
  tab.click("Azores – St John’s")
  expect named(tab) == with_twin and tab.is_disabled(button)
  expect tab.texts(css(".remedy .warning"))
    == ["That would make 31 cables, and the ocean has room for 30. Raise 1 first."]

  tab.click("All connections")
  driver.open_cable(tab, 13)
  tab.click("Raise this cable")
  expect press_button_of(tab, "Azores – St John’s") == "Protected"
  expect totals(tab).starts_with("30 cables")
}

test "a remedy keeps up with the orders that are given while it's open, even in a broken ocean" {
  set_time_limit(5m)
  tab = short_of_a_twin()
  if each(false, true) { driver.cut(tab, :kane) }
  tab.click("Azores – St John’s")
  expect named(tab) == with_twin
  driver.lay(tab, :penzance, [:whittard, :nazare])
  expect named(tab) == ["2,294 km", with_twin[1]]
  driver.lay(tab, :new_york, [:hudson, :laurentian])
  expect named(tab) == [] and tab.count(css(".inspector h3 small")) == 2
}

test "a remedy, a cable's strands and the list fit in a small window and on a phone" {
  set_time_limit(5m)
  tab = crowded()
  sizes: List<(Size, Size)> = [(960, 600), (390, 800), (320, 640)]
  for (width, height) in sizes {
    tab.resize(width, height)
    tab.press_in("San Juan – Penzance", "enter")
    tab.press("tab")
    expect tab.is_focused(button)
    expect_in_sight(tab, if width == 960 { ".remedy" } else { ".remedy header" })
    expect not tab.overflows_horizontally(css(".inspector"))

    tab.press("escape")
    driver.open_cable(tab, 0)
    tab.press("tab")
    expect tab.is_focused("2 strands")
    expect_in_sight(tab, ".inspector .segmented")

    tab.press("escape")
    tab.press_in(css(".cables summary"), "enter")
    tab.press("tab")
    expect_in_sight(tab, ".cables > div:first-of-type")
    tab.press_in(css(".cables summary"), "enter")
  }
}

test "the help explains strands and remedies, and opens at its top" {
  set_time_limit(5m)
  tab = open_calm_ocean()
  sizes: List<(Size, Size)> = [(960, 600), (390, 800)]
  for (width, height) in sizes {
    tab.resize(width, height)
    tab.press("?")
    for phrase in ["strand-kilometres", "2, 4 or 6 strands", "a remedy", "a twin", "first call"] {
      expect tab.has_text(css(".help"), phrase)
    }

    wait(1s)
    expect tab.bounding_box(css(".help h2")).y > 0.0
    expect not tab.overflows_horizontally(css(".help"))
    tab.click("Back to the ocean")
  }
}

test "a remedy is named and carried out with 30 cables and 24 connections" {
  set_time_limit(5m)
  var rng = random.new(1)
  network = crowds.at_the_limits(edit rng)
  remedies = network.connections.keys().filter_map(id => remedy_for(network, id))
  largest =
    remedies.filter(it => it.twins() == 0).max_by(it => it.cables.size) else panic("there's one")
  expect largest.promised == :protected and largest.cables.size > 1

  tab = open_calm_ocean()
  driver.put_in_place(tab, network)
  name = words.name_of(network.connections[largest.id])
  expect remedy_of(tab, name)[0] == "{largest.kilometers().with_commas()} km"
  expect press_button_of(tab, name) == "Protected"
  spent = network.strand_kilometers() + 2 * largest.kilometers()
  expect totals(tab).ends_with(" {spent.with_commas()} strand-km")
}
