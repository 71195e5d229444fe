// These tests use each tool, key and button, and read what the panel then says.
import test_tabs { css, open_tab, wait }
import ../sea/chart
import ../sea/opening
import ./driver { cut, draw_through, open_ocean, states, tap }
import ./news { ocean_with_bad_news, windows }

with test_tabs

test "the opening network is listed, with the cut that would break its exposed connection" {
  set_time_limit(5m)
  tab = open_ocean(is_drawn: false)
  expect tab.texts(css(".roster .name")).first() == "New York – Penzance"
  expect states(tab) == List<Text>.filled(6, "Protected") + ["Exposed"]
  expect tab.texts(css(".weak")) == ["Reykjavík – Penzance exposed at the Maury Channel"]
  expect tab.has_text(css(".sharing"), "By sharing, 18 spare strands do the work of 29.")
  expect tab.texts(css(".goal small")) == ["0 of 6 done"]

  cut(tab, :maury)
  expect states(tab)[6] == "Dark" and tab.count(css(".weak")) == 0
  expect tab.texts(css(".news p")) == ["Reykjavík – Penzance is dark: it had no backup."]
}

test "one cut loses nothing, and a second finds a shared strand taken" {
  set_time_limit(5m)
  tab = open_ocean(is_drawn: false)
  tab.click("Repair ships")
  cut(tab, :imarssuak)
  expect tab.texts(css(".news h2")) == ["The Imarssuak Channel is cut"]
  expect tab.texts(css(".news p")) == ["2 connections swung onto spare strands. Nothing was lost."]

  // The next four have a backup that's broken, or that shares a strand with those two.
  expect states(tab)[2..6] == List<Text>.filled(4, "At risk")

  cut(tab, :vema)
  wait(20s)
  expect states(tab)[..4] == ["On backup", "On backup", "Dark", "At risk"]
  expect tab.texts(css(".loss"))
    == ["Miami – Fortaleza is dark: New York – Penzance got to their shared strand first."]

  expect tab.texts(css(".goal small")) == ["2 of 6 done"]
    and tab.has_text(css(".goal"), "Reykjavík")
  tab.click("Mend now")
  expect states(tab)[..4] == List<Text>.filled(4, "Protected") and tab.count(css(".news h2")) == 0
}

test "a browser with no GPU is told why there's no ocean" {
  tab = open_tab("/")
  wait(100ms)
  expect tab.is_visible("The ocean is drawn by WebGPU, which this browser doesn’t offer.")
}

test "a cable that leaves by another trench protects Reykjavík, and one beside the others doesn't" {
  set_time_limit(5m)
  tab = open_ocean(is_drawn: false)
  tab.click("Cable")
  draw_through(tab, [:reykjavik, :rockall, :porcupine, :kings, :azores])
  expect states(tab)[6] == "Exposed"

  draw_through(tab, [:reykjavik, :irminger, :gibbs, :flemish, :kings, :biscay, :penzance])
  expect states(tab) == List<Text>.filled(7, "Protected") and tab.count(css(".weak")) == 0
}

test "a link waits for a cable, and both can be made from the keyboard" {
  set_time_limit(5m)
  tab = open_ocean(is_drawn: false)
  tab.click("Link")
  draw_through(tab, [:bermuda, :miami])
  expect tab.texts(css(".roster .name")).last() == "Bermuda – Miami"
    and states(tab)[7] == "No route"

  draw_through(tab, [:miami, :bermuda])
  expect tab.has_text(css(".toast"), "Miami and Bermuda are already linked.")
    and states(tab).size == 8

  tab.click("Cable")
  tab.press_in("Miami", "enter")
  expect tab.is_visible("From Miami to which city?")
  tab.press_in("Bermuda", "enter")
  expect states(tab)[7] == "Exposed"
}

test "a connection's details give its routes, who it shares with, and trenches to cut" {
  set_time_limit(5m)
  tab = open_ocean(is_drawn: false)
  tab.click("San Juan – Azores")
  itineraries = tab.texts(css(".inspector h3 small"))
  expect itineraries[0].ends_with("km, direct")
    and itineraries[1].ends_with("km, by Miami and New York")
  expect tab.texts(css(".connections .name")).has("Miami – Fortaleza")
  tab.click("Cut the Kane Fracture")
  expect tab.texts(css(".inspector .badge")) == ["On backup"]

  tab.click("All connections")
  tab.click("Reykjavík – Penzance")
  expect tab.has_text(css(".inspector"), "Every way between these cities lies in the Maury Channel")
  tab.click("Remove this connection")
  expect states(tab).size == 6
  tab.click("Link it again")
  expect states(tab)[6] == "Exposed"
}

test "a tap on a cable shows its strands, and it can be raised and laid again" {
  set_time_limit(5m)
  tab = open_ocean(is_drawn: false)
  tap(tab, chart.bed(:faraday).middle())
  expect tab.texts(css(".inspector h2")) == ["New York – Azores cable"]
  expect tab.texts(css(".tally")) == ["0 working and 1 reserved, of 4 strands"]
  expect tab.texts(css(".strands small")) == ["Shared", "Free", "Free", "Free"]

  tab.click("Raise this cable")
  tap(tab, chart.bed(:faraday).middle())
  expect tab.count(css(".inspector")) == 0
  tab.click("Lay it again")
  tap(tab, chart.bed(:faraday).middle())
  expect tab.texts(css(".inspector h2")) == ["New York – Azores cable"]
}

test "a cable that's laid again goes last in the list, and its backups don't come back to it" {
  set_time_limit(5m)
  tab = driver.open_calm_ocean()
  driver.open_cable(tab, 2)
  tab.click("Raise this cable")
  expect driver.totals(tab) == "12 cables, 38,540 km, 140,234 strand-km"

  tab.click("Lay it again")
  names = driver.in_cable_list(tab, "button")
  expect names[2].starts_with("Reykjavík – St John’s") and names.size == 13
  expect names[12].starts_with("New York – Azores")
  expect driver.in_cable_list(tab, ".load")[12] == "0 of 4"
  expect tab.texts(css(".census, .sharing"))
    == ["6 protected and 1 exposed", "By sharing, 19 spare strands do the work of 33."]
}

test "keys choose a tool, cancel a sketch, mend the breaks and open the help" {
  set_time_limit(5m)
  tab = open_ocean(is_drawn: false)
  cut(tab, :vema)
  tab.press("m")
  expect tab.count(css(".news h2")) == 0 and states(tab)[2] == "Protected"

  tab.press("l")
  tap(tab, chart.position(:dakar))
  expect tab.is_visible("From Dakar to which city?")
  tab.press("escape")
  expect tab.is_visible("Drag from one city to another to connect them.")

  tab.press("?")
  expect tab.is_visible("A free strand")
}

test "the chart can be zoomed by a key after a tool has been chosen" {
  set_time_limit(5m)
  tab = open_ocean(is_drawn: false)
  before = tab.bounding_box("Miami")
  tab.press_in("Cable", "enter")
  tab.press("+")
  expect tab.bounding_box("Miami").x < before.x
}

test "the keys that move the chart work wherever the focus is" {
  set_time_limit(5m)
  tab = open_ocean(is_drawn: false)
  tab.press("c")
  for _ in 0..36 {
    tab.press("tab")
    for key in ["+", "left", "0"] {
      before = tab.bounding_box("Miami")
      tab.press(key)
      expect tab.bounding_box("Miami").x != before.x
    }
  }
}

test "a cable that nobody uses can be inspected, cut and raised from the keyboard" {
  set_time_limit(5m)
  tab = open_ocean(is_drawn: false)
  tab.press_in(css(".cables summary"), "enter")
  tab.press_in("Reykjavík – St John’s by the Maury Channel", "enter")
  expect tab.texts(css(".tally")) == ["0 working and 0 reserved, of 2 strands"]
  tab.press_in("Cut the Bight Fracture", "enter")
  expect tab.texts(css(".news h2")) == ["The Bight Fracture is cut"]
  tab.press_in("Raise this cable", "enter")
  expect tab.texts(css(".cables summary"))[0].starts_with("12 cables,")
}

test "every cable is listed, and opens its own details" {
  set_time_limit(5m)
  tab = open_ocean(is_drawn: false)
  for k, cable in opening.network().cables.values() {
    tab.press_in(css(".cables summary"), "enter")
    for _ in 0..=k { tab.press("tab") }
    tab.press("enter")
    expect tab.texts(css(".inspector .trenches button")) == cable.trenches.map(it => copy it.title)
    tab.press("escape")
  }
}

test "a second cable can be steered into other trenches from the keyboard" {
  set_time_limit(5m)
  tab = open_ocean(is_drawn: false)
  for tool in ["Link", "Cable"] {
    for label in [tool, "New York", "Bermuda"] { tab.press_in(label, "enter") }
  }

  expect states(tab)[7] == "Exposed"
  for label in ["New York", "Hudson Canyon, east", "Kelvin Gap, to Bermuda"] {
    tab.press_in(label, "enter")
  }

  expect states(tab)[7] == "Protected"
}

test "a line counts the connections in each state" {
  set_time_limit(5m)
  tab = open_ocean(is_drawn: false)
  expect tab.texts(css(".census")) == ["6 protected and 1 exposed"]
  cut(tab, :kane)
  expect tab.texts(css(".census")) == ["5 at risk, 1 on backup and 1 exposed"]
}

test "every connection is counted, on a line that stays in sight as the rows scroll" {
  set_time_limit(10m)
  tab = ocean_with_bad_news(0)
  (badges, line) = (states(tab), tab.texts(css(".census"))[0])
  counts = line.replace(" and ", ", ").replace(" with ", " ").split_text(", ").list()
  expect counts.size == Set.of(badges).size
  for badge in badges {
    expect counts.has("{badges.count(it => it == badge)} {badge.lower_ascii()}")
  }

  for (width, height) in windows {
    tab.resize(width, height)
    tab.focus(tab.texts(css(".roster .name"))[23])
    wait(200ms)
    (census, panel) = (tab.bounding_box(css(".census")), tab.bounding_box(css(".panel")))
    expect panel.y <= census.y and census.y + census.height <= panel.y + panel.height
  }
}

test "the details of a connection that's at risk or on backup name the cut that would put it out" {
  set_time_limit(5m)
  tab = open_ocean(is_drawn: false)
  tab.click("Repair ships")
  cut(tab, :kane)
  tab.click("San Juan – Azores")
  expect tab.texts(css(".inspector :is(.badge, p)"))
    == ["On backup", "A cut in the Navidad Trough would put it out."]

  for label in ["All connections", "Miami – Fortaleza"] { tab.click(label) }
  expect tab.texts(css(".inspector :is(.badge, p)")) == [
    "At risk",
    "Until the ocean is mended, its backup is broken or another connection needs it.",
    "A cut in the Anegada Passage would put it out.",
  ]
  tab.click("Cut the Anegada Passage")
  expect tab.texts(css(".inspector .badge")) == ["Dark"]
    and tab.count(css(".inspector .warning")) == 0

  for label in ["Mend now", "All connections"] { tab.click(label) }
  cut(tab, :canary)
  tab.click("New York – Penzance")
  expect tab.texts(css(".inspector .badge")) == ["At risk"]
  expect tab.texts(css(".inspector p")).last() == "No one further cut would put it out."
}
