// These tests move a cable from its details, and read what the page then says.
import test_tabs { BrowserTab, becomes_true, css, wait }
import ../rules/atlas { Place, Trench }
import ../sea/chart
import ../sea/lens { Lens }
import ./driver {
  course_of, details, draw_through, in_cable_details, in_cable_list, open_cable, open_calm_ocean,
  states, totals,
}

with test_tabs

const button = "Move this cable"
const opening_totals = "13 cables, 43,427 km, 159,782 strand-km"

// These are the places of cables in the opening list.
const st_johns_penzance = 1
const azores_lisbon = 3
const san_juan_azores = 7
const reykjavik_penzance = 11
const reykjavik_st_johns = 12

const by_denmark: List<Place> = [:reykjavik, :irminger, :gibbs, :flemish, :st_johns]

fn begin(tab: BrowserTab, place: Int) {
  open_cable(tab, place)
  tab.press_in(button, "enter")
}

// Moves a cable by a stroke, and closes its details.
fn move(tab: BrowserTab, place: Int, through: [Place]) {
  begin(tab, place)
  draw_through(tab, through)
  tab.click("All connections")
}

// Presses Tab until the control has the focus, and then Enter.
fn tab_to(tab: BrowserTab, label: Str) {
  for _ in 0..6 {
    if not tab.is_focused(label) { tab.press("tab") }
  }

  expect tab.is_focused(label)
  tab.press("enter")
}

// `pause` is the time that each choice takes.
fn steer(tab: BrowserTab, from: Place, course: [Trench], pause: Duration = 0s) {
  for label in ["Start at {from.title}"] + driver.buttons_along(from, course) {
    wait(pause)
    tab_to(tab, label)
  }
}

fn notice(tab: BrowserTab) -> List<Text> { tab.texts(css(".moving h2")) }

test "moving one of Reykjavík's cables out of the Maury Channel protects its connection" {
  set_time_limit(5m)
  tab = open_calm_ocean()
  begin(tab, reykjavik_st_johns)
  expect notice(tab) == ["Moving the Reykjavík – St John’s cable"]
  expect tab.texts(css(".inspector h3 small")) == ["4,551 km of trenches"]
  draw_through(tab, by_denmark)
  expect notice(tab) == []
  expect tab.texts(css(".inspector .trenches button"))
    == ["Denmark Strait", "Reykjanes Rift", "Mid-Ocean Canyon", "Flemish Pass"]

  tab.press("escape")
  expect course_of(tab, reykjavik_st_johns) == "3,643 km: Denmark, Reykjanes, Mid-Ocean, Flemish"
  expect in_cable_list(tab, "button")[12] == "Reykjavík – St John’s by the Denmark Strait"
  expect in_cable_list(tab, ".load")[12] == "1 of 2"
  expect states(tab) == List<Text>.filled(7, "Protected")
  expect totals(tab) == "13 cables, 42,519 km, 157,966 strand-km"

  driver.cut(tab, :maury)
  [state, _, backup] = details(tab, "Reykjavík – Penzance") else panic("it has two routes")
  expect state == "On backup" and backup.starts_with("14,240 km")
}

test "a cable that's moved from its far end by the keyboard keeps its name and its connections" {
  set_time_limit(5m)
  tab = open_calm_ocean()
  driver.link(tab, :azores, :lisbon)
  tenants = in_cable_details(tab, san_juan_azores, ".strands li")
  begin(tab, san_juan_azores)
  steer(tab, :azores, [:pico, :hayes, :tyro, :kane, :puerto_rico])
  tab.press("escape")

  for is_reloaded in [false, true] {
    if is_reloaded {
      tab.reload()
      wait(200ms)
      for label in ["Repair ships", "Stray trawlers"] { tab.click(label) }
    }

    expect in_cable_details(tab, san_juan_azores, "h2") == ["San Juan – Azores cable"]
    expect course_of(tab, san_juan_azores) == "5,999 km: Puerto, Kane, Tyro, Hayes, Pico"
    expect in_cable_details(tab, san_juan_azores, ".strands li") == tenants
    [state, _, backup] = details(tab, "Dakar – Penzance") else panic("it has two routes")
    expect state == "Protected" and backup.starts_with("25,008 km")
    expect states(tab)[7] == "Exposed"
    expect totals(tab) == "13 cables, 43,601 km, 160,478 strand-km"

    driver.cut(tab, :atlantis)
    expect tab.count(css(".news h2")) == 0
    driver.cut(tab, :tyro)
    [after_cut, _, carrier] = details(tab, "San Juan – Azores") else panic("it has two routes")
    expect after_cut == "On backup" and carrier.starts_with("8,680 km")
  }
}

test "the warning for an exposed connection follows its cable" {
  set_time_limit(5m)
  tab = open_calm_ocean()
  move(tab, reykjavik_penzance, [:reykjavik, :irminger, :rockall, :porcupine, :penzance])
  expect details(tab, "Reykjavík – Penzance") == ["Exposed", "3,252 km, direct"]
  expect tab.texts(css(".weak")) == ["Reykjavík – Penzance exposed at the Bight Fracture"]
}

test "a course to another city is refused, and after Escape the same stroke lays a new cable" {
  set_time_limit(5m)
  tab = open_calm_ocean()
  stroke: List<Place> = [:azores, :madeira, :las_palmas]
  move(tab, azores_lisbon, stroke)
  expect tab.has_text(
    css(".toast"),
    "That course doesn’t join Azores and Lisbon, so the cable hasn’t moved.",
  )
  expect totals(tab) == opening_totals

  begin(tab, azores_lisbon)
  tab.press("escape")
  expect notice(tab) == [] and tab.is_visible(button)
  tab.click("Cable")
  draw_through(tab, stroke)
  tab.press("escape")
  expect totals(tab).starts_with("14 cables")
  expect in_cable_details(tab, 13, ".trenches button") == ["Gloria Fault", "Agadir Canyon"]
  expect in_cable_details(tab, azores_lisbon, ".trenches button")
    == ["Gloria Fault", "Setúbal Canyon"]
}

test "no move is begun or finished while a trench is cut" {
  set_time_limit(20m)
  tab = open_calm_ocean()
  why = "Cables can’t be moved while a trench is cut. Mend the ocean first."
  for is_cut in [true, false] {
    if is_cut { driver.cut(tab, :kane) } else { tab.click("Mend now") }
    for place in 0..13 {
      open_cable(tab, place)
      expect tab.is_disabled(button) == is_cut and tab.is_visible(why) == is_cut
      tab.press("escape")
    }
  }

  begin(tab, reykjavik_st_johns)
  tab.click("Cut the Bight Fracture")
  draw_through(tab, by_denmark)
  expect tab.has_text(css(".toast"), why) and notice(tab) == []
  expect tab.texts(css(".inspector h3 small")) == ["4,551 km of trenches"]
}

test "the last trench of a move is refused if a person has cut one meanwhile" {
  set_time_limit(5m)
  tab = open_calm_ocean()
  begin(tab, san_juan_azores)
  steer(tab, :azores, [:pico, :hayes, :tyro, :kane])
  for label in ["Cut the Atlantis Fracture", "Puerto Rico Trench, to San Juan"] { tab.click(label) }
  expect tab.has_text(css(".toast"), "Cables can’t be moved while a trench is cut.")
  expect tab.texts(css(".inspector h3 small")) == ["5,825 km of trenches"]
}

test "a full cable is moved when there are 30" {
  set_time_limit(10m)
  tab = open_calm_ocean()
  for _ in 0..17 {
    driver.lay(tab, :bermuda, [:sargasso, :barracuda, :demerara])
  }

  move(tab, st_johns_penzance, [:st_johns, :flemish, :gibbs, :porcupine, :penzance])
  expect totals(tab).starts_with("30 cables")
  expect course_of(tab, st_johns_penzance) == "3,959 km: Flemish, Mid-Ocean, Charlie-Gibbs, Goban"
  expect in_cable_list(tab, "button")[st_johns_penzance]
    == "St John’s – Penzance by the Flemish Pass"
  expect in_cable_list(tab, ".load")[st_johns_penzance] == "4 of 4 Full"
  [state, working, _] = details(tab, "New York – Penzance") else panic("it has two routes")
  expect state == "Protected" and working.starts_with("6,253 km")
}

test "a move that makes a backup unsafe leaves its connection running, and shown as exposed" {
  set_time_limit(5m)
  tab = driver.open_empty_ocean()
  driver.lay(tab, :new_york, [:baltimore, :hatteras])
  driver.lay(tab, :new_york, [:hudson, :sohm, :muir])
  driver.link(tab, :new_york, :bermuda)
  expect states(tab) == ["Protected"]
  move(tab, 0, [:new_york, :sohm, :bermuda])
  for _ in 0..2 {
    expect details(tab, "New York – Bermuda") == ["Exposed", "2,234 km, direct"]
    expect tab.texts(css(".weak")) == ["New York – Bermuda exposed at the Hudson Canyon"]
    tab.reload()
    wait(200ms)
  }
}

test "drawing the course that a cable has does nothing, from either end" {
  set_time_limit(5m)
  tab = open_calm_ocean()
  saved = tab.stored(:local, "network")
  move(tab, azores_lisbon, [:azores, :madeira, :lisbon])
  move(tab, azores_lisbon, [:lisbon, :madeira, :azores])
  wait(200ms)
  expect tab.count(css(".toast")) == 0 and notice(tab) == [] and totals(tab) == opening_totals
  expect tab.stored(:local, "network") == saved
}

type Ending = escape | anchor | cable_tool | tap_at_sea | stroke_to_sea | start_over | raise

test "whatever cancels a half-drawn cable cancels a move, and so does raising its cable" {
  set_time_limit(10m)
  tab = open_calm_ocean()
  has_started = each(false, true)
  for ending in Ending.all {
    tab.click("Link")
    begin(tab, azores_lisbon)
    if has_started { steer(tab, :azores, [:terceira]) }
    expect notice(tab) == ["Moving the Azores – Lisbon cable"]
    match ending {
      :escape => tab.press("escape")
      :anchor => tab.press("a")
      :cable_tool => tab.click("Cable")
      :tap_at_sea => driver.tap(tab, chart.bed(:tyro).middle())
      :stroke_to_sea => draw_through(tab, [:azores, :kings, :biscay])
      :start_over => for target in [
        css("footer button", text: "Start over"),
        css("dialog .danger"),
      ] {
        tab.click(target)
      }
      :raise => tab.click("Raise this cable")
    }

    tool = match ending {
      :anchor => "Anchor"
      :cable_tool => "Cable"
      else => "Link"
    }

    expect notice(tab) == [] and tab.attribute(tool, "aria-pressed") == "true"
    expect ending != :stroke_to_sea or tab.has_text(css(".toast"), "doesn’t join Azores and Lisbon")
    tab.press("escape")
    expect ending == :raise or totals(tab) == opening_totals
  }
}

test "a move outlasts other orders, and a cut that's mended before it's finished" {
  set_time_limit(5m)
  tab = open_calm_ocean()
  begin(tab, reykjavik_st_johns)
  for label in ["6 strands", "Cut the Bight Fracture", "Mend now", "All connections"] {
    tab.click(label)
  }

  open_cable(tab, azores_lisbon)
  tab.click("Raise this cable")
  tab.click("Lay it again")
  expect notice(tab) == ["Moving the Reykjavík – St John’s cable"]
  draw_through(tab, by_denmark)
  expect totals(tab) == "13 cables, 42,519 km, 172,538 strand-km"
}

test "on a phone, the panel shows the move, and a finger draws it" {
  set_time_limit(5m)
  tab = open_calm_ocean()
  sizes: List<(Size, Size)> = [(390, 800), (320, 640)]
  (width, height) = each(sizes)
  tab.resize(width, height)
  wait(200ms)
  open_cable(tab, reykjavik_st_johns)
  tab.tap(button)
  driver.expect_in_sight(tab, ".moving")

  points = by_denmark.map(place => Lens(F64(width), F64(height)).on_page(chart.position(place)))
  tab.finger_down(css("canvas"), points[0].0, points[0].1)
  for (x, y) in points[1..] { tab.finger_move(css("canvas"), x, y) }
  tab.finger_up()
  expect tab.texts(css(".inspector h3 small")) == ["3,643 km of trenches"]
  expect not tab.overflows_horizontally(css(".inspector"))
}

test "the help mentions moving a cable, and still fits a small window" {
  set_time_limit(5m)
  tab = open_calm_ocean()
  tab.press("?")
  wait(1s)
  expect tab.has_text(css(".help"), "“Move this cable”")
  back = tab.bounding_box("Back to the ocean")
  expect back.y + back.height < 584.0
}

// ## Trawlers

fn has_news(tab: BrowserTab) -> Bool { tab.count(css(".news h2")) == 1 }

test "no trawler spoils a slow move, and they carry on after it" {
  set_time_limit(5m)
  tab = driver.open_ocean(is_drawn: false)
  begin(tab, san_juan_azores)
  steer(tab, :azores, [:pico, :hayes, :tyro, :kane, :puerto_rico], pause: 3s)
  expect not has_news(tab)
  tab.press("escape")
  expect course_of(tab, san_juan_azores) == "5,999 km: Puerto, Kane, Tyro, Hayes, Pico"
  expect totals(tab).starts_with("13 cables, 43,601 km")
  expect becomes_true(1m, () => has_news(tab))
}

// A trawler sets out after 10 calm seconds, and its anchor reaches the trench after 5 more.
test "wherever a trawler has got to when a move begins, it cuts nothing until the move ends" {
  set_time_limit(10m)
  tab = driver.open_ocean(is_drawn: false)
  for calm in [5s, 10.5s, 12s, 14.5s] {
    expect becomes_true(1m, () => has_news(tab))
    wait(5s)
    tab.click("Mend now")
    wait(calm)
    begin(tab, san_juan_azores)
    expect not becomes_true(1m, () => has_news(tab))
    for _ in 0..2 { tab.press("escape") }
  }
}

// ## Tracing a cable

// In a window of 1280 by 800, these pixels are on a cable in Baltimore, Abaco and Providence.
const on_the_cable: List<(Int, Int)> = [
  (478, 292), (484, 335), (490, 377), (500, 419), (503, 434), (494, 446), (483, 451), (469, 445),
  (440, 445), (413, 445),
]

fn draw_through_pixels(tab: BrowserTab, pixels: [(Int, Int)]) {
  for k, (x, y) in pixels {
    tab.point_at(css("canvas"), F64(x), F64(y))
    if k == 0 { tab.pointer_down() }
  }

  tab.pointer_up()
}

test "a stroke that stays on a cable round two sides of a triangle isn't given the third" {
  set_time_limit(5m)
  tab = driver.open_empty_ocean()
  driver.lay(tab, :new_york, [:baltimore, :abaco, :providence])
  driver.lay(tab, :new_york, [:hudson, :kelvin])
  driver.lay(tab, :bermuda, [:hatteras, :blake])
  driver.link(tab, :new_york, :miami)
  tab.resize(1280, 800)
  wait(200ms)
  for pixels in [on_the_cable, on_the_cable.reversed()] {
    begin(tab, 0)
    draw_through_pixels(tab, pixels)
    expect notice(tab) == [] and tab.count(css(".toast")) == 0
    tab.press("escape")
    expect course_of(tab, 0) == "2,806 km: Baltimore, Abaco, Providence"
    expect states(tab) == ["Protected"]
  }

  tab.click("Cable")
  draw_through_pixels(tab, on_the_cable)
  expect in_cable_details(tab, 3, ".trenches button")
    == ["Baltimore Canyon", "Abaco Canyon", "Providence Channel"]

  begin(tab, 0)
  draw_through_pixels(tab, [(478, 292), (493, 386), (413, 445)])
  tab.press("escape")
  expect course_of(tab, 0) == "1,992 km: Baltimore, Blake"
}
