// Drives the page as a person would, and reads it back, for the tests in this folder.
import json
import shading { Vec2 }
import test_tabs { BrowserTab, css, open_blank_tab, wait }
import ../rules/atlas { Place, Trench }
import ../rules/network { Network }
import ../sea/chart
import ../sea/lens { Lens }
import ../sea/logbook { Logbook }
import ../ui/words

// ## Opening the page

const width = 960
const height = 600

// The GPU is drawn in software, so after the first frame nothing is drawn until a test calls
// `develop`. A test that only reads the page's words can do without even that frame.
pub fn open_ocean(is_drawn: Bool = true, is_touch: Bool = false) -> BrowserTab {
  tab = open_blank_tab()
  if is_touch { tab.add_touch_screen() }
  tab.add_gpu()
  tab.resize(width, height)
  tab.set_frame_rate(10)
  tab.set_gpu_drawing(is_drawn)
  tab.visit("/")
  wait(200ms)
  tab.set_gpu_drawing(false)

  // The traffic swings down onto its routes as the page opens.
  wait(5s)
  if is_drawn { develop(tab) }
  tab
}

pub fn develop(tab: BrowserTab) {
  tab.set_gpu_drawing(true)
  wait(200ms)
  tab.set_gpu_drawing(false)
}

// The opening network, with no ships or trawlers.
pub fn open_calm_ocean(is_touch: Bool = false) -> BrowserTab {
  tab = open_ocean(is_drawn: false, is_touch: is_touch)
  for label in ["Repair ships", "Stray trawlers"] { tab.click(label) }
  tab
}

// The same, with no cables.
pub fn open_empty_ocean(is_touch: Bool = false) -> BrowserTab {
  tab = open_calm_ocean(is_touch: is_touch)
  tab.click("Clear the ocean")
  tab.click(css("dialog .danger"))
  tab
}

// The page hears this as another tab's change.
pub fn put_in_place(tab: BrowserTab, network: Network) {
  tab.store(:local, "network", json.encode(Logbook(network)))
  wait(200ms)
}

// ## The pointer

pub fn on_page(point: Vec2) -> (F64, F64) { Lens(F64(width), F64(height)).on_page(point) }

pub fn point_at(tab: BrowserTab, point: Vec2) {
  (x, y) = on_page(point)
  tab.point_at(css("canvas"), x, y)
}

// Presses at the first point and moves through the rest, without letting go.
pub fn pull(tab: BrowserTab, points: [Vec2]) {
  point_at(tab, points[0])
  tab.pointer_down()
  for point in points[1..] { point_at(tab, point) }
}

pub fn pull_across(tab: BrowserTab, trench: Trench) {
  bed = chart.bed(trench)
  side = bed.heading(bed.length() / 2).perpendicular() * 4
  pull(tab, [bed.middle() - side, bed.middle() + side])
}

pub fn cut(tab: BrowserTab, trench: Trench) {
  pull_across(tab, trench)
  tab.pointer_up()
}

pub fn draw_through(tab: BrowserTab, places: [Place]) {
  pull(tab, places.map(chart.position))
  tab.pointer_up()
}

pub fn tap(tab: BrowserTab, point: Vec2) {
  pull(tab, [point])
  tab.pointer_up()
}

// ## Giving orders

// The labels of the buttons that take a waiting cable along a course.
pub fn buttons_along(from: Place, course: [Trench]) -> List<Text> {
  var here = from, labels = List<Text>()
  for trench in course {
    labels.push(words.way_from(here, trench))
    here = trench.across_from(here)
  }

  labels
}

// These two leave the anchor in hand.
pub fn lay(tab: BrowserTab, from: Place, course: [Trench]) {
  tab.click("Cable")
  tab.press_in(from.title, "enter")
  for label in buttons_along(from, course) { tab.click(label) }
  tab.click("Anchor")
}

pub fn link(tab: BrowserTab, from: Place, to: Place) {
  tab.click("Link")
  draw_through(tab, [from, to])
  tab.click("Anchor")
}

// Lays two cables from New York to Bermuda that share no trench, and links those cities.
pub fn protect_bermuda(tab: BrowserTab) {
  lay(tab, :new_york, [:baltimore, :hatteras])
  lay(tab, :new_york, [:hudson, :kelvin])
  link(tab, :new_york, :bermuda)
}

// Opens the details of the cable at this place in the list, by the keyboard.
pub fn open_cable(tab: BrowserTab, place: Int) {
  tab.press_in(css(".cables summary"), "enter")
  for _ in 0..=place { tab.press("tab") }
  tab.press("enter")
}

pub fn set_strands(tab: BrowserTab, place: Int, count: Int) {
  open_cable(tab, place)
  tab.press_in("{count} strands", "enter")
  tab.press("escape")
}

// ## Reading the page

pub fn states(tab: BrowserTab) -> List<Text> { tab.texts(css(".roster .badge")) }

// The line above the list of cables.
pub fn totals(tab: BrowserTab) -> Text { tab.texts(css(".cables summary"))[0] }

// The state of a connection, and then its routes.
pub fn details(tab: BrowserTab, name: Str) -> List<Text> {
  wait(200ms)
  tab.click(name)
  found = tab.texts(css(".inspector .badge, .inspector h3 small"))
  tab.click("All connections")
  found
}

// What matches in the list of cables, which is unfolded to be read.
pub fn in_cable_list(tab: BrowserTab, selector: Str) -> List<Text> {
  tab.press_in(css(".cables summary"), "enter")
  found = tab.texts(css(".cables {selector}"))
  tab.press_in(css(".cables summary"), "enter")
  found
}

// What matches in the details of the cable at this place in the list.
pub fn in_cable_details(tab: BrowserTab, place: Int, selector: Str) -> List<Text> {
  open_cable(tab, place)
  found = tab.texts(css(".inspector {selector}"))
  tab.press("escape")
  found
}

// A cable's length, and then the first word of each of its trenches.
pub fn course_of(tab: BrowserTab, place: Int) -> Text {
  found = in_cable_details(tab, place, ":is(h3 small, .trenches button)")
  trenches = found[1..].map(title => copy title.cut(' ').0)
  "{found[0].replace(" of trenches", "")}: {trenches.join(", ")}"
}

// The element is all in sight, within the panel.
pub fn expect_in_sight(tab: BrowserTab, selector: Str) {
  (box, panel) = (tab.bounding_box(css(selector)), tab.bounding_box(css(".panel")))
  expect panel.x <= box.x and box.x + box.width <= panel.x + panel.width
  expect panel.y <= box.y and box.y + box.height <= panel.y + panel.height
  expect not tab.overflows_horizontally(css(selector))
}
