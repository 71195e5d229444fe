// These tests move the focus over a zoomed chart, and measure where the names are.
import test_tabs { BoundingBox, BrowserTab, css, wait }
import ../rules/atlas { Place }
import ../sea/chart
import ./driver { open_calm_ocean }

with test_tabs

fn zoomed_ocean(width: Size, height: Size, presses: Int) -> BrowserTab {
  tab = open_calm_ocean()
  tab.resize(width, height)
  tab.reload()
  wait(200ms)
  tab.press("l")
  for _ in 0..presses { tab.press("+") }
  tab
}

test "Tab brings Reykjavík into the window, and leaves its name beside its lamp" {
  set_time_limit(5m)
  tab = zoomed_ocean(1280, 800, 1)
  tab.press("tab")
  expect tab.is_focused("Reykjavík")

  // The lamp is the only thing here that's so bright.
  driver.develop(tab)
  name = tab.bounding_box(css(".city", text: "Reykjavík"))
  expect name.y >= 0.0
  expect tab.color_at(css("canvas"), name.x - 14.0, name.y + name.height / 2.0).r > 200
}

// The point of the page that an element is pinned to, by the lens that also draws the chart.
fn pin_of(tab: BrowserTab, target: Str) -> (F64, F64) {
  style = tab.attribute(target, "style") else panic("it's pinned")
  (pixels(style, "left"), pixels(style, "top"))
}

fn pixels(style: Str, property: Str) -> F64 {
  style.cut_text("{property}: ").1?.cut('p').0.to_float() else panic("it has that property")
}

// Two cities are enough to tell where the chart is.
fn lamps(tab: BrowserTab) -> List<BoundingBox> {
  (x, y) = pin_of(tab, css(".city", text: "Miami"))
  miami = chart.position(:miami)
  scale =
    (pin_of(tab, css(".city", text: "Lisbon")).0 - x) / F64(chart.position(:lisbon).x - miami.x)
  atlas.cities.map(city => {
    offset = chart.position(city) - miami
    around(x + F64(offset.x) * scale, y + F64(offset.y) * scale, 6.0)
  })
}

fn around(x: F64, y: F64, radius: F64) -> BoundingBox {
  BoundingBox { x: x - radius, y: y - radius, width: radius * 2.0, height: radius * 2.0 }
}

fn expect_all_in_place(tab: BrowserTab, focused: Place?) {
  (names, lit) = (tab.bounding_boxes(css(".city")), lamps(tab))
  for k, lamp in lit {
    expect names[k].overlaps(around(lamp.x + 6.0, lamp.y + 6.0, 15.0))
  }

  if tab.count(css(".weak")) > 0 {
    (x, y) = pin_of(tab, css(".weak"))
    warning = tab.bounding_box(css(".weak"))
    expect (warning.x + warning.width / 2.0 - x).abs() < 1.0
    expect (warning.y + warning.height / 2.0 - y).abs() < 1.0
  }

  city = focused else return
  expect tab.is_focused(city.title)
  (window, panel) = (tab.bounding_box(css("canvas")), tab.bounding_box(css(".panel")))
  for box in [names[Int(city)], lit[Int(city)]] {
    expect 0.0 <= box.x <= window.width - box.width and 0.0 <= box.y <= window.height - box.height
    expect not box.overlaps(panel)
  }
}

test "wherever the focus goes, the words stay in place, and a city that has it is in sight" {
  set_time_limit(10m)
  views: List<(Size, Size, Int)> = [(1280, 800, 1), (1280, 800, 3), (375, 553, 2), (750, 342, 0)]
  (width, height, presses) = each(views)
  tab = zoomed_ocean(width, height, presses)

  // The last three stops are in the panel.
  for k in 0..17 {
    tab.press("tab")
    expect_all_in_place(tab, atlas.cities.get(k))
  }

  for k in reverse 0..16 {
    tab.press("shift+tab")
    expect_all_in_place(tab, atlas.cities.get(k))
  }
}

test "the focus doesn't move the chart to a city that's in sight already" {
  set_time_limit(5m)
  tab = zoomed_ocean(960, 600, 0)
  before = tab.bounding_boxes(css(".city"))
  for _ in atlas.cities { tab.press("tab") }
  expect tab.is_focused("Penzance") and tab.bounding_boxes(css(".city")) == before
}
