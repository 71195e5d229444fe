// These tests measure where the warnings for exposed connections lie, as the browser lays them out.
import random
import test_tabs { BrowserTab, css, wait }
import ../rules/atlas { Place }
import ./driver

with test_tabs

// Each pair of cities has one cable and one connection, in an ocean that's otherwise empty.
fn exposed_ocean(pairs: [(Place, Place)]) -> BrowserTab {
  tab = driver.open_empty_ocean()
  for key in ["c", "l"] {
    tab.press(key)
    for (from, to) in pairs { driver.draw_through(tab, [from, to]) }
  }

  tab
}

// No warning leaves the window, or meets the panel, a city's name or another warning.
fn expect_readable(tab: BrowserTab, width: Size, height: Size) {
  tab.resize(width, height)
  wait(200ms)
  var taken = atlas.cities.map(city => tab.bounding_box(css(".city", text: city.title)))
  taken.push(tab.bounding_box(css(".panel")))
  for text in tab.texts(css(".weak")) {
    box = tab.bounding_box(css(".weak", text: text))
    expect 0.0 <= box.x <= F64(width) - box.width and 0.0 <= box.y <= F64(height) - box.height
    expect not tab.overflows_horizontally(css(".weak", text: text))
    for other in taken {
      expect box.x + box.width <= other.x
        or other.x + other.width <= box.x
        or box.y + box.height <= other.y
        or other.y + other.height <= box.y
    }

    taken.push(box)
  }
}

test "the warnings for both of Penzance's trenches can be read" {
  set_time_limit(5m)
  tab = exposed_ocean([(:penzance, :lisbon), (:penzance, :reykjavik)])
  expect_readable(tab, 960, 600)
  expect tab.texts(css(".weak b")) == ["Goban Canyon", "Whittard Canyon"]
}

test "the warnings on random oceans can be read, in windows of any shape" {
  set_time_limit(10m)
  var rng = random.new(each(0..3)), cities = copy atlas.cities
  rng.shuffle(edit cities)
  tab = exposed_ocean(List.filled_by(7, k => (cities[k * 2], cities[k * 2 + 1])))
  sizes: List<(Size, Size)> = [(1440, 900), (960, 600), (800, 1100), (390, 800), (844, 390)]
  for (width, height) in sizes {
    expect_readable(tab, width, height)
    expect tab.count(css(".weak")) >= (if min(width, height) >= 600 { 7 } else { 3 })
  }
}
