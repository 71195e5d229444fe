// These tests measure the words that lie over the chart, as the browser lays them out.
import json
import random
import test_tabs { BoundingBox, BrowserTab, css, wait }
import ./rules/atlas { Place, Trench }
import ./rules/network { Network }
import ./rules/planner
import ./rules/routes
import ./rules/service { Service }
import ./sea/chart
import ./sea/crowds
import ./sea/lens { Lens }
import ./sea/logbook { Logbook }
import ./ui/words
import ./viewing { open_ocean }

with test_tabs

// Each pair of cities has one cable and one connection, in an ocean that's otherwise empty.
fn exposed_ocean(pairs: [(Place, Place)]) -> BrowserTab {
  tab = open_ocean(is_drawn: false)
  tab.click("Clear the ocean")
  tab.click(css("dialog .danger"))
  for key in ["c", "l"] {
    tab.press(key)
    for (from, to) in pairs { viewing.draw_through(tab, [from, to]) }
  }

  tab
}

// No warning leaves the window, or meets the panel, a city's name or another warning.
fn expect_readable(tab: BrowserTab, width: Size, height: Size) {
  tab.resize(width, height)
  wait(200ms)
  var taken = atlas.cities.map(city => tab.bounding_box(css(".city", text: city.title)))
  taken.push(tab.bounding_box(css(".panel")))
  for text in tab.texts(css(".weak")) {
    box = tab.bounding_box(css(".weak", text: text))
    expect 0.0 <= box.x <= F64(width) - box.width and 0.0 <= box.y <= F64(height) - box.height
    expect not tab.overflows_horizontally(css(".weak", text: text))
    for other in taken {
      expect box.x + box.width <= other.x
        or other.x + other.width <= box.x
        or box.y + box.height <= other.y
        or other.y + other.height <= box.y
    }

    taken.push(box)
  }
}

test "the warnings for both of Penzance's trenches can be read" {
  set_time_limit(5m)
  tab = exposed_ocean([(:penzance, :lisbon), (:penzance, :reykjavik)])
  expect_readable(tab, 960, 600)
  expect tab.texts(css(".weak b")) == ["Goban Canyon", "Whittard Canyon"]
}

test "the warnings on random oceans can be read, in windows of any shape" {
  set_time_limit(10m)
  var rng = random.new(each(0..3)), cities = copy atlas.cities
  rng.shuffle(edit cities)
  tab = exposed_ocean(List.filled_by(7, k => (cities[k * 2], cities[k * 2 + 1])))
  sizes: List<(Size, Size)> = [(1440, 900), (960, 600), (800, 1100), (390, 800), (844, 390)]
  for (width, height) in sizes {
    expect_readable(tab, width, height)
    expect tab.count(css(".weak")) >= (if min(width, height) >= 600 { 7 } else { 3 })
  }
}

fn expect_news_covers_no_city(tab: BrowserTab, width: Size, height: Size) {
  tab.resize(width, height)
  wait(200ms)
  card = tab.bounding_box(css(".news section"))
  names = tab.bounding_boxes(css(".city"))
  covered = atlas.cities.filter(city => {
    (x, y) = Lens(F64(width), F64(height)).on_page(chart.position(city))
    lamp = BoundingBox { x: x - 8.0, y: y - 8.0, width: 16.0, height: 16.0 }
    card.overlaps(lamp) or card.overlaps(names[Int(city)])
  })

  expect covered == []
  expect not tab.overflows_horizontally(css(".news section"))
}

test "the news of a cut in the Kane Fracture doesn't cover Qaqortoq" {
  set_time_limit(5m)
  tab = open_ocean(is_drawn: false)
  viewing.cut(tab, :kane)
  expect_news_covers_no_city(tab, 960, 600)
}

const small_phones: List<(Size, Size)> = [(375, 553), (667, 375), (750, 342)]

fn expect_button_covers_no_words(tab: BrowserTab) {
  button = tab.bounding_box("Mend now")
  for words in tab.bounding_boxes(css(".news :is(h2, p)")) { expect not button.overlaps(words) }
}

test "on a small phone, the news of a cut covers no city, and its button covers no words" {
  set_time_limit(10m)
  tab = viewing.open_calm_ocean(is_touch: true)
  for (width, height) in small_phones {
    for (trench, outcome) in [
      (Trench.kane, "Nothing went dark."),
      (:maury, "1 connection went dark."),
    ] {
      tab.resize(960, 600)
      wait(200ms)
      viewing.cut(tab, trench)
      expect_news_covers_no_city(tab, width, height)
      expect_button_covers_no_words(tab)
      expect tab.texts(css(".news :is(h2, p)")) == ["The {trench.title} is cut", outcome]
      tab.tap("Mend now")
      expect tab.count(css(".news h2")) == 0
    }
  }
}

// A random ocean with 24 connections, and a cut that swings some and puts out too many to list.
fn bad_news(edit rng: random.Rng) -> (Network, Trench) {
  loop {
    var network = crowds.of_cables(20, edit rng)
    while network.connections.size < 24 {
      (from, to) = (atlas.cities[rng.below(14)], atlas.cities[rng.below(14)])
      if from != to and not network.links(from, to) { _ = network.link(from, to) }
    }

    planner.plan(edit network)
    for trench in Trench.all.sorted_by(it => -it.title.size) {
      news = words.report(Service(network, [trench])) else panic("there's a cut")
      if not news.outcome.is_empty() and news.losses.size > 3 { return (network, trench) }
    }
  }
}

fn ocean_with_bad_news(seed: Int, is_touch: Bool = false) -> BrowserTab {
  var rng = random.new(seed)
  (network, worst) = bad_news(edit rng)
  victim = network.connections.values().first_where(it => routes.lies_in(it.working, worst))

  tab = viewing.open_empty_ocean(is_touch: is_touch)
  tab.store(:local, "network", json.encode(Logbook(network)))
  wait(200ms)
  tab.click(words.name_of(victim else panic("somebody works there")))
  for label in ["Cut the {worst.title}", "All connections"] { tab.click(label) }
  tab
}

const windows: List<(Size, Size)> = [(960, 600), (1024, 768), (1280, 720), (1440, 900), (390, 800)]

test "the longest news of one cut covers no city or name" {
  set_time_limit(10m)
  tab = ocean_with_bad_news(each(0..3))
  expect tab.count(css(".news p")) == 5
  for (width, height) in windows { expect_news_covers_no_city(tab, width, height) }
}

const smallest_windows: List<(Size, Size)> = [(360, 531), (667, 342)]

// A window that README.md promises room for the news in. Most are near the smallest.
fn any_window(edit rng: random.Rng) -> (Size, Size) {
  (across, down) = (rng.below(30).pow(2), rng.below(25).pow(2))
  if rng.below(2) == 0 { return (667 + across, 342 + down) }
  width = 360 + rng.below(18).pow(2)
  (width, (width * 553).ceil_div(375) + down)
}

test "by touch, the longest news of one cut covers nothing, in any window that's large enough" {
  set_time_limit(20m)
  seed = each(0..3)
  var rng = random.new(seed)
  tab = ocean_with_bad_news(seed, is_touch: true)
  drawn = List.filled_by(20, _ => any_window(edit rng))
  for (width, height) in smallest_windows + small_phones + windows + drawn {
    expect_news_covers_no_city(tab, width, height)
    expect_button_covers_no_words(tab)
    expect tab.has_text(css(".news"), "dark")
  }
}

test "every connection is counted, on a line that stays in sight as the rows scroll" {
  set_time_limit(10m)
  tab = ocean_with_bad_news(0)
  (badges, line) = (viewing.states(tab), tab.texts(css(".census"))[0])
  counts = line.replace(" and ", ", ").replace(" with ", " ").split_text(", ").list()
  expect counts.size == Set.of(badges).size
  for badge in badges {
    expect counts.has("{badges.count(it => it == badge)} {badge.lower_ascii()}")
  }

  for (width, height) in windows {
    tab.resize(width, height)
    tab.focus(tab.texts(css(".roster .name"))[23])
    wait(200ms)
    (census, panel) = (tab.bounding_box(css(".census")), tab.bounding_box(css(".panel")))
    expect panel.y <= census.y and census.y + census.height <= panel.y + panel.height
  }
}
