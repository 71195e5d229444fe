// These tests read the news of a cut, and measure where it lies.
import random
import test_tabs { BoundingBox, BrowserTab, css, wait }
import ../rules/atlas { Trench }
import ../rules/network { Network }
import ../rules/routes
import ../rules/service { Service }
import ../sea/chart
import ../sea/crowds
import ../sea/lens { Lens }
import ../ui/words
import ./driver { open_ocean }

with test_tabs

test "the news tells of each connection that goes dark, where one warning had counted them" {
  set_time_limit(5m)
  tab = driver.open_calm_ocean()
  driver.link(tab, :reykjavik, :st_johns)
  expect tab.texts(css(".census")) == ["6 protected and 2 exposed"]
  expect tab.texts(css(".weak")) == ["2 connections exposed at the Maury Channel"]

  driver.cut(tab, :maury)
  expect tab.texts(css(".news p")) == [
    "Reykjavík – Penzance is dark: it had no backup.",
    "Reykjavík – St John’s is dark: it had no backup.",
  ]
}

test "the news of several cuts isn't shortened, even on a small phone" {
  set_time_limit(5m)
  tab = driver.open_calm_ocean()
  for trench in [Trench.imarssuak, :vema] { driver.cut(tab, trench) }
  tab.resize(375, 553)
  wait(200ms)
  expect tab.texts(css(".news :is(h2, p)")) == [
    "2 trenches are cut",
    "2 connections swung onto spare strands.",
    "Miami – Fortaleza is dark: New York – Penzance got to their shared strand first.",
  ]
}

fn expect_news_covers_no_city(tab: BrowserTab, width: Size, height: Size) {
  tab.resize(width, height)
  wait(200ms)
  card = tab.bounding_box(css(".news section"))
  names = tab.bounding_boxes(css(".city"))
  covered = atlas.cities.filter(city => {
    (x, y) = Lens(F64(width), F64(height)).on_page(chart.position(city))
    lamp = BoundingBox { x: x - 8.0, y: y - 8.0, width: 16.0, height: 16.0 }
    card.overlaps(lamp) or card.overlaps(names[Int(city)])
  })

  expect covered == []
  expect not tab.overflows_horizontally(css(".news section"))
}

test "the news of a cut in the Kane Fracture doesn't cover Qaqortoq" {
  set_time_limit(5m)
  tab = open_ocean(is_drawn: false)
  driver.cut(tab, :kane)
  expect_news_covers_no_city(tab, 960, 600)
}

const small_phones: List<(Size, Size)> = [(375, 553), (667, 375), (750, 342)]

fn expect_button_covers_no_words(tab: BrowserTab) {
  button = tab.bounding_box("Mend now")
  for words in tab.bounding_boxes(css(".news :is(h2, p)")) { expect not button.overlaps(words) }
}

test "on a small phone, the news of a cut covers no city, and its button covers no words" {
  set_time_limit(10m)
  tab = driver.open_calm_ocean(is_touch: true)
  for (width, height) in small_phones {
    for (trench, outcome) in [
      (Trench.kane, "Nothing went dark."),
      (:maury, "1 connection went dark."),
    ] {
      tab.resize(960, 600)
      wait(200ms)
      driver.cut(tab, trench)
      expect_news_covers_no_city(tab, width, height)
      expect_button_covers_no_words(tab)
      expect tab.texts(css(".news :is(h2, p)")) == ["The {trench.title} is cut", outcome]
      tab.tap("Mend now")
      expect tab.count(css(".news h2")) == 0
    }
  }
}

// A random ocean with 24 connections, and a cut that swings some and puts out too many to list.
fn bad_news(edit rng: random.Rng) -> (Network, Trench) {
  loop {
    network = crowds.at_the_limits(edit rng, cables: 20)
    for trench in Trench.all.sorted_by(it => -it.title.size) {
      news = words.report(Service(network, [trench])) else panic("there's a cut")
      if not news.outcome.is_empty() and news.losses.size > 3 { return (network, trench) }
    }
  }
}

pub fn ocean_with_bad_news(seed: Int, is_touch: Bool = false) -> BrowserTab {
  var rng = random.new(seed)
  (network, worst) = bad_news(edit rng)
  victim = network.connections.values().first_where(it => routes.lies_in(it.working, worst))

  tab = driver.open_empty_ocean(is_touch: is_touch)
  driver.put_in_place(tab, network)
  tab.click(words.name_of(victim else panic("somebody works there")))
  for label in ["Cut the {worst.title}", "All connections"] { tab.click(label) }
  tab
}

pub const windows: List<(Size, Size)> = [
  (960, 600), (1024, 768), (1280, 720), (1440, 900), (390, 800),
]

test "the longest news of one cut covers no city or name" {
  set_time_limit(10m)
  tab = ocean_with_bad_news(each(0..3))
  expect tab.count(css(".news p")) == 5
  for (width, height) in windows { expect_news_covers_no_city(tab, width, height) }
}

const smallest_windows: List<(Size, Size)> = [(360, 531), (667, 342)]

// A window that README.md promises room for the news in. Most are near the smallest.
fn any_window(edit rng: random.Rng) -> (Size, Size) {
  (across, down) = (rng.below(30).pow(2), rng.below(25).pow(2))
  if rng.below(2) == 0 { return (667 + across, 342 + down) }
  width = 360 + rng.below(18).pow(2)
  (width, (width * 553).ceil_div(375) + down)
}

test "by touch, the longest news of one cut covers nothing, in any window that's large enough" {
  set_time_limit(20m)
  seed = each(0..3)
  var rng = random.new(seed)
  tab = ocean_with_bad_news(seed, is_touch: true)
  drawn = List.filled_by(20, _ => any_window(edit rng))
  for (width, height) in smallest_windows + small_phones + windows + drawn {
    expect_news_covers_no_city(tab, width, height)
    expect_button_covers_no_words(tab)
    expect tab.has_text(css(".news"), "dark")
  }
}
