// These tests move the chart while a cable or a link is half made.
import test_tabs { BrowserTab, css, wait }
import ../rules/atlas { Place }
import ../sea/chart
import ./driver { open_ocean }

with test_tabs

// These points of the window are on open sea.
const start = (640.0, 370.0)
const finish = (680.0, 400.0)

fn drag(tab: BrowserTab, from: (F64, F64), to: (F64, F64)) {
  tab.point_at(css("canvas"), from.0, from.1)
  tab.pointer_down()
  tab.point_at(css("canvas"), to.0, to.1)
  tab.pointer_up()
}

fn shift_drag(tab: BrowserTab, from: (F64, F64), to: (F64, F64)) {
  tab.key_down("shift")
  drag(tab, from, to)
  tab.key_up("shift")
}

test "a half-made cable outlasts a Shift-drag" {
  set_time_limit(5m)
  tab = open_ocean(is_drawn: false)
  for label in ["Cable", "Dakar", "Cayar Canyon, northwest"] { tab.press_in(label, "enter") }
  shift_drag(tab, start, finish)
  expect tab.texts(css("p.hint")) == ["From Dakar to which city?"]

  tab.click("Sahara Slide, to Las Palmas")
  tab.click(css(".cables summary"))
  tab.click("Dakar – Las Palmas by the Cayar Canyon")
  expect tab.texts(css(".inspector .trenches button")) == ["Cayar Canyon", "Sahara Slide"]
}

type Gesture = keys | wheel | drag | shift_drag | one_finger | two_fingers | interrupted

// Whether a gesture that begins on a city moves the chart. The others would be drawing.
fn Gesture.can_begin_on_city(self) -> Bool { self is not :drag | :one_finger }

fn move_chart(tab: BrowserTab, gesture: Gesture, from: (F64, F64), to: (F64, F64)) {
  match gesture {
    :keys => for key in ["+", "left"] { tab.press(key) }
    :wheel => tab.scroll_by(css("canvas"), 0.0, -200.0)
    :drag => drag(tab, from, to)
    :shift_drag => shift_drag(tab, from, to)
    :one_finger | :two_fingers | :interrupted => {
      tab.finger_down(css("canvas"), from.0, from.1)
      if gesture != :one_finger {
        tab.finger_down(css("canvas"), from.0 - 30.0, from.1, finger: 2)
      }

      tab.finger_move(css("canvas"), to.0, to.1)
      if gesture == :interrupted { return tab.cancel_touch() }
      if gesture == :two_fingers { tab.finger_up(finger: 2) }
      tab.finger_up()
    }
  }
}

// What the panel says of the sketch, and of the network.
fn progress(tab: BrowserTab) -> List<Text> {
  tab.texts(css(".toolbox .hint, .toolbox .trenches button, .roster .name, .cables summary"))
}

fn at_city(city: Place) -> (F64, F64) { driver.on_page(chart.position(city)) }

// A change of size puts the chart back where it began.
fn recenter(tab: BrowserTab) {
  for width in [Size(961), 960] {
    tab.resize(width, 600)
    wait(200ms)
  }
}

test "whatever is half made outlasts every way of moving the chart, wherever that begins or ends" {
  set_time_limit(10m)
  tab = open_ocean(is_drawn: false)
  labels: List<Text> = each(["Cable", "Dakar", "Cayar Canyon, northwest"], ["Link", "Dakar"])
  for label in labels { tab.press_in(label, "enter") }
  before = progress(tab)
  expect before[0] == "From Dakar to which city?"

  for gesture in Gesture.all {
    for city in [none, some(Place.dakar), some(Place.las_palmas)] {
      if city is not none and not gesture.can_begin_on_city() { continue }
      recenter(tab)
      home = tab.bounding_box("Miami")
      move_chart(tab, gesture, city.map(at_city) else start, at_city(:lisbon))
      expect tab.bounding_box("Miami") != home and progress(tab) == before
    }
  }
}

test "a move outlasts every way of moving the chart, before its course is begun and after" {
  set_time_limit(10m)
  tab = driver.open_calm_ocean()
  driver.open_cable(tab, 10)
  for label in ["Move this cable", "Start at Dakar"] {
    tab.press_in(label, "enter")
    before = progress(tab)
    for gesture in Gesture.all {
      recenter(tab)
      home = tab.bounding_box("Miami")
      from = if gesture.can_begin_on_city() { at_city(:dakar) } else { start }
      move_chart(tab, gesture, from, at_city(:lisbon))
      expect tab.bounding_box("Miami") != home and progress(tab) == before
      expect tab.is_visible("Moving the Dakar – Lisbon cable")
    }
  }
}

test "Escape, another tool or a plain tap on open sea cancels what's half made" {
  set_time_limit(5m)
  tab = open_ocean(is_drawn: false)
  for way in 0..4 {
    for label in ["Cable", "Dakar"] { tab.press_in(label, "enter") }
    expect tab.texts(css("p.hint")) == ["From Dakar to which city?"]
    match way {
      0 => tab.press("escape")
      1 => tab.click("Link")
      2 => drag(tab, start, start)
      else => {
        tab.finger_down(css("canvas"), start.0, start.1)
        tab.finger_up()
      }
    }

    expect not tab.has_text(css("p.hint"), "Dakar")
  }
}
