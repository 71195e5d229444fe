// These tests move the chart while a cable or a link is half made.
import test_tabs { BrowserTab, css }
import ./viewing { open_ocean }

with test_tabs

// These points of the window are on open sea.
const start = (640.0, 370.0)
const finish = (680.0, 400.0)

fn drag(tab: BrowserTab, from: (F64, F64), to: (F64, F64)) {
  tab.point_at(css("canvas"), from.0, from.1)
  tab.pointer_down()
  tab.point_at(css("canvas"), to.0, to.1)
  tab.pointer_up()
}

fn shift_drag(tab: BrowserTab, from: (F64, F64), to: (F64, F64)) {
  tab.key_down("shift")
  drag(tab, from, to)
  tab.key_up("shift")
}

test "a half-made cable outlasts a Shift-drag" {
  set_time_limit(5m)
  tab = open_ocean(is_drawn: false)
  for label in ["Cable", "Dakar", "Cayar Canyon, northwest"] { tab.press_in(label, "enter") }
  shift_drag(tab, start, finish)
  expect tab.texts(css("p.hint")) == ["From Dakar to which city?"]

  tab.click("Sahara Slide, to Las Palmas")
  tab.click(css(".cables summary"))
  tab.click("Dakar – Las Palmas by the Cayar Canyon")
  expect tab.texts(css(".inspector .trenches button")) == ["Cayar Canyon", "Sahara Slide"]
}
