// These tests move the focus over a zoomed chart, and measure where the names are.
import test_tabs { BrowserTab, css, wait }
import ./viewing { open_calm_ocean }

with test_tabs

fn zoomed_ocean(width: Size, height: Size, presses: Int) -> BrowserTab {
  tab = open_calm_ocean()
  tab.resize(width, height)
  tab.reload()
  wait(200ms)
  tab.press("l")
  for _ in 0..presses { tab.press("+") }
  tab
}

test "Tab brings Reykjavík into the window, and leaves its name beside its lamp" {
  set_time_limit(5m)
  tab = zoomed_ocean(1280, 800, 1)
  tab.press("tab")
  expect tab.is_focused("Reykjavík")

  // The lamp is the only thing here that's so bright.
  viewing.develop(tab)
  name = tab.bounding_box(css(".city", text: "Reykjavík"))
  expect name.y >= 0.0
  expect tab.color_at(css("canvas"), name.x - 14.0, name.y + name.height / 2.0).r > 200
}
