// These tests look for ways to lose what a person has built.
import test_tabs { BrowserTab, css, wait }
import ./viewing { draw_through, open_ocean, states }

with test_tabs

test "a cable is still there after a reload" {
  set_time_limit(5m)
  tab = open_ocean(is_drawn: false)
  tab.click("Cable")
  draw_through(tab, [:reykjavik, :irminger, :gibbs, :flemish, :kings, :biscay, :penzance])
  tab.reload()
  wait(200ms)
  expect states(tab) == List<Text>.filled(7, "Protected")
}
