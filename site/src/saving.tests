// These tests look for ways to lose what a person has built.
import test_tabs { BrowserTab, css, wait }
import ./sea/chart
import ./viewing { draw_through, open_ocean, states }

with test_tabs

test "a cable is still there after a reload" {
  set_time_limit(5m)
  tab = open_ocean(is_drawn: false)
  tab.click("Cable")
  draw_through(tab, [:reykjavik, :irminger, :gibbs, :flemish, :kings, :biscay, :penzance])
  tab.reload()
  wait(200ms)
  expect states(tab) == List<Text>.filled(7, "Protected")
}

type Change = lay | link | raise | lay_again | unlink | link_again | clear | start_over

fn make(tab: BrowserTab, change: Change) {
  match change {
    :lay | :link => {
      tab.press(if change == :lay { "c" } else { "l" })
      draw_through(tab, [:miami, :bermuda])
    }
    :raise => {
      viewing.tap(tab, chart.bed(:faraday).middle())
      tab.click("Raise this cable")
    }
    :lay_again => tab.click("Lay it again")
    :unlink => {
      tab.click("San Juan – Azores")
      tab.click("Remove this connection")
    }
    :link_again => tab.click("Link it again")
    :clear | :start_over => {
      tab.click(if change == :clear { "Clear the ocean" } else { "Start over" })
      tab.click(css("dialog .danger"))
    }
  }
}

fn shown(tab: BrowserTab) -> List<Text> {
  wait(200ms)
  tab.texts(css(".roster .name, .roster .badge, .sharing, .cables summary"))
}

test "every kind of change reaches a tab that's open, and one that's loaded afterward" {
  set_time_limit(10m)
  (tab, other) = (open_ocean(is_drawn: false), open_ocean(is_drawn: false))
  for change in Change.all {
    before = shown(tab)
    make(tab, change)
    after = shown(tab)
    expect after != before and shown(other) == after
    other.reload()
    expect shown(other) == after
  }
}

test "a save that can't be used gives the opening network, and isn't erased by a visit" {
  set_time_limit(5m)
  text = each(
    "not JSON",
    `{"cables":[{"from":"miami","to":"dakar","trenches":["vema"],"strands":2}],"connections":[]}`,
  )
  tab = open_ocean(is_drawn: false)
  make(tab, :clear)
  expect tab.stored(:local, "network") == `{"cables":[],"connections":[]}`
  tab.store(:local, "network", text)
  tab.reload()
  wait(200ms)
  expect states(tab).size == 7 and tab.stored(:local, "network") == text
}
