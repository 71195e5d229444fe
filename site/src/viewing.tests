// Helpers for tests that look at the picture.
import shading { Vec2 }
import test_tabs { BrowserTab, css, open_blank_tab, wait }
import ./sea/lens { Lens }

const width = 960
const height = 600

// The GPU is drawn in software, so nothing is drawn until a test asks for a picture.
pub fn open_ocean() -> BrowserTab {
  tab = open_blank_tab()
  tab.add_gpu()
  tab.resize(width, height)
  tab.visit("/")
  develop(tab)
  tab
}

pub fn develop(tab: BrowserTab) {
  tab.set_gpu_drawing(true)
  wait(40ms)
  tab.set_gpu_drawing(false)
}

pub fn on_page(point: Vec2) -> (F64, F64) { Lens(F64(width), F64(height)).on_page(point) }

pub data Color { r: Int, g: Int, b: Int }

pub fn color_at(tab: BrowserTab, point: Vec2) -> Color {
  (x, y) = on_page(point)
  seen = tab.color_at(css("canvas"), x, y)
  Color { r: Int(seen.r), g: Int(seen.g), b: Int(seen.b) }
}

pub fn Color.brightness(self) -> Int { @r + @g + @b }
