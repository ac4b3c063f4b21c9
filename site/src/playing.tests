// Steps that the page's tests share.
import test_tabs { BrowserTab, TestColor, css, open_tab, wait }

pub fn open_game() -> BrowserTab {
  tab = open_tab("/")
  tab.resize(1280, 800)
  tab.set_frame_rate(10)
  wait(200ms)
  tab
}

// Returns the pixel that shows a point of the hanging block, whose middle is 35 mm above the
// canvas's.
pub fn pixel(tab: BrowserTab, x: F64, y: F64) -> (F64, F64) {
  box = tab.bounding_box(css("canvas"))
  scale = min(box.width / 372.0, box.height / 460.0)
  (box.width / 2.0 + x * scale, box.height / 2.0 - (y + 35.0) * scale)
}

pub fn color(tab: BrowserTab, x: F64, y: F64) -> TestColor {
  wait(100ms)
  (left, top) = pixel(tab, x, y)
  tab.color_at(css("canvas"), left, top)
}

pub fn is_ice(seen: TestColor) -> Bool { seen.r > 120 and seen.g > 180 and seen.b > 220 }
pub fn is_cherry(seen: TestColor) -> Bool { seen.r > 170 and seen.g < 90 and seen.b < 110 }
