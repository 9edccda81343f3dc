// The row of keys stays under her finger.
import test_tabs { BrowserTab, css, wait }
import ../bench_helpers { Pointer, grind, measure, open_bench, press_at, shown }

with test_tabs

// The page may be at its top, with the key higher than that.
fn scroll_until_foot(tab: BrowserTab, key: Str, height: Int) {
  tab.hover(key)
  box = tab.bounding_box(key)
  tab.scroll_by(key, 0.0, (box.y + box.height - F64(height)).ceil())
}

// The spot is measured from the window's corner, and whatever is there gets the press.
fn press_spot(tab: BrowserTab, pointer: Pointer, x: F64, y: F64) {
  press_at(tab, pointer, css("html"), x, y - tab.bounding_box(css("html")).y)
}

test "two touches on one spot of Remove last tap remove two taps" {
  set_time_limit(120s)
  (width, height) = each((360, 640), (390, 844))
  tab = open_bench()
  grind(tab, 10)
  measure(tab, "0.3")
  grind(tab, 24)
  tab.resize(width, height)
  expect shown(tab, ".forecast strong") == "Probably there"
  scroll_until_foot(tab, "Remove last tap", height)
  key = tab.bounding_box("Remove last tap")
  expect (key.y + key.height - F64(height)).abs() <= 1.0
  (across, down) = each((0.5, 0.5), (0.05, 0.1), (0.95, 0.1))
  for _ in 0..2 {
    press_spot(tab, :finger, key.x + key.width * across, key.y + key.height * down)
    wait(400ms)
  }

  expect shown(tab, ".count, .forecast strong, #detail-flip, #detail-next_stroke")
    == "32 | 2 spells to go | Mirror on top | Chordal"
}
