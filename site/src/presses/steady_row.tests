// The row of keys stays under her finger.
import random
import test_tabs { BrowserTab, css, open_tab, wait }
import ../bench_helpers { Pointer, grind, measure, open_bench, press_at, press_keys, shown }

with test_tabs

// The page may be at its top, with the key higher than that.
fn scroll_until_foot(tab: BrowserTab, key: Str, height: Int) {
  tab.hover(key)
  box = tab.bounding_box(key)
  tab.scroll_by(key, 0.0, (box.y + box.height - F64(height)).ceil())
}

// The spot is measured from the window's corner, and whatever is there gets the press.
fn press_spot(tab: BrowserTab, pointer: Pointer, x: F64, y: F64) {
  press_at(tab, pointer, css("html"), x, y - tab.bounding_box(css("html")).y)
}

test "two touches on one spot of Remove last tap remove two taps" {
  set_time_limit(120s)
  (width, height) = each((360, 640), (390, 844))
  tab = open_bench()
  grind(tab, 10)
  measure(tab, "0.3")
  grind(tab, 24)
  tab.resize(width, height)
  expect shown(tab, ".forecast strong") == "Probably there"
  scroll_until_foot(tab, "Remove last tap", height)
  key = tab.bounding_box("Remove last tap")
  expect (key.y + key.height - F64(height)).abs() <= 1.0
  (across, down) = each((0.5, 0.5), (0.05, 0.1), (0.95, 0.1))
  for _ in 0..2 {
    press_spot(tab, :finger, key.x + key.width * across, key.y + key.height * down)
    wait(400ms)
  }

  expect shown(tab, ".count, .forecast strong, #detail-flip, #detail-next_stroke")
    == "32 | 2 spells to go | Mirror on top | Chordal"
}

// Each is a key of the row, and what she then types in its dialog. Between them they bring short
// and long advice, warnings, times and counts.
const presses: List<(Text, List<Text>)> = [
  ("Flip the pieces", []),
  ("Change stroke", []),
  ("Remove last tap", []),
  ("Enter depth", [".", "0", "0", "1", "enter"]),
  ("Enter depth", [".", "3", "enter"]),
  ("Enter depth", ["1", "enter"]),
  ("Enter pits", ["1"]),
  ("Enter pits", ["3"]),
]

test "whichever key of the row she presses, on any screen, the row stays where it is" {
  set_time_limit(120s)

  // The page scrolls to the keys on the first three, and is mostly at its top on the others.
  (width, height) = each((360, 640), (390, 844), (844, 390), (768, 1024), (1280, 800), (1920, 1080))
  tab = open_bench()
  grind(tab, 10)
  measure(tab, "0.3")
  tab.resize(width, height)

  // The flips come first, so that the forecast shrinks before anything has scrolled the page.
  var drawn = presses + presses, luck = random.new(u64(width))
  luck.shuffle(edit drawn)
  var forecasts = Set<Text>()
  for (key, typed) in [presses[0], presses[0]] + drawn {
    scroll_until_foot(tab, key, height)
    (row, box) = (tab.bounding_box(css(".key-row")), tab.bounding_box(key))
    press_spot(tab, if luck.below(2) == 0 { :mouse } else { :finger }, box.x + 30.0, box.y + 30.0)
    press_keys(tab, typed)
    expect (tab.bounding_box(css(".key-row")).y - row.y).abs() <= 1.0
    forecasts.add(shown(tab, ".forecast strong"))
    if luck.below(3) == 0 { tab.press("space") }
  }

  expect forecasts.size >= 3
}

test "on a laptop, the row of keys stays without a scroll when an inspection brings Go finer" {
  set_time_limit(120s)
  tab = open_bench()
  grind(tab, 3)
  wait(30h)
  grind(tab, 3)
  measure(tab, "1")
  before = tab.bounding_box(css(".key-row")).y
  tab.click("Enter pits")
  tab.press("1")
  expect shown(tab, ".advice strong") == "Go finer"
  expect tab.bounding_box(css(".key-row")).y == before and tab.bounding_box(css("html")).y == 0.0
}

test "the row of keys may go while its dialog is open, as when another tab deletes the mirror" {
  set_time_limit(120s)
  tab = open_bench()
  tab.click("Enter depth")
  other = open_tab("/")
  for button in ["Your mirrors", "Delete Vega", "Delete it"] { other.click(button) }
  expect tab.is_visible("Start grinding") and tab.count(css("dialog")) == 0
}
