// A click or a touch that misses a dialog's controls.
import test_tabs { BrowserTab, css, role }
import ../bench_helpers {
  Pointer, grind, inspect, measure, open_bench, press_at, press_keys, saved_shelf, shown,
}

with test_tabs

fn press_margin(tab: BrowserTab, pointer: Pointer) {
  press_at(tab, pointer, css("dialog"), 8.0, 100.0)
}

fn press_outside(tab: BrowserTab, pointer: Pointer) {
  press_at(tab, pointer, css("dialog"), -8.0, 100.0)
}

test "after a press on the margin, 3 still records many pits" {
  set_time_limit(120s)
  tab = open_bench(depth: "1")
  grind(tab, 10)
  measure(tab, "1.0")
  inspect(tab, "No leftover pits")
  expect shown(tab, ".advice strong") == "Go finer"
  tab.press("p")
  press_margin(tab, each(Pointer.all))
  tab.press("3")
  expect tab.count(role(:dialog)) == 0
  expect shown(tab, "#detail-enter_pits") == "Many pits at 80 grit"
  grind(tab, 1)
  measure(tab, "1.0")
  expect shown(tab, ".count") == "11" and shown(tab, ".advice strong") != "Go finer"
}

test "a typed depth outlasts a press outside, and can be finished after one on the heading" {
  set_time_limit(120s)
  pointer = each(Pointer.all)
  tab = open_bench()
  grind(tab, 10)
  press_keys(tab, ["d", "0", ".", "3"])
  press_outside(tab, pointer)
  expect tab.value("Depth in mm") == "0.3"
  press_at(tab, pointer, css("dialog h2"), 20.0, 10.0)
  press_keys(tab, ["5", "enter"])
  expect shown(tab, ".count, .forecast strong, #detail-enter_depth")
    == "10 | 19 spells to go | Last 0.350 mm"

  before = saved_shelf(tab)
  tab.press("d")
  press_outside(tab, pointer)
  expect tab.count(role(:dialog)) == 0 and saved_shelf(tab) == before
}
