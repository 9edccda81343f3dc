// A click or a touch that misses a dialog's controls.
import random
import test_tabs { BoundingBox, BrowserTab, css, role }
import ../bench_helpers {
  Pointer, grind, inspect, measure, open_bench, press_at, press_keys, saved_shelf, shown,
}

with test_tabs

fn press_margin(tab: BrowserTab, pointer: Pointer) {
  press_at(tab, pointer, css("dialog"), 8.0, 100.0)
}

fn press_outside(tab: BrowserTab, pointer: Pointer) {
  press_at(tab, pointer, css("dialog"), -8.0, 100.0)
}

test "after a press on the margin of the pits dialog, 3 still records many pits" {
  set_time_limit(120s)
  tab = open_bench(depth: "1")
  grind(tab, 10)
  measure(tab, "1.0")
  inspect(tab, "No leftover pits")
  expect shown(tab, ".advice strong") == "Go finer"
  tab.press("p")
  press_margin(tab, each(Pointer.all))
  tab.press("3")
  expect tab.count(role(:dialog)) == 0
  expect shown(tab, "#detail-enter_pits") == "Many pits at 80 grit"
  grind(tab, 1)
  measure(tab, "1.0")
  expect shown(tab, ".count") == "11" and shown(tab, ".advice strong") != "Go finer"
}

test "a typed depth outlasts a press outside, and can be finished after one on the heading" {
  set_time_limit(120s)
  pointer = each(Pointer.all)
  tab = open_bench()
  grind(tab, 10)
  press_keys(tab, ["d", "0", ".", "3"])
  press_outside(tab, pointer)
  expect tab.value("Depth in mm") == "0.3"
  press_at(tab, pointer, css("dialog h2"), 20.0, 10.0)
  press_keys(tab, ["5", "enter"])
  expect shown(tab, ".count, .forecast strong, #detail-enter_depth")
    == "10 | 19 spells to go | Last 0.350 mm"

  before = saved_shelf(tab)
  tab.press("d")
  press_outside(tab, pointer)
  expect tab.count(role(:dialog)) == 0 and saved_shelf(tab) == before
}

// Presses each of the dialog's texts and its disabled keys, and then points that are drawn from all
// over it. With `reach`, those may lie that far outside it.
fn miss_the_controls(tab: BrowserTab, pointer: Pointer, reach: Int, after_each: fn()) {
  frame = tab.bounding_box(css("dialog"))
  controls = tab.bounding_boxes(css("dialog :is(button:enabled, input, label)"))
  texts = tab.bounding_boxes(css("dialog :is(h2, p, button:disabled)"))
  var spots = texts.map(box => (box.x + box.width / 2.0, box.y + box.height / 2.0))
  var luck = random.new(u64(Int(pointer)))
  for _ in 0..16 {
    (width, height) = (frame.width + F64(2 * reach), frame.height + F64(2 * reach))
    spots.push(
      (frame.x - F64(reach) + luck.float() * width, frame.y - F64(reach) + luck.float() * height)
    )
  }

  for (x, y) in spots {
    // The browser takes a touch that's this near a control for a touch on it.
    fingertip = BoundingBox { x: x - 10.0, y: y - 10.0, width: 20.0, height: 20.0 }
    if controls.any(control => control.overlaps(fingertip)) { continue }
    press_at(tab, pointer, css("dialog"), x - frame.x, y - frame.y)
    after_each()
  }
}

test "wherever she misses a dialog's controls, what she typed stays, and the next key adds to it" {
  set_time_limit(120s)
  (opening, field, typed) = each(
    ("d", "Depth in mm", "0.3"),
    ("d", "Depth in mm", "."),
    ("d", "Spells ago", "1"),
    ("New mirror", "Name", "Deneb"),
    ("Edit Vega", "Focal ratio", "8."),
    ("Edit Vega", "Focal ratio", "f/6"),
  )
  tab = open_bench()
  grind(tab, 2)
  if opening == "d" {
    tab.press("d")
  } else {
    tab.press("m")
    tab.click(opening)
  }

  // The window has room around the tallest dialog.
  tab.resize(1280, 900)
  tab.type(field, typed)
  miss_the_controls(tab, each(Pointer.all), 50, () => {
    expect tab.value(field) == typed and tab.is_focused(field)
  })

  tab.press("5")
  expect tab.value(field) == "{typed}5"
}

test "wherever she misses in a dialog with nothing typed, its keys work as they did" {
  set_time_limit(120s)
  (opener, focused) = each(
    ("Enter depth", "Depth in mm"),
    ("Enter pits", "Cancel"),
    ("Your mirrors", css("dialog .stack")),
    ("Help and keys", "Close"),
    ("120 grit", "Stay with 80 grit"),
  )
  tab = open_bench()
  inspect(tab, "Many pits")
  tab.click(opener)
  miss_the_controls(tab, each(Pointer.all), 0, () => { expect tab.is_focused(focused) })
  press_outside(tab, :mouse)
  expect tab.count(css("dialog")) == if opener == "120 grit" { 1 } else { 0 }
}

test "a press on a notice leaves the dialog under it as it was" {
  set_time_limit(120s)
  tab = open_bench()
  grind(tab, 2)
  press_keys(tab, ["backspace", "d", "0", "."])
  target = each(css(".toast span"), "Put it back")
  press_at(tab, each(Pointer.all), target, 10.0, 10.0)
  press_keys(tab, ["1", "enter"])
  expect shown(tab, "#detail-enter_depth") == "Last 0.100 mm"
  expect shown(tab, ".count") == if target == "Put it back" { "2" } else { "1" }
}

test "a ticked grit outlasts a press outside the form, but an untouched form still closes" {
  set_time_limit(120s)
  tab = open_bench()
  tab.press("m")
  tab.click("Edit Vega")
  tab.click(role(:checkbox, "180 grit"))
  press_outside(tab, :mouse)
  expect tab.is_checked(role(:checkbox, "180 grit"))
  tab.click("Cancel")
  if each(false, true) { tab.click("New mirror") }
  press_outside(tab, :mouse)
  expect tab.count(role(:dialog)) == 0
}

test "Escape still closes a dialog in which she has typed, and saves nothing" {
  set_time_limit(120s)
  tab = open_bench()
  before = saved_shelf(tab)
  if each(false, true) {
    tab.press("d")
  } else {
    tab.press("m")
    tab.click("Edit Vega")
  }

  tab.press("1")
  press_outside(tab, :mouse)
  expect tab.count(role(:dialog)) == 1
  tab.press("escape")
  expect tab.count(role(:dialog)) == 0 and saved_shelf(tab) == before
}

test "a press on the margin brings the keys back, after Tab has taken them out of the page" {
  set_time_limit(120s)
  tab = open_bench()
  press_keys(tab, ["d", "0", ".", "shift+tab"])
  expect not tab.is_focused("Depth in mm")
  press_margin(tab, each(Pointer.all))
  tab.press("3")
  expect tab.value("Depth in mm") == "0.3"
}

test "typing that's no figure outlasts a press outside, but Space drops it without a notice" {
  set_time_limit(120s)
  (field, typed) = each(("Depth in mm", "."), ("Spells ago", "x"))
  tab = open_bench()
  grind(tab, 3)
  tab.press("d")
  tab.type(field, typed)
  press_outside(tab, :mouse)
  expect tab.count(role(:dialog)) == 1 and tab.value(field) == typed
  tab.press("space")
  expect shown(tab, ".count") == "4" and tab.count(css("dialog, .toast")) == 0
}
