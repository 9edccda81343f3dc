// The space bar counts a spell wherever she has strayed to.
import test_tabs { BrowserTab, css, role }
import ../bench_helpers {
  entries_logged, grind, open_bench, open_bench_in_chromium, open_saved, press_at, saved_shelf,
  shown,
}
import ../commands { Command }
import ../rules/helpers { with_runs }
import ../rules/mirror { Mirror }
import ../rules/shelf { Shelf }

with test_tabs

test "no tap is lost after brushing a key that opens a dialog" {
  tab = open_bench()
  grind(tab, 3)
  tab.press(each("d", "p", "m", "?"))
  expect tab.count(role(:dialog)) == 1
  grind(tab, 4)
  expect shown(tab, ".count") == "7" and tab.count(role(:dialog)) == 0
  expect entries_logged(tab)
    == List.filled_by(7, i => "Spell {7 - i} of 80 grit") + ["Depth 0.000 mm"]
}

fn saved_mirror(tab: BrowserTab) -> Mirror {
  [only] = saved_shelf(tab).mirrors else panic("one mirror is saved")
  only
}

// The presses have to leave the mirror as it was but for one more spell, and her at the bench.
fn expect_one_spell(tab: BrowserTab, presses: fn()) {
  var wanted = saved_mirror(tab)
  presses()
  found = saved_mirror(tab)
  wanted.record_spell(found.journal.entries.last()?.at else panic("the log has entries"))
  expect found == wanted
  expect tab.count(role(:dialog)) == 0 and tab.downloads().is_empty()
}

// The log has a second page, and an offer to put a tap back is showing.
fn open_busy_bench() -> BrowserTab {
  tab = open_bench()
  grind(tab, 12)
  tab.press("backspace")
  tab
}

test "Space counts one spell and does nothing else, after any key and on any control of a dialog" {
  set_time_limit(120s)
  tab = open_busy_bench()
  command = each(Command.all)
  var tabs = 0
  loop {
    tab.press(command.shortcut)
    controls = tab.count(css("dialog button, dialog input"))
    for _ in 0..tabs { tab.press("tab") }
    expect_one_spell(tab, () => tab.press("space"))
    if tabs >= controls { break }
    tabs += 1
  }
}

test "Space counts one spell and does nothing else, on any control of the bench" {
  set_time_limit(120s)
  tab = open_busy_bench()
  for _ in 0..60 {
    tab.press("tab")
    expect_one_spell(tab, () => tab.press("space"))
  }
}

test "Space counts once if it's held, or if her elbow catches another key with it" {
  set_time_limit(120s)
  tab = open_bench_in_chromium()
  (key, control) = each(
    ("f", "Flip the pieces"),
    ("d", "Erase"),
    ("d", "One spell more"),
    ("p", "No leftover pits"),
    ("m", "Delete Vega"),
    ("?", "Close"),
  )
  for chord in ["shift+space", "ctrl+space", "alt+space"] {
    tab.press(key)
    expect_one_spell(tab, () => tab.press_in(control, chord))
  }

  tab.press(key)
  tab.focus(control)
  expect_one_spell(tab, () => {
    tab.key_down("space")
    tab.key_repeat("space")
    tab.key_up("space")
  })
}

test "Space doesn't save a figure that was typed, and says so" {
  set_time_limit(120s)
  tab = open_bench_in_chromium()
  grind(tab, 7)
  tab.press("d")
  uses_pad = each(false, true)
  for key in ["0", ".", "3"] {
    if uses_pad { tab.click(role(:button, key)) } else { tab.press(key) }
  }

  expect_one_spell(tab, () => tab.press("space"))
  expect shown(tab, ".count, #detail-enter_depth") == "8 | Last 0.000 mm"
  expect tab.is_visible("Space counted a spell. The reading wasn't saved.")
  expect_one_spell(tab, () => tab.press("space"))
}

test "Space closes the depth dialog without a notice if no figure was typed" {
  tab = open_bench()
  tab.press("d")
  tab.type("Depth in mm", each("", "d"))
  expect_one_spell(tab, () => tab.press("space"))
  expect tab.count(css(".toast")) == 0
}

test "in the mirror form, Space types a space and counts nothing" {
  (form, done) = each(("New mirror", "Start grinding"), ("Edit Vega", "Save changes"))
  tab = open_bench()
  tab.press("m")
  tab.click(form)
  tab.type("Name", "Big")
  tab.press("space")
  expect tab.value("Name") == "Big "
  tab.type("Name", "Big Vega")
  tab.press_in(done, "space")
  expect shown(tab, "h1, .count") == "Big Vega | 0"
  expect tab.stored(:unsent, "mirrors")?.contains(`"spell"`) == false
}

test "Space declines to delete a mirror, and counts again once she's back at the list" {
  tab = open_bench()
  tab.press("m")
  tab.click("Delete Vega")
  tab.press("space")
  expect shown(tab, ".choice small") == "160 mm f/10, 0 spells"
  expect_one_spell(tab, () => tab.press("space"))
}

test "Space counts straight after she leaves the mirror form, though its field has just gone" {
  set_time_limit(120s)
  tab = open_bench_in_chromium()
  tab.press("m")
  tab.click(each("New mirror", "Edit Vega"))
  tab.type("Name", "Big Vega")
  tab.press("enter")
  tab.press("space")
  expect shown(tab, "h1, .count") == "Big Vega | 1" and tab.count(role(:dialog)) == 0
}

test "Space counts after a click on the log's rows per page" {
  set_time_limit(120s)
  tab = open_bench()
  grind(tab, 3)
  press_at(tab, :mouse, css(`.log [aria-label="Rows per page"]`), 20.0, 15.0)
  grind(tab, 5)
  expect shown(tab, ".count") == "8"
}

// Stet draws this notice by itself, outside the page's own markup.
fn bring_notice_of_lost_text(tab: BrowserTab) {
  tab.press("backspace")
  tab.press("m")
  tab.click("Edit Vega")
  tab.type("Focal ratio", "f/6")
  tab.click("Put it back")
  tab.press("escape")
  expect tab.has_text(css("#notices"), "This page has changed")
}

test "Space counts on the Dismiss of a notice that the page has changed" {
  set_time_limit(120s)
  tab = open_bench()
  grind(tab, 3)
  bring_notice_of_lost_text(tab)
  expect_one_spell(tab, () => tab.press_in(css("#notices button"), "space"))
}

test "Space counts after a click on any control of the tables, on a laptop or a phone" {
  set_time_limit(120s)

  // There are enough runs for a second page, and the window is tall enough to show every control.
  tab = open_saved(Shelf { mirrors: [with_runs(26)] })
  tab.resize(each(1280, 360), 12_000)
  controls = css(each(".paces", ".runs", ".log") + " :is(button, select, input):not(tbody *)")
  var clicks = 0
  while tab.bounding_boxes(controls).get(clicks) is some(box) {
    press_at(tab, :mouse, css("html"), box.x + box.width / 2.0, box.y + box.height / 2.0)
    expect_one_spell(tab, () => tab.press("space"))
    clicks += 1
  }
}

test "Space counts on a notice's button over any dialog, and once if it's held" {
  set_time_limit(120s)
  tab = open_bench()
  grind(tab, 1)
  bring_notice_of_lost_text(tab)
  for opening in ["d", "p", "m", "?"] {
    tab.press(opening)
    expect tab.count(role(:dialog)) == 1
    expect_one_spell(tab, () => tab.press_in(css("#notices button"), "space"))
  }

  tab.focus(css("#notices button"))
  expect_one_spell(tab, () => {
    tab.key_down("space")
    tab.key_repeat("space")
    tab.key_up("space")
  })
}
