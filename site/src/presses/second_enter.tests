// An Enter that comes after a dialog has closed.
import test_tabs { BrowserTab, css, role, wait }
import ../bench_helpers { grind, inspect, open_bench, press_keys, saved_shelf, shown }

with test_tabs

fn tab_to(tab: BrowserTab, key: Str) {
  for _ in 0..60 {
    tab.press("tab")
    if tab.is_focused(key) { break }
  }

  expect tab.is_focused(key)
}

test "a second Enter after a reading doesn't flip the pieces, but Tab and Enter still do" {
  tab = open_bench()
  for _ in 0..2 { tab.click("Flip the pieces") }
  grind(tab, 10)
  press_keys(tab, ["d", "0", ".", "3", "enter", "enter"])
  expect shown(tab, ".count, .forecast strong, #detail-flip")
    == "10 | 24 spells to go | Mirror on top"
  expect saved_shelf(tab).mirrors[0].journal.entries.count(entry => entry.is_reading()) == 2
  tab_to(tab, "Flip the pieces")
  tab.press("enter")
  expect shown(tab, "#detail-flip") == "Tool on top"
}

test "a second Enter doesn't add a spell after a reading, or remove one after an inspection" {
  tab = open_bench()
  grind(tab, 14)
  tab.click("Spell done")
  press_keys(tab, ["d", "0", ".", "3", "enter", "enter"])
  expect shown(tab, ".count") == "15"
  tab.click("Remove last tap")
  press_keys(tab, ["p", "2", "enter"])
  expect shown(tab, ".count") == "14"
  expect saved_shelf(tab).mirrors[0].journal.entries.count(entry => entry.is_inspection()) == 1
}

// Each opens a dialog and closes it in some way. A step with a capital or a space is a click.
const visits: List<List<Text>> = [
  ["d", "1", "enter"],
  ["d", "1", "Save reading"],
  ["d", "Cancel"],
  ["d", "escape"],
  ["d", "space"],
  ["Enter depth", "1", "enter"],
  ["p", "2"],
  ["p", "enter"],
  ["Enter pits", "Many pits"],
  ["?", "enter"],
  ["m", "Work on Vega"],
  ["m", "Edit Vega", "enter", "escape"],
  ["m", "Delete Vega", "enter", "Close"],
  ["m", "New mirror", "enter"],
  ["220 grit", "enter"],
  ["220 grit", "Go finer anyway"],
]

test "however a dialog closes, and whichever key had the focus, Enter then does nothing" {
  set_time_limit(120s)
  visit = each(visits)
  tab = open_bench()
  inspect(tab, "A few pits")
  grind(tab, 3)
  tab.press("backspace")
  start = tab.stored(:unsent, "mirrors")
  for key in [
    "Put it back",
    "Spell done",
    "Flip the pieces",
    "Change stroke",
    "Remove last tap",
    "60 grit",
    "Remove Spell 1 of 80 grit",
  ] {
    tab.store(:unsent, "mirrors", start)
    tab.focus(key)
    for step in visit {
      if step.has(' ') or step != step.lower_ascii() { tab.click(step) } else { tab.press(step) }
    }

    before = saved_shelf(tab)
    for pause in [0s, 2s] {
      wait(pause)
      tab.press("enter")
      expect saved_shelf(tab) == before and tab.count(css("dialog")) == 0
    }
  }
}

test "after a dialog, Tab and Enter still reach and press each key" {
  set_time_limit(120s)
  (key, selector, wanted) = each(
    ("120 grit", ".stage", "spells with 120 grit"),
    ("Spell done", ".count", "3"),
    ("Enter depth", "dialog h2", "How deep is the hollow?"),
    ("Enter pits", "dialog h2", "What's under the magnifier?"),
    ("Change stroke", "#detail-next_stroke", "Long"),
    ("Remove last tap", ".count", "1"),
  )
  tab = open_bench()
  grind(tab, 2)
  press_keys(tab, ["d", "1", "enter"])
  tab_to(tab, key)
  tab.press("enter")
  expect shown(tab, selector) == wanted
}
