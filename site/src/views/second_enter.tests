// An Enter that comes after a dialog has closed.
import test_tabs { BrowserTab, css, role, wait }
import ../bench_helpers { grind, open_bench, press_keys, saved_shelf, shown }

with test_tabs

fn tab_to(tab: BrowserTab, key: Str) {
  for _ in 0..60 {
    tab.press("tab")
    if tab.is_focused(key) { break }
  }

  expect tab.is_focused(key)
}

test "a second Enter after a reading doesn't flip the pieces, but Tab and Enter still do" {
  tab = open_bench()
  for _ in 0..2 { tab.click("Flip the pieces") }
  grind(tab, 10)
  press_keys(tab, ["d", "0", ".", "3", "enter", "enter"])
  expect shown(tab, ".count, .forecast strong, #detail-flip")
    == "10 | 24 spells to go | Mirror on top"
  expect saved_shelf(tab).mirrors[0].journal.entries.count(entry => entry.is_reading()) == 2
  tab_to(tab, "Flip the pieces")
  tab.press("enter")
  expect shown(tab, "#detail-flip") == "Tool on top"
}

test "nor does it add a spell, or remove one after an inspection" {
  tab = open_bench()
  grind(tab, 14)
  tab.click("Spell done")
  press_keys(tab, ["d", "0", ".", "3", "enter", "enter"])
  expect shown(tab, ".count") == "15"
  tab.click("Remove last tap")
  press_keys(tab, ["p", "2", "enter"])
  expect shown(tab, ".count") == "14"
  expect saved_shelf(tab).mirrors[0].journal.entries.count(entry => entry.is_inspection()) == 1
}
