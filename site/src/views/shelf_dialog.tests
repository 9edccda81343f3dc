import test_tabs { BrowserTab, open_tab }
import ../bench_helpers { grind, measure, open_bench, shown }

with test_tabs

fn start_another(tab: BrowserTab) {
  tab.click("Your mirrors")
  tab.click("New mirror")
  tab.type("Name", "Deneb")
  tab.click("Start grinding")
}

test "each mirror has its own log, and a removed tap goes back to the one that it came from" {
  tab = open_bench()
  grind(tab, 3)
  tab.press("backspace")
  start_another(tab)
  tab.click("Put it back")
  grind(tab, 1)
  tab.press("m")
  expect shown(tab, ".choice small") == "160 mm f/10, 3 spells | 150 mm f/8, 1 spell"
  tab.click("Work on Vega")
  expect shown(tab, "h1, .count") == "Vega | 3"
}

test "changing the intended curve keeps the log and moves the forecast, unless it's canceled" {
  (button, spells) = each(("Save changes", 36), ("Cancel", 16))
  tab = open_bench()
  grind(tab, 4)
  measure(tab, "0.2")
  tab.press("m")
  tab.click("Edit Vega")
  tab.type("Focal ratio", "5")
  tab.click(button)
  tab.click("Close")
  expect shown(tab, "h1, .count, .forecast strong") == "Vega | 4 | {spells} spells to go"
}

test "a mirror is deleted only after a yes" {
  tab = open_bench()
  tab.press("m")
  tab.click("Delete Vega")
  tab.click("Cancel")
  tab.click("Delete Vega")
  tab.click("Delete it")
  expect tab.is_visible("What are you making?")
  tab.click("Start grinding")
  grind(tab, 1)
  expect shown(tab, "h1, .count") == "My mirror | 1"
}

test "a half-entered reading can't land on a mirror that another tab has chosen" {
  tab = open_bench()
  tab.press("d")
  tab.type("Depth in mm", "0.5")
  expect tab.is_visible("Save reading")
  start_another(open_tab("/"))
  expect shown(tab, "h1") == "Deneb" and not tab.is_visible("Save reading")
}
