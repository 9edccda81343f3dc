import test_tabs { open_tab }
import ../bench_helpers { grind, measure, open_bench, shown }

with test_tabs

test "a backup opens on another device, and never replaces newer work on this one" {
  tab = open_bench()
  grind(tab, 4)
  measure(tab, "0.2")
  tab.press("m")
  tab.click("Back up Vega")
  tab.click("Close")
  grind(tab, 1)
  backup = tab.downloads()[0]

  phone = open_tab("/", browser: "phone")
  phone.add_file(backup.name, "application/json", backup.body)
  phone.type("Open a backup", backup.name)
  expect shown(phone, "h1, .count, .forecast strong") == "Vega | 4 | 16 spells to go"

  tab.press("m")
  tab.add_file(backup.name, "application/json", backup.body)
  tab.type("Open a backup", backup.name)
  tab.press("m")
  expect shown(tab, ".choice small") == "160 mm f/10, 5 spells | 160 mm f/10, 4 spells"
}

test "a file that isn't a backup is refused" {
  tab = open_tab("/")
  tab.add_file("other.json", "application/json", `{"name":"Vega"}`.bytes)
  tab.type("Open a backup", "other.json")
  expect tab.is_visible("That file isn't a backup of a mirror.")
  expect tab.is_visible("What are you making?")
}
