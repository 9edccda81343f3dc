import json
import test_tabs { BrowserTab, open_tab }
import ../bench_helpers { grind, measure, open_bench, shown }
import ../rules/helpers { mirror_of, rough }

with test_tabs

test "a backup opens on another device, and never replaces newer work on this one" {
  tab = open_bench()
  grind(tab, 4)
  measure(tab, "0.2")
  tab.press("m")
  tab.click("Back up Vega")
  tab.click("Close")
  grind(tab, 1)
  backup = tab.downloads()[0]

  phone = open_tab("/", browser: "phone")
  phone.add_file(backup.name, "application/json", backup.body)
  phone.type("Open a backup", backup.name)
  expect shown(phone, "h1, .count, .forecast strong") == "Vega | 4 | 16 spells to go"

  tab.press("m")
  tab.add_file(backup.name, "application/json", backup.body)
  tab.type("Open a backup", backup.name)
  tab.press("m")
  expect shown(tab, ".choice small") == "160 mm f/10, 5 spells | 160 mm f/10, 4 spells"
}

test "a file that isn't a backup is refused" {
  tab = open_tab("/")
  tab.add_file("other.json", "application/json", `{"name":"Vega"}`.bytes)
  tab.type("Open a backup", "other.json")
  expect tab.is_visible("That file isn't a backup of a mirror.")
  expect tab.is_visible("What are you making?")
}

fn small_backup() -> Text { json.encode(mirror_of([:reading(0), :spell(rough)], rough)) }

fn open_backup(text: Str) -> BrowserTab {
  tab = open_tab("/")
  tab.add_file("Vega.mirror.json", "application/json", text.bytes)
  tab.type("Open a backup", "Vega.mirror.json")
  tab
}

test "a backup that has run out of entry numbers still takes a tap" {
  tab = open_backup(small_backup().replace(`"next_id":2`, `"next_id":72057594037927936`))
  grind(tab, 1)
  expect shown(tab, ".count") == "2"
}

test "a backup with any one figure at an extreme is either refused or fit to work on" {
  set_time_limit(120s)
  field = each("diameter", "focal_ratio", "tolerance", "reading", "next_id")
  extreme = each(-1, 0, 50_000, 1 << 56)
  (before, some(rest)) =
    small_backup().cut_text("\"{field}\":") else panic("a backup has this field")
  after = rest[rest.bytes.skip(0, ascii_set("0123456789."))..]
  tab = open_backup("{before}\"{field}\":{extreme}{after}")
  if tab.is_visible("That file isn't a backup of a mirror.") { return }
  grind(tab, 2)
  measure(tab, "0.3")
  tab.reload()
  expect shown(tab, ".count, #detail-enter_depth") == "3 | Last 0.300 mm"
}
