import json
import test_tabs { BrowserTab, TestFile, css, open_tab }
import ../bench_helpers {
  grind, grits_shown, measure, open_backup, open_bench, open_in_new_browser, open_saved,
  open_saved_text, saved_shelf, shown,
}
import ../rules/helpers { mirror_of, rough, with_spells }
import ../rules/shelf { Shelf }

with test_tabs

test "a backup opens on another device, and never replaces newer work on this one" {
  tab = open_bench()
  grind(tab, 4)
  measure(tab, "0.2")
  tab.press("m")
  tab.click("Back up Vega")
  tab.click("Close")
  grind(tab, 1)
  backup = tab.downloads()[0]

  phone = open_in_new_browser(backup)
  expect shown(phone, "h1, .count, .forecast strong") == "Vega | 4 | 16 spells to go"

  tab.press("m")
  open_backup(tab, backup)
  tab.press("m")
  expect shown(tab, ".choice small") == "160 mm f/10, 5 spells | 160 mm f/10, 4 spells"
}

test "a file that isn't a backup is refused" {
  tab = open_in_new_browser(TestFile { name: "other.json", body: `{"name":"Vega"}`.bytes })
  expect tab.is_visible("That file isn't a backup of a mirror.")
  expect tab.is_visible("What are you making?")
}

fn small_backup() -> Text { json.encode(mirror_of([:reading(0), :spell(rough)], rough)) }

fn open_backup_text(text: Str) -> BrowserTab {
  open_in_new_browser(TestFile { name: "Vega.mirror.json", body: text.bytes })
}

test "a backup that has run out of entry numbers still takes a tap" {
  tab = open_backup_text(small_backup().replace(`"next_id":2`, `"next_id":72057594037927936`))
  grind(tab, 1)
  expect shown(tab, ".count") == "2"
}

test "a backup with any one figure at an extreme is either refused or fit to work on" {
  set_time_limit(120s)
  field = each("diameter", "focal_ratio", "tolerance", "reading", "next_id", "spells_at_backup")
  extreme = each(-1, 0, 50_000, 1 << 56)
  (before, some(rest)) =
    small_backup().cut_text("\"{field}\":") else panic("a backup has this field")
  after = rest[rest.bytes.skip(0, ascii_set("0123456789."))..]
  tab = open_backup_text("{before}\"{field}\":{extreme}{after}")
  if tab.is_visible("That file isn't a backup of a mirror.") { return }
  grind(tab, 2)
  measure(tab, "0.3")
  tab.reload()
  expect shown(tab, ".count, #detail-enter_depth") == "3 | Last 0.300 mm"
}

fn is_reminded(tab: BrowserTab) -> Bool { tab.is_visible("Back up now") }

test "every fifty spells bring a reminder, which either way of backing up clears" {
  set_time_limit(120s)
  tab = open_bench()
  grind(tab, 49)
  expect not is_reminded(tab)
  grind(tab, 1)
  expect is_reminded(tab)
  grind(tab, 1)
  expect shown(tab, ".count") == "51" and tab.downloads().is_empty()
  for button in each(["Back up now"], ["Your mirrors", "Back up Vega", "Close"]) {
    tab.click(button)
  }

  expect tab.downloads().map(file => json.decode<Mirror>(file.text()).journal.spell_count()) == [51]
  expect not is_reminded(tab)
  tab.reload()
  expect not is_reminded(tab)
  grind(tab, 49)
  expect shown(tab, ".count") == "100" and not is_reminded(tab)
  grind(tab, 1)
  expect is_reminded(tab)
}

test "the backup reminder counts every grit's spells, and no readings or removed taps" {
  tab = open_saved(Shelf { mirrors: [with_spells(49)] })
  measure(tab, "0.5")
  expect not is_reminded(tab)
  tab.click("120 grit")
  grind(tab, 1)
  expect is_reminded(tab)
  tab.press("backspace")
  expect not is_reminded(tab)
}

test "the backup reminder is in sight, and covers no key, moves none and takes no focus" {
  set_time_limit(120s)
  (width, height) = each((1280, 800), (800, 600), (360, 740))
  tab = open_saved(Shelf {
    mirrors: [Mirror { ..with_spells(49), name: "A mirror with the longest name it allows" }],
  })

  tab.resize(width, height)
  tab.focus("80 grit")
  keys = css(".ladder button, .spell-key, .keycap")
  before = tab.bounding_boxes(keys)
  grind(tab, 1)
  reminder = tab.bounding_box(css(".reminder"))
  expect is_reminded(tab) and tab.is_focused("80 grit")
  expect 0.0 <= reminder.y <= F64(height) - reminder.height
  expect tab.bounding_boxes(keys) == before and before.all(key => not key.overlaps(reminder))
  expect not tab.overflows_horizontally(css("html"))

  // The button takes the focus with it when it goes.
  tab.click("Back up now")
  grind(tab, 1)
  expect shown(tab, ".count") == "51"
}

test "an opened backup and the example start as backed up" {
  set_time_limit(120s)
  tab = if each(true, false) {
    open_backup_text(json.encode(with_spells(70)))
  } else {
    welcome = open_tab("/")
    welcome.click("Look around with an example")
    welcome
  }

  grind(tab, 49)
  expect not is_reminded(tab)
  grind(tab, 1)
  expect is_reminded(tab)
}

test "taps that a backup missed, because another tab had just made them, are kept and still owed" {
  tab = open_saved(Shelf { mirrors: [with_spells(50)] })
  tab.store(:unsent, "mirrors", json.encode(Shelf { mirrors: [with_spells(100)] }), is_heard: false)
  tab.click("Back up now")
  expect tab.downloads().map(file => json.decode<Mirror>(file.text()).journal.spell_count()) == [50]
  expect shown(tab, ".count") == "100" and is_reminded(tab)
}

// These write what older versions of the page did. They're literal text, and not json.encode, so
// that they can't change with today's types. `later_fields` are those that came after the first
// version.
fn old_mirror(grit_in_use: Str, events: [Text], later_fields: Str = "") -> Text {
  entries = List.filled_by(
    events.size,
    id => "\{\"id\":{id},\"at\":\"2027-01-01T09:00:00Z\",\"event\":{events[id]}}",
  )
  `{"id":"a","name":"Vega","goal":{"diameter":160,"focal_ratio":10.00,"tolerance":2},`
    + "\"in_use\":{old_setup(grit_in_use)},"
    + "\"journal\":\{\"entries\":[{entries.join(",")}],\"next_id\":{events.size}}{later_fields}}"
}

fn old_setup(grit: Str) -> Text { `{"grit":"` + grit + `","stroke":"chordal","top":"mirror"}` }
fn old_spell(grit: Str) -> Text { `{"spell":` + old_setup(grit) + `}` }
fn old_inspection(grit: Str) -> Text { `{"inspection":{"grit":"` + grit + `","pits":"few"}}` }
fn old_shelf(written: Str) -> Text { `{"mirrors":[` + written + `],"chosen_id":"a"}` }

test "a mirror that was saved before backups were recorded opens as never backed up" {
  tab = open_saved_text(old_shelf(old_mirror("grit_80", List.filled(49, old_spell("grit_80")))))
  expect shown(tab, "h1, .count") == "Vega | 49" and not is_reminded(tab)
  grind(tab, 1)
  expect is_reminded(tab)
}

test "a save or a backup from before kits has the usual eight grits, and each entry keeps its own" {
  grits = [
    "grit_60", "grit_80", "grit_120", "grit_220", "grit_320", "micron_15", "micron_9", "micron_5",
  ]
  events = grits.flat_map(grit => [old_spell(grit), old_inspection(grit)])
  written = old_mirror("micron_9", events, later_fields: `,"spells_at_backup":0`)
  tab = if each(true, false) {
    open_backup_text(written)
  } else {
    open_saved_text(old_shelf(written))
  }

  labels = "60 grit | 80 grit | 120 grit | 220 grit | 320 grit | 15 µm | 9 µm | 5 µm"
  expect grits_shown(tab) == labels
  expect shown(tab, ".stage") == "spell with 9 µm"
  entries = saved_shelf(tab).mirrors[0].journal.entries
  expect entries.filter_map(entry => entry.spell()).map(it => it.grit.label).join(" | ") == labels
  expect entries.filter_map(entry => entry.inspection()).map(it => it.grit.label).join(" | ")
    == labels
}
