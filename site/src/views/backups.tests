import json
import test_tabs { BrowserTab, css, open_tab }
import ../bench_helpers { grind, measure, open_bench, open_saved, saved_shelf, shown }
import ../rules/helpers { mirror_of, rough, with_spells }
import ../rules/shelf { Shelf }

with test_tabs

test "a backup opens on another device, and never replaces newer work on this one" {
  tab = open_bench()
  grind(tab, 4)
  measure(tab, "0.2")
  tab.press("m")
  tab.click("Back up Vega")
  tab.click("Close")
  grind(tab, 1)
  backup = tab.downloads()[0]

  phone = open_tab("/", browser: "phone")
  phone.add_file(backup.name, "application/json", backup.body)
  phone.type("Open a backup", backup.name)
  expect shown(phone, "h1, .count, .forecast strong") == "Vega | 4 | 16 spells to go"

  tab.press("m")
  tab.add_file(backup.name, "application/json", backup.body)
  tab.type("Open a backup", backup.name)
  tab.press("m")
  expect shown(tab, ".choice small") == "160 mm f/10, 5 spells | 160 mm f/10, 4 spells"
}

test "a file that isn't a backup is refused" {
  tab = open_tab("/")
  tab.add_file("other.json", "application/json", `{"name":"Vega"}`.bytes)
  tab.type("Open a backup", "other.json")
  expect tab.is_visible("That file isn't a backup of a mirror.")
  expect tab.is_visible("What are you making?")
}

fn small_backup() -> Text { json.encode(mirror_of([:reading(0), :spell(rough)], rough)) }

fn open_backup(text: Str) -> BrowserTab {
  tab = open_tab("/")
  tab.add_file("Vega.mirror.json", "application/json", text.bytes)
  tab.type("Open a backup", "Vega.mirror.json")
  tab
}

test "a backup that has run out of entry numbers still takes a tap" {
  tab = open_backup(small_backup().replace(`"next_id":2`, `"next_id":72057594037927936`))
  grind(tab, 1)
  expect shown(tab, ".count") == "2"
}

test "a backup with any one figure at an extreme is either refused or fit to work on" {
  set_time_limit(120s)
  field = each("diameter", "focal_ratio", "tolerance", "reading", "next_id", "spells_at_backup")
  extreme = each(-1, 0, 50_000, 1 << 56)
  (before, some(rest)) =
    small_backup().cut_text("\"{field}\":") else panic("a backup has this field")
  after = rest[rest.bytes.skip(0, ascii_set("0123456789."))..]
  tab = open_backup("{before}\"{field}\":{extreme}{after}")
  if tab.is_visible("That file isn't a backup of a mirror.") { return }
  grind(tab, 2)
  measure(tab, "0.3")
  tab.reload()
  expect shown(tab, ".count, #detail-enter_depth") == "3 | Last 0.300 mm"
}

fn is_reminded(tab: BrowserTab) -> Bool { tab.is_visible("Back up now") }

test "every fifty spells bring a reminder, which either way of backing up clears" {
  set_time_limit(120s)
  tab = open_bench()
  grind(tab, 49)
  expect not is_reminded(tab)
  grind(tab, 1)
  expect is_reminded(tab)
  grind(tab, 1)
  expect shown(tab, ".count") == "51" and tab.downloads().is_empty()
  for button in each(["Back up now"], ["Your mirrors", "Back up Vega", "Close"]) {
    tab.click(button)
  }

  expect tab.downloads().map(file => json.decode<Mirror>(file.text()).journal.spell_count()) == [51]
  expect not is_reminded(tab)
  tab.reload()
  expect not is_reminded(tab)
  grind(tab, 49)
  expect shown(tab, ".count") == "100" and not is_reminded(tab)
  grind(tab, 1)
  expect is_reminded(tab)
}

test "the reminder counts every grit's spells, and no readings or removed taps" {
  tab = open_saved(Shelf { mirrors: [with_spells(49)] })
  measure(tab, "0.5")
  expect not is_reminded(tab)
  tab.click("120 grit")
  grind(tab, 1)
  expect is_reminded(tab)
  tab.press("backspace")
  expect not is_reminded(tab)
}

test "the reminder is in sight, and covers no key, moves none and takes no focus" {
  set_time_limit(120s)
  (width, height) = each((1280, 800), (800, 600), (360, 740))
  tab = open_saved(Shelf {
    mirrors: [Mirror { ..with_spells(49), name: "A mirror with the longest name it allows" }],
  })

  tab.resize(width, height)
  tab.focus("80 grit")
  keys = css(".ladder button, .spell-key, .keycap")
  before = tab.bounding_boxes(keys)
  grind(tab, 1)
  reminder = tab.bounding_box(css(".reminder"))
  expect is_reminded(tab) and tab.is_focused("80 grit")
  expect 0.0 <= reminder.y <= F64(height) - reminder.height
  expect tab.bounding_boxes(keys) == before and before.all(key => not key.overlaps(reminder))
  expect not tab.overflows_horizontally(css("html"))

  // The button takes the focus with it when it goes.
  tab.click("Back up now")
  grind(tab, 1)
  expect shown(tab, ".count") == "51"
}

test "an opened backup and the example start as backed up" {
  set_time_limit(120s)
  tab = if each(true, false) {
    open_backup(json.encode(with_spells(70)))
  } else {
    welcome = open_tab("/")
    welcome.click("Look around with an example")
    welcome
  }

  grind(tab, 49)
  expect not is_reminded(tab)
  grind(tab, 1)
  expect is_reminded(tab)
}

test "a mirror that was saved before backups were recorded opens as never backed up" {
  spell = `{"spell":{"grit":"grit_80","stroke":"chordal","top":"mirror"}}`
  entries =
    List.filled_by(49, id => "\{\"id\":{id},\"at\":\"2027-01-01T09:00:00Z\",\"event\":{spell}}")
  tab = open_tab("/")
  tab.store(
    :unsent,
    "mirrors",
    `{"mirrors":[{"id":"a","name":"Vega","goal":{"diameter":160,"focal_ratio":10.00,"tolerance":2},`
      + `"in_use":{"grit":"grit_80","stroke":"chordal","top":"mirror"},"journal":{"entries":[`
      + entries.join(",")
      + `],"next_id":49}}],"chosen_id":"a"}`,
  )
  expect shown(tab, "h1, .count") == "Vega | 49" and not is_reminded(tab)
  grind(tab, 1)
  expect is_reminded(tab)
}

test "taps that a backup missed, because another tab had just made them, are kept and still owed" {
  tab = open_saved(Shelf { mirrors: [with_spells(50)] })
  tab.store(:unsent, "mirrors", json.encode(Shelf { mirrors: [with_spells(100)] }), is_heard: false)
  tab.click("Back up now")
  expect tab.downloads().map(file => json.decode<Mirror>(file.text()).journal.spell_count()) == [50]
  expect shown(tab, ".count") == "100" and is_reminded(tab)
}

// This is how the page wrote a mirror when there were eight grits and no kit.
fn mirror_before_kits(grits: [Str]) -> Text {
  events = grits.flat_map(grit => [
    "\{\"spell\":\{\"grit\":\"{grit}\",\"stroke\":\"chordal\",\"top\":\"mirror\"}}",
    "\{\"inspection\":\{\"grit\":\"{grit}\",\"pits\":\"few\"}}",
  ])
  entries = List.filled_by(
    events.size,
    id => "\{\"id\":{id},\"at\":\"2027-01-01T09:00:00Z\",\"event\":{events[id]}}",
  )
  `{"id":"a","name":"Vega","goal":{"diameter":160,"focal_ratio":10.00,"tolerance":2},`
    + `"in_use":{"grit":"micron_9","stroke":"chordal","top":"mirror"},"journal":{"entries":[`
    + entries.join(",")
    + `],"next_id":16},"spells_at_backup":0}`
}

test "a save or a backup from before kits has the usual eight grits, and each entry keeps its own" {
  written = mirror_before_kits([
    "grit_60", "grit_80", "grit_120", "grit_220", "grit_320", "micron_15", "micron_9", "micron_5",
  ])
  tab = if each(true, false) {
    open_backup(written)
  } else {
    saved = open_tab("/")
    saved.store(:unsent, "mirrors", "\{\"mirrors\":[{written}],\"chosen_id\":\"a\"}")
    saved
  }

  labels = "60 grit | 80 grit | 120 grit | 220 grit | 320 grit | 15 µm | 9 µm | 5 µm"
  expect shown(tab, ".ladder strong, .ladder em") == labels
  expect shown(tab, ".stage") == "spell with 9 µm"
  entries = saved_shelf(tab).mirrors[0].journal.entries
  expect entries.filter_map(entry => entry.spell()).map(it => it.grit.label).join(" | ") == labels
  expect entries.filter_map(entry => entry.inspection()).map(it => it.grit.label).join(" | ")
    == labels
}
