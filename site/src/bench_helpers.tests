// The steps that the page tests share.
import json
import test_tabs { BrowserTab, TestFile, css, open_tab, role, wait }
import time
import ./rules/shelf { Shelf }

// This mirror's intended depth is 1.000 mm, and 2% of that is 0.020 mm.
// `toggled` has the grits to tick or untick in the usual kit.
pub fn open_bench(depth: Str = "0", tolerance: Str = "2", toggled: [Str] = []) -> BrowserTab {
  tab = open_tab("/")
  tab.type("Name", "Vega")
  tab.type("Diameter in mm", "160")
  tab.type("Focal ratio", "10")
  tab.type("Tolerance in %", tolerance)
  tab.type("Depth now in mm", depth)
  toggle_grits(tab, toggled)
  tab.click("Start grinding")
  tab
}

// The simulated browser has no layout, so measuring anything moves a test to Chromium. There Space
// can press a button, a covered key can't be clicked, Tab selects a field's text, and the focus or
// the next keys may be lost when a control goes.
pub fn open_bench_in_chromium() -> BrowserTab {
  tab = open_bench()
  expect tab.bounding_box("Spell done").height >= 240.0
  tab
}

pub fn toggle_grits(tab: BrowserTab, grits: [Str]) {
  for grit in grits { tab.click(role(:checkbox, grit)) }
}

pub fn change_kit(tab: BrowserTab, toggled: [Str]) {
  tab.press("m")
  tab.click("Edit Vega")
  toggle_grits(tab, toggled)
  tab.click("Save changes")
  tab.click("Close")
}

pub fn open_saved(saved: Shelf) -> BrowserTab { open_saved_text(json.encode(saved)) }

pub fn open_saved_text(saved: Str) -> BrowserTab {
  tab = open_tab("/")
  tab.store(:unsent, "mirrors", saved)
  tab
}

// The welcome screen or the list of mirrors has to be showing.
pub fn open_backup(tab: BrowserTab, backup: TestFile) {
  tab.add_file(backup.name, "application/json", backup.body)
  tab.type("Open a backup", backup.name)
}

// That browser shares nothing with the test's other tabs, as if it were on another device.
pub fn open_in_new_browser(backup: TestFile) -> BrowserTab {
  tab = open_tab("/", browser: "phone")
  open_backup(tab, backup)
  tab
}

pub fn saved_shelf(tab: BrowserTab) -> Shelf {
  json.try_decode<Shelf>(tab.stored(:unsent, "mirrors") else "") else panic("nothing is saved")
}

// Each spell takes two minutes.
pub fn grind(tab: BrowserTab, spells: Int) {
  for _ in 0..spells {
    wait(2m)
    tab.press("space")
  }
}

pub fn shown(tab: BrowserTab, selector: Str) -> Text { tab.texts(css(selector)).join(" | ") }

pub fn measure(tab: BrowserTab, depth: Str) {
  tab.press("d")
  tab.type("Depth in mm", depth)
  tab.press("enter")
}

// This leaves the dialog open.
pub fn type_late_reading(tab: BrowserTab, depth: Str, spells_ago: Str) {
  tab.press("d")
  tab.type("Depth in mm", depth)
  tab.type("Spells ago", spells_ago)
}

pub fn measure_late(tab: BrowserTab, depth: Str, spells_ago: Str) {
  type_late_reading(tab, depth, spells_ago)
  tab.press("enter")
}

pub fn inspect(tab: BrowserTab, finding: Str) {
  tab.press("p")
  tab.click(finding)
}

pub fn headlines(tab: BrowserTab) -> Text { shown(tab, ".advice strong, .forecast strong") }

pub fn grits_shown(tab: BrowserTab) -> Text { shown(tab, ".ladder strong, .ladder em") }

// The newest is first.
pub fn entries_logged(tab: BrowserTab) -> List<Text> {
  tab.texts(css(".log tbody tr > :first-child"))
}

pub fn finish_on(tab: BrowserTab) -> Moment {
  time.parse(tab.attribute(css(".forecast time"), "datetime") else "")
    else panic("no finish is shown")
}

pub fn likely_now(tab: BrowserTab) -> Text { tab.texts(css(".hollow dd"))[2] }

// Each is its grit, its spells and the length that it taught.
pub fn runs_shown(tab: BrowserTab) -> List<Text> {
  tab.texts(css(".runs tbody tr > *")).chunks(3).map(cells => cells.join(", "))
}

// These are the spells with this grit and to polish, as in "20 and 110".
pub fn counts_shown(tab: BrowserTab) -> Text { tab.texts(css(".counts dd")).join(" and ") }

pub fn press_keys(tab: BrowserTab, keys: [Str]) {
  for key in keys { tab.press(key) }
}

pub type Pointer = mouse | finger

// The point is measured from the target's top left corner. What's outside a dialog counts as its
// own, since its backdrop is there.
pub fn press_at(tab: BrowserTab, pointer: Pointer, target: Str, x: F64, y: F64) {
  wait(600ms)  // Any sooner, and it might be dropped as the second half of a double press.
  match pointer {
    :mouse => {
      tab.point_at(target, x, y)
      tab.pointer_down()
      tab.pointer_up()
    }
    :finger => {
      tab.finger_down(target, x, y)
      tab.finger_up()
    }
  }
}
