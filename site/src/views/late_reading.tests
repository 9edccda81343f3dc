// A reading that's entered some spells after it was taken.
import json
import test_tabs { BrowserTab, css, role, wait }
import ../bench_helpers {
  counts_shown, entries_logged, grind, headlines, inspect, likely_now, measure, measure_late,
  open_bench, open_bench_in_chromium, open_in_new_browser, open_saved, runs_shown, saved_shelf,
  shown, type_late_reading,
}
import ../rules/helpers { with_spells }
import ../rules/shelf { Shelf }

with test_tabs

fn paces(tab: BrowserTab) -> Text { shown(tab, ".paces tbody tr > :last-child") }

// She read 0.300 mm after ten spells, and typed it after fifteen.
fn open_with_late_reading() -> BrowserTab {
  tab = open_bench()
  grind(tab, 15)
  measure_late(tab, "0.3", "5")
  tab
}

fn expect_reading_after_ten_spells(tab: BrowserTab) {
  expect shown(tab, ".count, .forecast strong") == "15 | 19 spells to go"
  expect paces(tab) == "+30.0 µm" and likely_now(tab) == "0.450 mm"
  expect entries_logged(tab)[4..7]
    == ["Spell 11 of 80 grit", "Depth 0.300 mm", "Spell 10 of 80 grit"]
  expect shown(tab, ".across") == "0 | 10 | 20 | 30 | 40"
  expect tab.attribute(css("circle.reading:last-of-type"), "cx") == "25.0%"
}

test "a late reading counts as taken then, also after a reload and in a backup" {
  tab = open_with_late_reading()
  expect_reading_after_ten_spells(tab)
  tab.reload()
  expect_reading_after_ten_spells(tab)

  tab.press("m")
  tab.click("Back up Vega")
  backup = tab.downloads()[0]
  phone = open_in_new_browser(backup)
  expect_reading_after_ten_spells(phone)
}

test "a late reading's time is when it was typed, and every other entry stays as it was" {
  tab = open_bench()
  grind(tab, 3)
  before = saved_shelf(tab).mirrors[0].journal.entries
  wait(1h)
  measure_late(tab, "0.1", "2")
  var after = copy saved_shelf(tab).mirrors[0].journal.entries
  expect 0s <= Clock.now() - after.remove(2).at < 10s and after == before
  times = tab.texts(css(".log tbody tr > :nth-child(3)"))
  expect times[1].ends_with("9:04 AM") and times[2].ends_with("10:06 AM")
}

test "with Spells ago left at 0 or emptied, the reading is as of now" {
  tab = open_bench()
  grind(tab, 15)
  if each(true, false) { measure(tab, "0.3") } else { measure_late(tab, "0.3", "") }
  expect paces(tab) == "+20.0 µm" and shown(tab, ".forecast strong") == "35 spells to go"
  expect entries_logged(tab)[0] == "Depth 0.300 mm"
}

test "the reading after a late one is as of now again, and goes on from it" {
  tab = open_with_late_reading()
  grind(tab, 5)
  tab.press("d")
  expect tab.value("Spells ago") == "0"
  for key in ["0", ".", "7"] { tab.press(key) }
  expect shown(tab, ".remark") == "+0.400 mm over 10 spells."
  tab.press("enter")
  expect paces(tab) == "+35.0 µm" and shown(tab, ".forecast strong") == "9 spells to go"
}

test "the spells since a late reading may already have reached the curve" {
  (spells_ago, depth, wanted) = each(
    ("2", "1.045 mm", "Measure the depth | Probably there"),
    ("0", "0.950 mm", "Keep going | 2 spells to go"),
  )
  tab = open_bench()
  grind(tab, 22)
  measure_late(tab, "0.95", spells_ago)
  expect likely_now(tab) == depth and headlines(tab) == wanted
}

test "a reading from before a flip teaches only the side that was on top then" {
  tab = open_bench()
  grind(tab, 10)
  tab.press("f")
  grind(tab, 2)
  measure_late(tab, "0.5", "2")
  expect paces(tab) == "+50.0 µm | Still learning"
  expect shown(tab, ".advice strong") == "Flip the pieces"
  tab.press("f")
  expect shown(tab, ".forecast strong") == "10 spells to go"
}

test "a reading from before a change of grit lets the new grit's run teach its length" {
  tab = open_bench()
  grind(tab, 4)
  tab.click("320 grit")
  grind(tab, 3)
  inspect(tab, "No leftover pits")
  measure_late(tab, "1", "3")
  expect runs_shown(tab)[1] == "320 grit, 3, 3" and counts_shown(tab) == "0 and 9"
}

test "Spells ago takes only a whole number up to the mirror's spells, and the dialog says so" {
  tab = open_bench()
  grind(tab, 3)
  before = saved_shelf(tab)
  measure_late(tab, "0.1", each("4", "-1", "1.5", "x", "9".repeat(30)))
  expect shown(tab, ".remark")
    == "“Spells ago” must be a whole number from 0 to 3, this mirror's spells so far."
  expect tab.is_disabled("Save reading") and saved_shelf(tab) == before
  tab.type("Spells ago", "3")
  tab.press("enter")
  expect entries_logged(tab)[2..] == ["Spell 1 of 80 grit", "Depth 0.100 mm", "Depth 0.000 mm"]
}

test "a late reading is removed, and put back, like any other" {
  tab = open_with_late_reading()
  tab.click("Remove Depth 0.300 mm")
  expect shown(tab, ".count") == "15" and headlines(tab) == "Measure the depth | Learning your pace"
  tab.click("Put it back")
  expect_reading_after_ten_spells(tab)
}

test "a tap that was removed before a late reading was entered can still be put back" {
  tab = open_bench()
  grind(tab, 15)
  tab.click("Remove Spell 13 of 80 grit")
  measure_late(tab, "0.3", "4")
  tab.click("Put it back")
  expect_reading_after_ten_spells(tab)
}

test "Spells ago counts back in the newest log, even if this tab hasn't heard of it" {
  tab = open_saved(Shelf { mirrors: [with_spells(5)] })
  type_late_reading(tab, "0.1", "4")
  spells = each(3, 8)
  newest = Shelf { mirrors: [with_spells(spells)] }
  tab.store(:unsent, "mirrors", json.encode(newest), is_heard: false)
  tab.press("enter")
  if spells == 3 {
    expect saved_shelf(tab) == newest and tab.has_text(css(".remark"), "from 0 to 3,")
  } else {
    expect entries_logged(tab)[3..6]
      == ["Spell 5 of 80 grit", "Depth 0.100 mm", "Spell 4 of 80 grit"]
  }
}

test "Space in Spells ago counts a spell, and says that the reading wasn't saved" {
  tab = open_bench()
  grind(tab, 3)
  type_late_reading(tab, each("0.1", ""), "2")
  tab.press("space")
  expect shown(tab, ".count, #detail-enter_depth") == "4 | Last 0.000 mm"
  expect tab.is_visible("Space counted a spell. The reading wasn't saved.")
  expect tab.count(role(:dialog)) == 0
}

test "the depth dialog's remark goes by where the reading will stand" {
  tab = open_bench()
  grind(tab, 15)
  type_late_reading(tab, "0.3", "5")
  expect shown(tab, ".remark") == "+0.300 mm over 10 spells."
  tab.press("enter")

  // The reading of 0.300 mm is now the latest, but it isn't before every pause.
  tab.press("d")
  for (depth, spells_ago, remark) in [
    ("0.2", "8", "+0.200 mm over 7 spells."),
    ("0.35", "4", "+0.050 mm over 1 spell."),
    ("", "6", "The last reading before then was 0.000 mm."),
    ("", "5", "The last reading before then was 0.300 mm."),
    ("", "", "The last reading was 0.300 mm."),
  ] {
    tab.type("Depth in mm", depth)
    tab.type("Spells ago", spells_ago)
    expect shown(tab, ".remark") == remark
  }

  tab.type("Depth in mm", "0.31")
  tab.type("Spells ago", "5")
  expect shown(tab, ".remark").starts_with("No spells lie between this reading and the one before.")
}

test "a reading from just one spell ago is late, in its remark and in its pace" {
  tab = open_bench()
  grind(tab, 10)
  type_late_reading(tab, "", "1")
  expect shown(tab, ".remark") == "The last reading before then was 0.000 mm."
  tab.type("Depth in mm", "0.3")
  expect shown(tab, ".remark") == "+0.300 mm over 9 spells."
  tab.click("Save reading")
  expect paces(tab) == "+33.3 µm" and shown(tab, ".forecast strong") == "20 spells to go"
}

test "the warning of a big jump goes by where the reading will stand" {
  set_time_limit(120s)

  // At 50 µm a spell, it was 0.3 mm ten spells ago and is 0.8 mm now.
  (depth, spells_ago, is_jump) =
    each(("0.3", "10", false), ("0.3", "0", true), ("0.8", "10", true), ("0.8", "0", false))
  tab = open_bench()
  grind(tab, 4)
  measure(tab, "0.2")
  grind(tab, 12)
  type_late_reading(tab, depth, spells_ago)
  expect shown(tab, ".remark").starts_with("That's a big jump") == is_jump
}

test "a late reading with no reading before it gets no remark, and can still be saved" {
  tab = open_bench()
  grind(tab, 6)
  measure(tab, "0.3")
  tab.click("Remove Depth 0.000 mm")
  type_late_reading(tab, "0.1", "4")
  expect shown(tab, ".remark") == ""
  tab.press("enter")
  expect paces(tab) == "+50.0 µm"
}

fn click_keys(tab: BrowserTab, keys: [Str]) {
  for key in keys { tab.click(role(:button, key)) }
}

test "the keyboard alone enters a late reading" {
  set_time_limit(120s)
  tab = open_bench_in_chromium()
  grind(tab, 15)
  for key in ["d", "0", ".", "3", "tab", "5"] { tab.press(key) }
  expect tab.value("Spells ago") == "5"
  tab.press("enter")
  expect_reading_after_ten_spells(tab)
}

test "a digit replaces the 0 of Spells ago, wherever in the field she clicks" {
  set_time_limit(120s)
  tab = open_bench()
  tab.press("d")
  tab.point_at("Spells ago", each(6.0, 66.0), 20.0)
  tab.pointer_down()
  tab.pointer_up()
  tab.press("5")
  expect tab.value("Spells ago") == "5"
}

test "the minus and plus keys step Spells ago, and leave the pad and Enter as they were" {
  tab = open_bench()
  grind(tab, 15)
  tab.click("Enter depth")
  click_keys(tab, [".", "One spell fewer"])
  for _ in 0..6 { tab.click("One spell more") }
  click_keys(tab, ["One spell fewer", "3"])
  expect (tab.value("Depth in mm"), tab.value("Spells ago")) == (".3", "5")
  tab.press("enter")
  expect_reading_after_ten_spells(tab)
}

test "the minus and plus keys keep Spells ago within the mirror's spells" {
  (typed, key, wanted) = each(
    ("0", "One spell fewer", "0"),
    ("3", "One spell more", "3"),
    ("", "One spell more", "1"),
    ("x", "One spell fewer", "0"),
    ("4", "One spell fewer", "3"),
    ("{Int.max_value()}", "One spell more", "3"),
  )
  tab = open_bench()
  grind(tab, 3)
  type_late_reading(tab, "0.1", typed)
  tab.click(key)
  expect tab.value("Spells ago") == wanted
}

test "the pad types into whichever figure she last chose" {
  set_time_limit(120s)
  tab = open_bench()
  grind(tab, 15)
  tab.click("Enter depth")
  tab.click("Spells ago")
  click_keys(tab, ["1", "2"])
  expect (tab.value("Depth in mm"), tab.value("Spells ago")) == ("", "12")
  click_keys(tab, ["Erase", "Erase", "5"])
  tab.click("Depth in mm")
  click_keys(tab, [".", "3", "Save reading"])
  expect_reading_after_ten_spells(tab)
}

test "the depth dialog fits a phone with its longest remarks, and its keys are big" {
  set_time_limit(120s)
  (width, height) = each((360, 740), (375, 667), (360, 640))
  tab = open_bench()
  tab.resize(width, height)
  grind(tab, 3)
  tab.press("d")
  for (depth, spells_ago) in [("", "0"), ("0.1", "4"), ("9", "1"), ("0.1", "3")] {
    tab.type("Depth in mm", depth)
    tab.type("Spells ago", spells_ago)
    expect not tab.overflows_horizontally(css("dialog"))
    frame = tab.bounding_box(css("dialog"))
    expect 0.0 <= frame.y <= F64(height) - frame.height
    for control in tab.bounding_boxes(css("dialog button, dialog input")) {
      expect control.y >= frame.y and control.y + control.height <= frame.y + frame.height
      expect control.width >= 48.0 and control.height >= 48.0
    }
  }
}
