// The forecast from the curve to polish.
import test_tabs { BrowserTab, css, wait }
import ../bench_helpers {
  change_kit, counts_shown, finish_on, grind, grits_shown, headlines, inspect, measure, open_bench,
  open_in_new_browser, runs_shown, shown, toggle_grits,
}

with test_tabs

const clean = "No leftover pits"

fn is_called_a_guess(tab: BrowserTab) -> Bool { tab.has_text(css(".forecast"), "a guess") }

fn open_at_320() -> BrowserTab {
  tab = open_bench(depth: "1")
  tab.click("320 grit")
  tab
}

test "the counts start as a guess, and follow each tap and each removal" {
  tab = open_at_320()
  expect shown(tab, ".forecast strong, .counts dt") == "Curve reached | With this grit | To polish"
  expect counts_shown(tab) == "30 and 120" and is_called_a_guess(tab)
  grind(tab, 10)
  expect counts_shown(tab) == "20 and 110"
  expect tab.texts(css(".forecast li"))[0] == "About 3 h 40 min at the bench"
  tab.press("backspace")
  expect counts_shown(tab) == "21 and 111"
}

test "each run teaches the usual length, all the way to polish" {
  set_time_limit(120s)
  tab = open_at_320()
  grind(tab, 14)
  inspect(tab, clean)
  expect shown(tab, ".advice strong") == "Go finer" and tab.is_visible("Change to 15 µm")
  expect counts_shown(tab) == "0 and 42" and not is_called_a_guess(tab)
  tab.press("g")
  expect counts_shown(tab) == "14 and 42"
  grind(tab, 16)
  measure(tab, "1.000")
  expect counts_shown(tab) == "1 and 29" and shown(tab, ".advice strong") == "Look for pits"
  inspect(tab, "Many pits")
  expect counts_shown(tab) == "12 and 40" and shown(tab, ".advice strong") == "Flip the pieces"

  grind(tab, 12)
  inspect(tab, clean)
  expect counts_shown(tab) == "0 and 56"
  tab.press("g")
  grind(tab, 20)
  measure(tab, "1.000")
  inspect(tab, clean)
  expect counts_shown(tab) == "0 and 20"
  tab.press("g")
  grind(tab, 5)
  inspect(tab, clean)
  expect headlines(tab) == "Ready to polish | Curve reached"
  expect tab.count(css(".counts, .guess, .finer, .forecast li")) == 0
  expect runs_shown(tab) == ["320 grit, 14, 14", "15 µm, 28, 28", "9 µm, 20, 20", "5 µm, 5, 5"]
}

test "going back to a grit starts a run, and removing what came between joins the two" {
  tab = open_at_320()
  grind(tab, 14)
  inspect(tab, clean)
  tab.press("g")
  grind(tab, 2)
  tab.click("320 grit")
  expect counts_shown(tab) == "14 and 56"
  grind(tab, 1)
  expect counts_shown(tab) == "13 and 55"
  expect runs_shown(tab) == ["320 grit, 14, 14", "15 µm, 2, None", "320 grit, 1, None"]
  tab.click("Remove Spell 2 of 15 µm")
  wait(1m)  // The offer to put that one back runs out.
  tab.click("Remove Spell 1 of 15 µm")
  expect runs_shown(tab) == ["320 grit, 15, 14"]
  expect counts_shown(tab) == "0 and 42" and shown(tab, ".advice strong") == "Go finer"
  tab.click("Put it back")
  expect counts_shown(tab) == "13 and 55" and runs_shown(tab).size == 3
}

test "before the curve there's a line for the finer grits, and the run that made it teaches nothing" {
  tab = open_bench()
  grind(tab, 10)
  expect tab.count(css(".counts, .finer")) == 0
  measure(tab, "0.5")
  expect shown(tab, ".forecast strong, .finer")
    == "10 spells to go | Then 180 spells for the finer grits, at a guess."
  expect counts_shown(tab) == ""
    and tab.texts(css(".forecast li"))[0] == "About 20 min at the bench"
  grind(tab, 10)
  expect shown(tab, ".forecast strong") == "Probably there"
    and tab.count(css(".counts, .finer")) == 0
  measure(tab, "1.000")
  inspect(tab, clean)
  expect counts_shown(tab) == "0 and 180" and is_called_a_guess(tab) and shown(tab, ".finer") == ""
}

test "the line for the finer grits goes by the usual length, and isn't shown if there are none" {
  tab = open_at_320()
  grind(tab, 4)
  inspect(tab, clean)
  tab.click("9 µm")
  measure(tab, "0.9")
  grind(tab, 3)
  measure(tab, "0.93")
  expect shown(tab, ".forecast strong, .finer")
    == "7 spells to go | Then 4 spells for the finer grits."
  change_kit(tab, ["5 µm"])
  expect shown(tab, ".forecast strong, .finer") == "7 spells to go"
}

test "the counts and the advice go by her own kit, which a reload and a backup keep" {
  set_time_limit(120s)
  tab = open_bench(depth: "1", toggled: [
    "60 grit", "80 grit", "320 grit", "25 µm", "15 µm", "12 µm", "9 µm", "5 µm",
  ])
  expect shown(tab, ".ladder strong") == "120 grit | 220 grit | 25 µm | 12 µm"
  expect shown(tab, ".stage") == "spells with 120 grit" and counts_shown(tab) == "30 and 120"
  tab.click("25 µm")
  grind(tab, 12)
  inspect(tab, clean)
  expect tab.is_visible("Change to 12 µm") and counts_shown(tab) == "0 and 12"

  tab.press("m")
  tab.click("Edit Vega")
  toggle_grits(tab, ["12 µm"])
  expect tab.is_disabled("Save changes") and tab.has_text(css(".kit-problem"), "15 µm or finer")
  toggle_grits(tab, ["25 µm", "3 µm"])
  for button in ["Save changes", "Back up Vega", "Close"] { tab.click(button) }
  expect_changed_kit(tab)
  backup = tab.downloads()[0]
  tab.reload()
  expect_changed_kit(tab)

  phone = open_in_new_browser(backup)
  expect_changed_kit(phone)
}

fn expect_changed_kit(tab: BrowserTab) {
  expect grits_shown(tab) == "120 grit | 220 grit | 25 µm | Outside kit | 3 µm"
  expect shown(tab, "#stage-count span") == "12 | spells with 25 µm"
  expect shown(tab, ".advice strong") == "Go finer" and tab.is_visible("Change to 3 µm")
  expect counts_shown(tab) == "0 and 12"
}

test "an unknown depth has no counts, and asks for a reading" {
  tab = open_bench(depth: "1")
  grind(tab, 3)
  tab.press("f")
  grind(tab, 2)
  expect headlines(tab) == "Keep going | Curve reached" and counts_shown(tab) == "25 and 205"
  grind(tab, 1)
  expect headlines(tab) == "Measure the depth | Depth unknown"
  expect tab.count(css(".counts, .guess, .finer, .forecast li, circle.now")) == 0
  measure(tab, "1.000")
  expect shown(tab, ".forecast strong") == "Curve reached" and counts_shown(tab) == "24 and 204"
}

test "a count to polish of over 500 gets a date, and no warning" {
  set_time_limit(120s)
  tab = open_bench(depth: "1")
  grind(tab, 42)
  wait(30h)
  grind(tab, 42)
  measure(tab, "1")
  inspect(tab, clean)
  expect counts_shown(tab) == "0 and 504" and shown(tab, ".advice .alert") == ""

  // That's twelve days, at 42 spells a day.
  expect 24h * 12 - 1m <= finish_on(tab) - Clock.now() <= 24h * 12
}

test "the counts are large, and leave the keys on a laptop's screen" {
  set_time_limit(120s)
  tab = open_at_320()
  tab.resize(1280, 800)
  grind(tab, 2)
  expect tab.bounding_boxes(css(".counts dd")).map(box => box.height >= 40.0) == [true, true]
  expect tab.bounding_boxes(css(".keycap")).all(key => key.y + key.height <= 800.0)
}

test "the row of keys is whole under Go finer, with the counts, their times and any guess" {
  set_time_limit(120s)
  (is_guess, pause) = each((false, 0s), (true, 30h))
  tab = open_bench(depth: if is_guess { "0" } else { "1" })

  // A scroll bar may take fifteen pixels of the width.
  tab.resize(each(1280, 1265), 800)
  tab.click("320 grit")
  grind(tab, 7)
  wait(pause)
  grind(tab, 7)
  if is_guess { measure(tab, "1") }
  tab.press("p")
  tab.click(clean)
  expect shown(tab, ".advice strong") == "Go finer" and is_called_a_guess(tab) == is_guess
  expect counts_shown(tab) == if is_guess { "0 and 90" } else { "0 and 42" }
  expect tab.count(css(".forecast li")) == 2
  expect tab.bounding_boxes(css(".counts dd")).map(box => box.height >= 40.0) == [true, true]

  // Each key has an edge of five pixels below its box, and the page hasn't scrolled.
  keys = tab.bounding_boxes(css(".key-row .keycap"))
  expect keys.size == 5 and keys.all(key => key.y + key.height + 5.0 <= 800.0)
  expect tab.bounding_box("Your mirrors").y >= 0.0
}
