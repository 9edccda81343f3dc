import test_tabs { BrowserTab, css, wait }
import ../bench_helpers {
  change_kit, finish_on, grind, headlines, inspect, measure, open_bench, shown,
}

with test_tabs

fn advice_on(tab: BrowserTab) -> Text { shown(tab, ".advice strong, .advice p") }
fn forecast_on(tab: BrowserTab) -> Text { shown(tab, ".forecast strong") }

test "the forecast is learned from a reading, and follows each tap and each removal" {
  tab = open_bench()
  expect forecast_on(tab) == "Learning your pace"
  grind(tab, 6)
  expect shown(tab, ".advice strong") == "Measure the depth"
  measure(tab, "0.12")
  expect advice_on(tab) == "Keep going | The hollow is still too shallow."

  // That leaves 880 µm, at 20 µm and two minutes a spell.
  expect forecast_on(tab) == "44 spells to go"
  expect tab.texts(css(".forecast li"))[0] == "About 1 h 28 min at the bench"
  grind(tab, 1)
  expect forecast_on(tab) == "43 spells to go"
  tab.press("backspace")
  expect forecast_on(tab) == "44 spells to go"

  // This tap was before the reading, so five spells made the 120 µm, at 24 µm each.
  tab.press("backspace")
  expect forecast_on(tab) == "37 spells to go" and shown(tab, ".count") == "5"
}

test "each stroke has a forecast of its own" {
  tab = open_bench()
  grind(tab, 4)
  measure(tab, "0.4")
  tab.press("s")
  expect forecast_on(tab) == "Learning your pace"
  grind(tab, 4)
  measure(tab, "0.5")
  expect forecast_on(tab) == "20 spells to go"
  for _ in 0..3 { tab.press("s") }
  expect forecast_on(tab) == "5 spells to go"
}

test "the finishing time moves on while she rests" {
  tab = open_bench()
  grind(tab, 4)
  measure(tab, "0.4")
  wait(30m)
  expect 11m <= finish_on(tab) - Clock.now() <= 12m
}

test "the time at the bench follows her latest spells, and not her slower start" {
  set_time_limit(120s)
  tab = open_bench()
  for length in List.filled(40, 5m) + List.filled(30, 1m) {
    wait(length)
    tab.press("space")
  }

  measure(tab, "0.7")
  expect forecast_on(tab) == "30 spells to go"
  expect tab.texts(css(".forecast li"))[0] == "About 30 min at the bench"
}

test "long work is given a date" {
  tab = open_bench()
  grind(tab, 5)
  wait(30h)
  grind(tab, 5)
  measure(tab, "0.1")

  // Ninety spells are left, at five a day.
  expect 24h * 18 - 1m <= finish_on(tab) - Clock.now() <= 24h * 18
  expect tab.has_text(css(".forecast"), "at your recent rate")
}

test "an overshoot is answered with a flip" {
  tab = open_bench(depth: "0.9")
  grind(tab, 4)
  measure(tab, "1.1")
  expect advice_on(tab) == "Flip the pieces | The hollow is too deep. Put the tool on top."
  expect forecast_on(tab) == "Not getting closer"
  tab.press("f")
  expect shown(tab, ".advice strong") == "Keep going"
}

test "a finer grit is offered only while the latest inspection is clean" {
  tab = open_bench(depth: "1")
  grind(tab, 10)
  measure(tab, "1")
  expect shown(tab, ".advice strong") == "Look for pits" and forecast_on(tab) == "Curve reached"
  inspect(tab, "No leftover pits")
  expect shown(tab, ".advice strong") == "Go finer" and tab.is_visible("Change to 120 grit")
  inspect(tab, "A few pits")
  expect advice_on(tab) == "Flip the pieces | Put the tool on top for a while, to hold the curve."
  tab.press("g")
  expect shown(tab, ".stage") == "spells with 80 grit" and not tab.is_visible("Change to 120 grit")
  inspect(tab, "No leftover pits")
  tab.click("Change to 120 grit")
  expect shown(tab, "#stage-count span") == "0 | spells with 120 grit"
  expect shown(tab, ".advice strong") == "Keep going"
}

test "the stroke that's advised for smoothing is one that she can choose" {
  tab = open_bench(depth: "1")
  expect advice_on(tab) == "Keep going | Smooth with one-third strokes, and inspect in 10 spells."
  for _ in 0..2 { tab.press("s") }
  expect shown(tab, "#detail-next_stroke") == "One-third"
}

test "a mirror can be taken through every grit" {
  set_time_limit(120s)
  tab = open_bench(depth: "1")
  for _ in 0..7 {
    grind(tab, 2)
    measure(tab, "1")
    inspect(tab, "No leftover pits")
    tab.press("g")
    tab.press("g")
  }

  expect shown(tab, ".advice strong") == "Ready to polish"
  expect tab.texts(css(".ladder small"))[1..] == List.filled(7, "2 spells")
}

test "the curve is only probably there until a reading says so" {
  tab = open_bench(depth: "0.7")
  grind(tab, 4)
  measure(tab, "0.9")
  grind(tab, 2)
  expect headlines(tab) == "Measure the depth | Probably there"
  measure(tab, "0.99")
  expect forecast_on(tab) == "Curve reached"
  grind(tab, 1)
  expect forecast_on(tab) == "Drifting off the curve"
}

test "readings that keep jumping over the tolerance are pointed out, until one lands in it" {
  tab = open_bench(depth: "0.975")
  for depth in ["1.025", "0.975", "1.025", "0.975", "1.025"] {
    expect shown(tab, ".advice .alert") == ""
    grind(tab, 3)
    measure(tab, depth)
    tab.press("f")
  }

  expect tab.has_text(css(".advice .alert"), "keep jumping over the tolerance of ±0.020 mm")
  measure(tab, "1.01")
  expect shown(tab, ".advice .alert") == ""
}

test "the curve isn't called reached after six coarse spells of unknown effect" {
  set_time_limit(120s)
  (grit, sixth) = each(
    ("80 grit", "Depth unknown"),
    ("180 grit", "Depth unknown"),
    ("220 grit", "Depth unknown"),
    ("320 grit", "Curve reached"),
    ("25 µm", "Curve reached"),
  )
  tab = open_bench(depth: "1", toggled: ["180 grit", "25 µm"])
  tab.click(grit)
  tab.press("f")
  grind(tab, 5)
  expect forecast_on(tab) == "Curve reached"
  grind(tab, 1)
  expect forecast_on(tab) == sixth
  tab.press("backspace")
  expect forecast_on(tab) == "Curve reached"
  grind(tab, 14)
  expect forecast_on(tab) == sixth
}

test "no spells, time or line on the chart are forecast from an unknown depth" {
  tab = open_bench()
  grind(tab, 10)
  measure(tab, "0.5")
  tab.press("s")
  grind(tab, 10)
  expect forecast_on(tab) == "Learning your pace"
  for _ in 0..3 { tab.press("s") }
  expect forecast_on(tab) == "Depth unknown" and tab.has_text(css(".forecast p"), "Enter a reading")
  expect tab.count(css(".forecast li, line.ahead")) == 0
  expect shown(tab, ".advice strong") == "Measure the depth"
  measure(tab, "0.7")
  expect forecast_on(tab) == "6 spells to go" and tab.count(css(".forecast li, line.ahead")) == 3
}

test "a forecast of over 500 spells gets a warning, and isn't called a stall" {
  (grit, warning) = each(
    ("80 grit", "This is very slow. Check the last reading, or try a coarser grit."),
    ("60 grit", "This is very slow. Check the last reading."),
  )
  tab = open_bench(depth: "0.479")
  tab.click(grit)
  grind(tab, 20)
  measure(tab, "0.499")
  expect headlines(tab) == "Keep going | 501 spells to go"
  expect shown(tab, ".advice .alert") == warning
  grind(tab, 1)
  expect shown(tab, ".advice .alert") == ""
}

test "a forecast of just 500 spells gets no warning" {
  tab = open_bench(depth: "0.48")
  grind(tab, 20)
  measure(tab, "0.5")
  expect forecast_on(tab) == "500 spells to go" and shown(tab, ".advice .alert") == ""
}

test "the warning of slow progress suggests no coarser grit if the kit has none" {
  tab = open_bench(depth: "0.479", toggled: ["60 grit"])
  grind(tab, 20)
  measure(tab, "0.499")
  expect forecast_on(tab) == "501 spells to go"
  expect shown(tab, ".advice .alert") == "This is very slow. Check the last reading."
}

test "the advice on a stall suggests a coarser grit only if the kit has one" {
  (is_flipped, depth, trouble) = each((false, "0.5", "deeper"), (true, "1.5", "flatter"))
  tab = open_bench(depth: depth)
  if is_flipped { tab.press("f") }
  grind(tab, 20)
  measure(tab, depth)
  advised = "Change your approach | It isn't getting {trouble}. Try a longer stroke"
  expect advice_on(tab) == "{advised} or a coarser grit."
  change_kit(tab, ["60 grit"])
  expect advice_on(tab) == "{advised}."
}

test "a sum that comes out even gives just that many spells, and then Probably there" {
  tab = open_bench()
  grind(tab, 15)
  measure(tab, "0.5")
  for (spells, wanted) in [(0, "15 spells to go"), (14, "1 spell to go"), (1, "Probably there")] {
    grind(tab, spells)
    expect shown(tab, ".forecast strong") == wanted
  }

  // She's there whatever she means to do next.
  tab.press("f")
  expect shown(tab, ".forecast strong") == "Probably there"
}

test "the pace isn't rounded for the forecast, though the table shows it rounded" {
  (spells, depth, wanted) = each(
    (6, "0.1", "54 spells to go | +16.7 µm"),
    (12, "0.001", "11,988 spells to go | +0.1 µm"),
    (7, "0.3", "17 spells to go | +42.9 µm"),
  )
  tab = open_bench()
  grind(tab, spells)
  measure(tab, depth)
  expect shown(tab, ".forecast strong, .paces tbody tr > :last-child") == wanted
}

test "the pace isn't rounded for the forecast when she's flattening" {
  tab = open_bench(depth: "1.3")
  tab.press("f")
  grind(tab, 6)
  measure(tab, "1.1")
  expect shown(tab, ".forecast strong") == "3 spells to go"
  grind(tab, 3)
  expect shown(tab, ".forecast strong") == "Probably there"
}
