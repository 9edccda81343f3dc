import test_tabs { BrowserTab, css, open_tab }
import ../bench_helpers { grind, likely_now, measure, open_bench, press_keys, shown }

with test_tabs

// At 50 µm a spell, that's 0.3 mm after six spells, with fourteen to go.
fn open_part_way() -> BrowserTab {
  tab = open_bench()
  grind(tab, 4)
  measure(tab, "0.2")
  grind(tab, 2)
  tab
}

fn attributes(tab: BrowserTab, selector: Str, names: Str) -> Text {
  names.words().list().map(name => tab.attribute(css(selector), name) else "").join(" ")
}

test "the hollow's figures and its shape come from the readings" {
  tab = open_part_way()
  expect shown(tab, ".hollow dd") == "0.200 mm | f/50.0 | 0.300 mm | f/33.3 | 1.000 mm | f/10.0"
  expect attributes(tab, ".intended", "d") == "M 10 16 q 190 112.0 380 0"
  expect attributes(tab, ".face", "d") == "M 10 16 q 190 22.4 380 0"
  expect shown(tab, "#detail-enter_depth") == "Last 0.200 mm"
  tab.press("f")
  grind(tab, 1)
  expect likely_now(tab) == "Unknown"
}

test "the chart runs through the readings, to now, and on to the forecast" {
  tab = open_part_way()
  expect shown(tab, ".across") == "0 | 5 | 10 | 15 | 20"
  expect shown(tab, ".up") == "0 | 0.2 | 0.4 | 0.6 | 0.8 | 1 | 1.2"
  expect attributes(tab, ".leg", "data-grit x1 y1 x2 y2") == "grit_80 0.0% 100.0% 20.0% 83.3%"
  expect attributes(tab, "circle.reading:last-of-type", "cx cy") == "20.0% 83.3%"
  expect attributes(tab, "line.estimated", "x1 y1 x2 y2") == "20.0% 83.3% 30.0% 75.0%"
  expect attributes(tab, "circle.now", "cx cy") == "30.0% 75.0%"
  expect attributes(tab, "line.ahead", "x1 y1 x2 y2") == "30.0% 75.0% 100.0% 16.7%"
  expect attributes(tab, "rect.band", "y height") == "15.0% 3.3%"
}

test "an unknown depth has no dot, and the chart still spans every spell" {
  tab = open_bench(depth: "1")
  tab.click("320 grit")
  grind(tab, 24)
  measure(tab, "1")
  tab.click("80 grit")
  grind(tab, 5)
  expect tab.count(css("circle.now, line.estimated, li.now")) == 3
  grind(tab, 1)
  expect shown(tab, ".forecast strong") == "Depth unknown"
  expect tab.count(css("circle.now, line.estimated, li.now")) == 0
  expect shown(tab, ".across") == "0 | 5 | 10 | 15 | 20 | 25 | 30"
}

test "the example mirror is well on its way" {
  tab = open_tab("/")
  tab.click("Look around with an example")
  expect tab.texts(css(".ladder small"))[..3] == ["37 spells", "50 spells", "0 spells"]
  expect tab.count(css("circle.reading")) == 8

  // It has 333 µm to go, at 420 µm in 30 spells.
  expect shown(tab, ".forecast strong") == "24 spells to go"
}

test "one step of the gauge the wrong way isn't carried on into the likely depth" {
  tab = open_bench(depth: "0.95")
  grind(tab, 3)
  measure(tab, "0.9")
  grind(tab, 5)
  expect likely_now(tab) == "Unknown"
}

test "the likely depth and the forecast allow for each stroke that was used since the reading" {
  tab = open_bench()
  grind(tab, 10)
  measure(tab, "0.3")
  tab.press("s")
  grind(tab, 5)
  measure(tab, "0.4")
  grind(tab, 3)
  press_keys(tab, ["s", "s", "s"])
  grind(tab, 2)
  expect likely_now(tab) == "0.520 mm"
  expect shown(tab, ".forecast strong, #detail-next_stroke") == "16 spells to go | Chordal"
  tab.press("s")
  expect shown(tab, ".forecast strong, #detail-next_stroke") == "24 spells to go | Long"
}

test "the likely depth goes up at just half a micron, since its pace isn't rounded" {
  tab = open_bench()
  grind(tab, 6)
  measure(tab, "0.001")
  grind(tab, 2)
  expect likely_now(tab) == "0.001 mm"
  grind(tab, 1)
  expect likely_now(tab) == "0.002 mm" and shown(tab, ".forecast strong") == "5,991 spells to go"
}
