import test_tabs { BrowserTab, css, role }
import ../bench_helpers { grind, inspect, measure, open_bench, shown }

with test_tabs

fn column(tab: BrowserTab, number: Int) -> Text {
  shown(tab, ".log tbody tr > :nth-child({number})")
}

test "the log shows that only the spells between two readings are credited" {
  tab = open_bench()
  grind(tab, 2)
  measure(tab, "0.05")
  tab.click("120 grit")
  tab.press("f")
  grind(tab, 1)
  expect column(tab, 1)
    == "Spell 1 of 120 grit | Depth 0.050 mm | Spell 2 of 80 grit | Spell 1 of 80 grit | Depth 0.000 mm"
  expect column(tab, 2).starts_with("Chordal, tool on top | Measured | Chordal, mirror on top")
  expect column(tab, 4) == "Not measured |  | +25.0 µm | +25.0 µm | "
}

test "removing an old tap changes its own stage by one, and putting it back undoes that" {
  tab = open_bench()
  grind(tab, 5)
  measure(tab, "0.2")
  grind(tab, 1)
  expect shown(tab, ".count, .forecast strong") == "6 | 19 spells to go"
  tab.click("Remove Spell 2 of 80 grit")
  expect shown(tab, ".count, .forecast strong") == "5 | 15 spells to go"
  tab.click("Put it back")
  expect shown(tab, ".count, .forecast strong") == "6 | 19 spells to go"
}

test "a double click doesn't also remove the row that moves up under the pointer" {
  tab = open_bench()
  grind(tab, 14)
  tab.double_click("Remove Spell 12 of 80 grit")
  expect shown(tab, ".count") == "13"
}

test "removing a clean inspection withdraws the advice to go finer" {
  tab = open_bench(depth: "1")
  grind(tab, 2)
  inspect(tab, "Many pits")
  inspect(tab, "No leftover pits")
  tab.click(role(:tab, "Inspections"))
  expect column(tab, 1) == "No leftover pits | Many pits"
    and shown(tab, ".advice strong") == "Go finer"
  tab.click("Remove No leftover pits")
  expect shown(tab, ".advice strong") == "Keep going"
}

test "with its only reading removed, the page asks for one" {
  tab = open_bench()
  grind(tab, 1)
  tab.click(role(:tab, "Readings"))
  tab.click("Remove Depth 0.000 mm")
  expect shown(tab, ".advice strong, .forecast strong") == "Measure the depth | No forecast yet"
  expect tab.has_text(css(".log"), "nothing here yet")
    and tab.is_visible("Enter a depth to see its shape.")
}

test "the space bar still counts while the table's page size has the focus" {
  tab = open_bench()
  grind(tab, 30)
  tab.press_in(css(".log select"), "space")
  expect shown(tab, ".count") == "31"
}

test "each of the log's tabs opens at its newest entries" {
  tab = open_bench()
  for depth in 11..=22 { measure(tab, "0.{depth}") }
  tab.click("Next page")
  expect column(tab, 1) == "Depth 0.120 mm | Depth 0.110 mm | Depth 0.000 mm"
  tab.click(role(:tab, "Readings"))
  expect column(tab, 1).starts_with("Depth 0.220 mm")
}
