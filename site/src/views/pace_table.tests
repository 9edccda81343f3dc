import test_tabs { css }
import ../bench_helpers { grind, measure, open_bench }

with test_tabs

test "each set-up has its spells, its credit and its pace" {
  tab = open_bench()
  grind(tab, 4)
  measure(tab, "0.1")
  grind(tab, 2)
  tab.press("f")
  grind(tab, 4)
  measure(tab, "0.12")
  tab.press("s")
  grind(tab, 1)
  cells = tab.texts(css(".paces tbody tr > *")).filter(text => not text.is_empty())
  expect cells[..6] == ["80 grit", "Chordal", "Mirror on top", "6", "+150.0 µm", "+25.0 µm"]
  expect cells[6..12] == ["80 grit", "Chordal", "Tool on top", "4", "−30.0 µm", "−7.5 µm"]
  expect cells[12..]
    == ["80 grit In use", "Long", "Tool on top", "1", "Not measured", "Still learning"]
}
