import test_tabs { css }
import ../bench_helpers { grind, measure, open_bench, shown }

with test_tabs

test "each set-up has its spells, its credit and its pace" {
  tab = open_bench()
  grind(tab, 4)
  measure(tab, "0.1")
  grind(tab, 2)
  tab.press("f")
  grind(tab, 4)
  measure(tab, "0.12")
  tab.press("s")
  grind(tab, 1)
  cells = tab.texts(css(".paces tbody tr > *")).filter(text => not text.is_empty())
  expect cells[..6] == ["80 grit", "Chordal", "Mirror on top", "6", "+150.0 µm", "+25.0 µm"]
  expect cells[6..12] == ["80 grit", "Chordal", "Tool on top", "4", "−30.0 µm", "−7.5 µm"]
  expect cells[12..]
    == ["80 grit In use", "Long", "Tool on top", "1", "Not measured", "Still learning"]
}

test "on a phone, where there are no headers, buttons sort the paces" {
  set_time_limit(120s)
  tab = open_bench()
  for spells in [2, 3, 1] {
    grind(tab, spells)
    tab.press("s")
  }

  expect tab.is_visible(css(".paces th")) and not tab.is_visible(css(".sort"))
  tab.resize(each(360, 768), 640)
  expect not tab.is_visible(css(".paces select"))
  for (pressed, order) in [
    ("Spells ascending", "1 | 2 | 3"),
    ("Spells descending", "3 | 2 | 1"),
    ("", "2 | 3 | 1"),
  ] {
    tab.click(css(".sort button", showing: "Spells"))
    expect shown(tab, ".sort [aria-pressed=true]") == pressed
    expect shown(tab, ".paces td[data-label=Spells]") == order
  }
}
