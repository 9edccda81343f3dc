// The space bar counts a spell wherever she has strayed to.
import test_tabs { BrowserTab, css, role }
import ../bench_helpers { grind, open_bench, shown }

with test_tabs

fn entries_logged(tab: BrowserTab) -> List<Text> { tab.texts(css(".log tbody tr > :first-child")) }

test "no tap is lost after brushing a key that opens a dialog" {
  tab = open_bench()
  grind(tab, 3)
  tab.press(each("d", "p", "m", "?"))
  expect tab.count(role(:dialog)) == 1
  grind(tab, 4)
  expect shown(tab, ".count") == "7" and tab.count(role(:dialog)) == 0
  expect entries_logged(tab)
    == List.filled_by(7, i => "Spell {7 - i} of 80 grit") + ["Depth 0.000 mm"]
}
