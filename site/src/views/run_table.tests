import test_tabs { css }
import ../bench_helpers { grind, inspect, open_bench, open_saved, runs_shown, shown }
import ../rules/helpers { with_runs }
import ../rules/shelf { Shelf }

with test_tabs

test "the runs are listed in order, and follow each entry that's removed or put back" {
  tab = open_bench(depth: "1")
  expect tab.is_visible("Your first spell will start a run.")
  tab.click("320 grit")
  grind(tab, 3)
  inspect(tab, "No leftover pits")
  grind(tab, 1)
  tab.click("60 grit")
  grind(tab, 2)
  expect runs_shown(tab) == ["320 grit, 4, 3", "60 grit, 2, None"]
  expect shown(tab, ".runs hgroup p").ends_with("The usual length is 3 spells.")

  (removed, first_run) = each(
    ("Spell 2 of 320 grit", "320 grit, 3, 2"),
    ("No leftover pits", "320 grit, 4, None"),
    ("Depth 1.000 mm", "320 grit, 4, None"),
  )
  tab.click("Remove {removed}")
  expect runs_shown(tab) == [first_run, "60 grit, 2, None"]
  tab.click("Put it back")
  expect runs_shown(tab) == ["320 grit, 4, 3", "60 grit, 2, None"]
}

test "a long list of runs goes on to another page" {
  tab = open_saved(Shelf { mirrors: [with_runs(26)] })
  expect runs_shown(tab).size == 25
  tab.click(css(`.runs [aria-label="Next page"]`))
  expect runs_shown(tab) == ["120 grit, 1, None"]
  tab.press("backspace")
  expect runs_shown(tab).size == 25
}

test "the footer of the runs stays while it has a page size to take back" {
  set_time_limit(120s)
  tab = open_bench()
  for run in 0..26 {
    tab.click(if run % 2 == 0 { "80 grit" } else { "120 grit" })
    grind(tab, 1)
  }

  tab.click(css(".runs .segmented button", text: "10"))
  for _ in 0..2 { tab.press("backspace") }
  expect shown(tab, ".runs .footer p") == "1–10 of 24"
  tab.click(css(".runs .segmented button", text: "25"))
  expect runs_shown(tab).size == 24 and tab.count(css(".runs .footer")) == 0
}
