import test_tabs { css, open_tab }
import ../bench_helpers { inspect, open_bench, shown }

with test_tabs

test "each of the pits dialog's three keys records its own finding" {
  (key, finding) = each(("1", "No leftover pits"), ("2", "A few pits"), ("3", "Many pits"))
  tab = open_bench()
  tab.press("p")
  tab.press(key)
  expect shown(tab, "#detail-enter_pits") == "{finding} at 80 grit"
}

test "the space bar in the pits dialog counts a spell, and records no inspection" {
  tab = open_bench()
  tab.press("p")
  tab.press("space")
  expect shown(tab, "#detail-enter_pits") == "Not inspected yet" and shown(tab, ".count") == "1"
}

test "going finer over leftover pits has to be confirmed, but going coarser doesn't" {
  tab = open_bench()
  inspect(tab, "A few pits")
  tab.click("120 grit")
  tab.click("Stay with 80 grit")
  expect shown(tab, ".stage") == "spells with 80 grit"
  tab.click("120 grit")
  tab.press("space")
  expect shown(tab, "#stage-count span") == "0 | spells with 80 grit"
  tab.click("120 grit")
  tab.click("Go finer anyway")
  expect shown(tab, ".stage") == "spells with 120 grit"
  tab.click("60 grit")
  expect shown(tab, ".stage") == "spells with 60 grit"
}

test "going finer anyway keeps a flip that another tab made meanwhile" {
  tab = open_bench()
  inspect(tab, "A few pits")
  tab.click("120 grit")
  open_tab("/").press("f")
  tab.click("Go finer anyway")
  expect shown(tab, ".stage, #detail-flip") == "spells with 120 grit | Tool on top"
}

test "a double tap that opens the pits dialog doesn't also answer it" {
  tab = open_bench()
  tab.resize(390, 1900)
  tab.double_click("Enter pits")
  expect tab.bounding_box("Many pits").overlaps(tab.bounding_box(css(".key-row > :nth-child(2)")))
  tab.click("Cancel")
  expect shown(tab, "#detail-enter_pits") == "Not inspected yet"
}
