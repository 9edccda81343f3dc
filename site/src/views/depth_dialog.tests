import test_tabs { css, role }
import ../bench_helpers { grind, measure, open_bench, shown }

with test_tabs

test "a reading can be entered on the pad alone" {
  tab = open_bench(depth: "0.1")
  grind(tab, 4)
  tab.click("Enter depth")
  expect shown(tab, ".remark") == "The last reading was 0.100 mm."
  for key in ["Erase", ".", "1", "9", "Erase", "8"] { tab.click(role(:button, key)) }
  expect shown(tab, ".remark") == "+0.080 mm over 4 spells."
  tab.click("Save reading")
  tab.press("d")
  expect tab.value("Depth in mm") == ""
  expect shown(tab, ".remark") == "The last reading was 0.180 mm."
}

test "a depth that makes no sense is refused, and the bench's keys rest while its dialog is open" {
  tab = open_bench()
  grind(tab, 2)
  tab.press("d")
  tab.type("Depth in mm", "1.2.3")
  tab.press("enter")
  expect tab.is_disabled("Save reading") and tab.has_text(css(".remark"), "Give a depth")
  tab.press_in(role(:button, "7"), "backspace")
  tab.type("Depth in mm", "0.3")
  tab.press("escape")
  expect shown(tab, ".count") == "2"
  tab.press("d")
  expect shown(tab, ".remark") == "The last reading was 0.000 mm."
}

test "a slipped decimal point and a reading with no spells before it are both questioned" {
  tab = open_bench()
  grind(tab, 4)
  measure(tab, "0.04")
  tab.press("d")
  tab.type("Depth in mm", "0.05")
  expect shown(tab, ".remark").starts_with("No spells lie between")
  tab.type("Depth in mm", "0.5")
  expect shown(tab, ".remark").starts_with("That's a big jump")
}

test "a big jump is questioned at a fine grit, even if it has no pace" {
  tab = open_bench(depth: "1")
  tab.click("320 grit")
  grind(tab, 3)
  measure(tab, "1")
  grind(tab, 1)
  tab.press("d")
  tab.type("Depth in mm", "1.4")
  expect shown(tab, ".remark").starts_with("That's a big jump")
}

test "holding the key that opens the depth dialog types nothing" {
  tab = open_bench()
  tab.key_down("d")
  tab.key_repeat("d")
  tab.key_up("d")
  tab.press("1")
  expect tab.value("Depth in mm") == "1"
}
