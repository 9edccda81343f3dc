import test_tabs { BrowserTab, css, open_tab, wait }
import ./bench_helpers { grind, inspect, measure, open_bench, open_bench_in_chromium, shown }

with test_tabs

test "the big key and the space bar each count one spell, and prompt a turn" {
  tab = open_bench()
  expect shown(tab, ".turn strong") == "Mark the mirror"
  tab.click("Spell done")
  expect shown(tab, "#stage-count span") == "1 | spell with 80 grit"
  expect shown(tab, ".turn strong") == "Turn 90° clockwise"
  grind(tab, 1)
  tab.reload()
  expect shown(tab, "#stage-count span") == "2 | spells with 80 grit"
  expect shown(tab, ".turn strong") == "Turn 60° clockwise"
}

test "the dial draws the turn that the words ask for" {
  tab = open_bench()
  grind(tab, 2)
  expect tab.has_text(css(".turn p"), "mark to 5 o'clock")
  expect shown(tab, ".wanted") == "5"
  expect tab.attribute(css(".arrow"), "d")?.starts_with("M 84.0 ") == true
  expect tab.attribute(css(".arrowhead"), "transform") == "rotate(150)"
  expect tab.attribute(css(".disk"), "style")?.contains("150deg") == true
}

test "a key that's held down acts once" {
  (key, count) = each(("space", "4"), ("backspace", "2"))
  tab = open_bench()
  grind(tab, 3)
  tab.key_down(key)
  tab.key_repeat(key)
  tab.key_repeat(key)
  tab.key_up(key)
  expect shown(tab, ".count") == count
}

test "the space bar counts a spell even if another key has the focus" {
  tab = open_bench_in_chromium()
  grind(tab, 3)
  tab.click("Remove last tap")
  tab.key_down("space")
  tab.key_repeat("space")
  tab.key_up("space")
  expect shown(tab, ".count") == "3"
}

test "a double tap is pointed out, and can be removed and put back" {
  tab = open_bench()
  grind(tab, 2)
  expect not tab.has_text(css(".spell-key"), "A slip?")
  tab.press("space")
  expect tab.has_text(css(".spell-key"), "A slip?")
  tab.press("backspace")
  expect shown(tab, ".count") == "2" and shown(tab, ".wanted") == "5"
  tab.click("Put it back")
  expect shown(tab, ".count") == "3"
}

test "Backspace passes over a reading and an inspection, and the tap goes back before them" {
  tab = open_bench()
  grind(tab, 5)
  measure(tab, "0.2")
  inspect(tab, "Many pits")
  tab.press("backspace")
  expect shown(tab, ".count, .forecast strong") == "4 | 16 spells to go"
  expect shown(tab, "#detail-enter_pits") == "Many pits at 80 grit"
  tab.press("space")
  tab.click("Put it back")
  expect shown(tab, ".count, .forecast strong") == "6 | 19 spells to go"
}

test "a dozen presses of Remove last tap remove a dozen taps" {
  set_time_limit(120s)
  tab = open_bench_in_chromium()
  expect tab.bounding_box("Remove last tap").height >= 100.0
  grind(tab, 13)
  for _ in 0..12 { tab.click("Remove last tap") }
  expect shown(tab, ".count") == "1"
}

test "however many taps are removed, the keys stay clear and each tap can be put back" {
  set_time_limit(120s)
  (width, height) = each((1280, 800), (768, 1024), (360, 740))
  tab = open_bench()
  tab.resize(width, height)
  grind(tab, 10)
  for _ in 0..10 {
    tab.press("backspace")
    notices = tab.bounding_box(css(".toasts"))
    expect tab.bounding_boxes(css(".spell-key, .keycap")).all(key => not key.overlaps(notices))
  }

  for count in 1..=10 {
    wait(600ms)
    tab.press("f8")
    tab.press("enter")
    expect shown(tab, ".count") == "{count}"
  }
}

test "there's no tap to remove before the first" {
  tab = open_bench()
  tab.press("backspace")
  expect shown(tab, ".count") == "0" and tab.is_disabled("Remove last tap")
  expect not tab.is_visible("Put it back")
}

test "two tabs keep one count" {
  first = open_bench()
  second = open_tab("/")
  for _ in 0..3 {
    first.press("space")
    second.press("space")
  }

  second.press("backspace")
  expect shown(first, ".count") == "5" and shown(second, ".count") == "5"
}

const changing_keys: List<Text> = [
  "Spell done", "Remove last tap", "Flip the pieces", "Change stroke", "120 grit",
]

fn bench_state(tab: BrowserTab) -> Text { shown(tab, ".ladder small, .stage, .key-row small") }

test "any two changes add up, even if the second is made before its tab has heard of the first" {
  set_time_limit(120s)
  (first, second) = (each(changing_keys), each(changing_keys))
  tab = open_bench()
  grind(tab, 2)
  before = tab.stored(:unsent, "mirrors")
  tab.click(first)
  between = tab.stored(:unsent, "mirrors")
  tab.click(second)
  wanted = bench_state(tab)

  tab.store(:unsent, "mirrors", before)
  tab.store(:unsent, "mirrors", between, is_heard: false)
  tab.click(second)
  expect bench_state(tab) == wanted
}

test "a spell counts toward the grit in use, and a removed one leaves the grit that it used" {
  tab = open_bench()
  grind(tab, 3)
  tab.click("120 grit")
  grind(tab, 2)
  expect shown(tab, "#stage-count span") == "2 | spells with 120 grit"

  // The turns carry on from the earlier grit, so this is the fifth.
  expect shown(tab, ".wanted") == "4"
  tab.click("80 grit")
  tab.press("backspace")
  expect tab.is_visible("Removed a spell from 120 grit.")
  expect tab.texts(css(".ladder small"))[..4] == ["0 spells", "3 spells", "1 spell", "0 spells"]
  expect shown(tab, ".ladder [aria-pressed=true] strong") == "80 grit"
  expect shown(tab, "#detail-remove_tap") == "4 spells in all"
}

test "the stroke and the side are changed by their keys, and remembered" {
  tab = open_bench()
  expect shown(tab, "#detail-flip, #detail-next_stroke") == "Mirror on top | Chordal"
  tab.press("f")
  tab.click("Change stroke")
  tab.reload()
  expect shown(tab, "#detail-flip, #detail-next_stroke") == "Tool on top | Long"
  expect tab.count(css(".turned-over")) == 1
  for key in ["s", "s", "s", "f"] { tab.press(key) }
  expect shown(tab, "#detail-flip, #detail-next_stroke") == "Mirror on top | Chordal"
}

test "the help lists the keys" {
  tab = open_bench()
  tab.press("?")
  expect tab.has_text(css("dl.shortcuts"), "Remove last tap")
}

test "taps made while the browser can't save are still counted, and are saved once it can" {
  tab = open_bench()
  tab.set_storage_full(true)
  grind(tab, 3)
  expect shown(tab, ".count") == "3"
  tab.set_storage_full(false)
  grind(tab, 1)
  tab.reload()
  expect shown(tab, ".count") == "4"
}
