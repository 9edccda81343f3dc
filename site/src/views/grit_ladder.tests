// The kit, from the mirror form to the bench.
import test_tabs { BrowserTab, css, open_tab, role }
import ../bench_helpers {
  change_kit, grind, grits_shown, inspect, measure, open_bench, open_bench_in_chromium, saved_shelf,
  shown, toggle_grits,
}
import ../rules/helpers { kit_with }

with test_tabs

const unusual_grits: List<Str> = ["180 grit", "25 µm", "12 µm", "3 µm"]

test "the form offers twelve grits, and starts with the usual eight" {
  tab = open_tab("/")
  grits = tab.texts(css(".kit label"))
  expect grits.join(", ")
    == "60 grit, 80 grit, 120 grit, 180 grit, 220 grit, 320 grit, 25 µm, 15 µm, 12 µm, 9 µm, 5 µm, 3 µm"
  expect grits.filter(grit => not tab.is_checked(role(:checkbox, grit))).join(", ")
    == unusual_grits.join(", ")
}

test "twelve grits fit a phone, with the advice still in sight, and larger screens too" {
  set_time_limit(120s)
  (width, height) = each((360, 740), (700, 1024), (1100, 800))
  tab = open_bench(toggled: unusual_grits)
  tab.resize(width, height)
  change_kit(tab, ["80 grit"])
  expect tab.count(css(".ladder button")) == 12 and not tab.overflows_horizontally(css("html"))
  for place in 1..=12 {
    button = css(".ladder button:nth-child({place})")
    expect not tab.overflows_horizontally(button) and tab.bounding_box(button).height >= 40.0
  }

  advice = tab.bounding_box(css(".advice strong"))
  expect tab.bounding_box("Your mirrors").y >= 0.0 and advice.y + advice.height <= F64(height)
}

test "the bench shows the kit, and starts with 80 grit or else the coarsest" {
  tab = open_bench(toggled: ["80 grit", "220 grit", "9 µm"])
  expect grits_shown(tab) == "60 grit | 120 grit | 320 grit | 15 µm | 5 µm"
  expect shown(tab, ".stage") == "spells with 60 grit"
}

test "a kit with nothing of 15 µm or finer is refused, and the form says why" {
  tab = open_tab("/")
  toggle_grits(tab, ["9 µm", "5 µm"])
  expect shown(tab, ".kit-problem") == "" and not tab.is_disabled("Start grinding")
  toggle_grits(tab, ["15 µm"])
  expect tab.has_text(css(".kit-problem"), "15 µm or finer") and tab.is_disabled("Start grinding")
  tab.press_in("Name", "enter")
  expect tab.is_visible("What are you making?")
}

test "changing the kit changes nothing else, and canceling doesn't change the kit" {
  tab = open_bench()
  grind(tab, 4)
  measure(tab, "0.2")
  inspect(tab, "Many pits")
  var wanted = saved_shelf(tab)
  figures = shown(tab, ".paces td, .log td, .stage, .count, .forecast strong")
  tab.press("m")
  tab.click("Edit Vega")
  toggle_grits(tab, ["220 grit"])
  tab.click("Cancel")
  tab.click("Close")
  expect saved_shelf(tab) == wanted

  change_kit(tab, ["60 grit", "80 grit", "120 grit", "15 µm"])
  wanted.mirrors[0].kit = kit_with([:grit_220, :grit_320, :micron_9, :micron_5])
  expect saved_shelf(tab) == wanted
  expect shown(tab, ".paces td, .log td, .stage, .count, .forecast strong") == figures
}

test "in the mirror form, Space ticks a grit and counts nothing" {
  tab = open_bench()
  tab.press("m")
  tab.click("Edit Vega")
  tab.press_in(role(:checkbox, "60 grit"), "space")
  expect not tab.is_checked(role(:checkbox, "60 grit")) and shown(tab, ".count") == "0"
}

test "a grit outside the kit is marked, and can be chosen, while it's in use or has spells" {
  tab = open_bench()
  grind(tab, 1)
  tab.click("120 grit")
  change_kit(tab, ["60 grit", "80 grit", "120 grit", "320 grit", "15 µm", "9 µm"])
  expect grits_shown(tab) == "80 grit | Outside kit | 120 grit | Outside kit | 220 grit | 5 µm"
  tab.click("80 grit")
  grind(tab, 1)
  expect shown(tab, "#stage-count span") == "2 | spells with 80 grit"
  expect grits_shown(tab) == "80 grit | Outside kit | 220 grit | 5 µm"
}

test "Space still counts when the grit that had the focus has left the bench" {
  set_time_limit(120s)
  tab = open_bench_in_chromium()
  grind(tab, 1)
  tab.click("120 grit")
  change_kit(tab, ["80 grit"])
  tab.focus("80 grit")
  tab.press("backspace")
  expect not tab.is_visible(role(:button, "80 grit"))
  grind(tab, 1)
  expect shown(tab, "#stage-count span") == "1 | spell with 120 grit"
}
