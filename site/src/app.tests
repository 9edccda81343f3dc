import test_tabs { css, open_tab, role }
import ./bench_helpers {
  headlines, measure, open_bench, open_saved, open_saved_text, press_keys, shown,
}
import ./rules/helpers { one_millimeter }
import ./rules/mirror { Mirror }
import ./rules/shelf { Shelf }

with test_tabs

test "the example in README.md runs as shown" {
  tab = open_tab("/")
  tab.type("Name", "Vega")
  tab.type("Diameter in mm", "160")
  tab.type("Focal ratio", "10")
  expect shown(tab, ".summary").ends_with("needs a hollow 1.000 mm deep, give or take 0.020 mm.")
  tab.click("Start grinding")
  expect shown(tab, ".forecast strong") == "Learning your pace"
  tab.press("space")
  expect shown(tab, ".count, .turn strong") == "1 | Turn 90° clockwise"
  for _ in 0..5 { tab.press("space") }
  expect shown(tab, ".advice strong") == "Measure the depth"
  press_keys(tab, ["d", "0", ".", "1", "2", "enter"])
  expect headlines(tab) == "Keep going | 44 spells to go"
}

test "the form works out the depth to aim for, and the mirror outlasts a reload" {
  tab = open_tab("/")
  tab.type("Name", " Vega ")
  tab.type("Diameter in mm", "200")
  tab.type("Focal ratio", "6")
  expect tab.texts(css(".summary"))
    == ["A focal length of 1200 mm needs a hollow 2.083 mm deep, give or take 0.041 mm."]
  tab.click("Start grinding")
  tab.reload()
  expect tab.texts(css("h1")) == ["Vega"]
}

test "the tolerance that she chooses is the one that's shown, and that the curve is judged by" {
  set_time_limit(120s)
  (percent, is_edited) = (each(1..=10), each(false, true))
  leeway = percent * 10
  tab = open_tab("/")
  tab.type("Diameter in mm", "160")
  tab.type("Focal ratio", "10")
  tab.type("Depth now in mm", "0.{1000 - leeway}")
  if is_edited {
    for button in ["Start grinding", "Your mirrors", "Edit My mirror"] { tab.click(button) }
  }

  tab.type("Tolerance in %", "{percent}")
  expect shown(tab, ".summary").ends_with("1.000 mm deep, give or take 0.{leeway.zero_pad(3)} mm.")
  for button in if is_edited { ["Save changes", "Close"] } else { ["Start grinding"] } {
    tab.click(button)
  }

  expect shown(tab, ".forecast strong") == "Curve reached"
  for (depth, is_reached) in [
    ("0.{999 - leeway}", false),
    ("1.{leeway.zero_pad(3)}", true),
    ("1.{(leeway + 1).zero_pad(3)}", false),
  ] {
    measure(tab, depth)
    expect (shown(tab, ".forecast strong") == "Curve reached") == is_reached
  }
}

test "at 10%, a mirror that starts at 0.899 mm hasn't reached a curve of 1.000 mm" {
  tab = open_bench(depth: "0.899", tolerance: "10")
  expect shown(tab, ".forecast strong") == "Learning your pace"
}

test "a mirror can't be started until each figure makes sense" {
  (field, typed, complaint) = each(
    ("Diameter in mm", "6", "Give a diameter"),
    ("Focal ratio", "", "Give a focal ratio"),
    ("Tolerance in %", "0", "Give a tolerance"),
    ("Depth now in mm", "-1", "Give a depth"),
  )
  tab = open_tab("/")
  tab.type(field, typed)
  expect tab.has_text(css(".summary"), complaint) and tab.is_disabled("Start grinding")
}

test "the page says so when it can't save" {
  tab = open_tab("/")
  tab.set_storage_full(true)
  tab.click("Start grinding")
  expect tab.has_text(role(:alert), "couldn't save")
}

test "the page says so when it can't read what was saved" {
  tab = open_saved_text("[damaged")
  expect tab.has_text(role(:alert), "couldn't be read")
}

test "what couldn't be read can be downloaded unchanged, and stays where it was" {
  damaged = each("[damaged", " \{\"mirrors\": [\"5 µm\",\r\n", `{"mirrors":[{"name":"Vega"}]}`)
  tab = open_saved_text(damaged)
  tab.reload()
  tab.click("Download the saved text")
  expect tab.downloads().map(file => file.text()) == [damaged]
  expect tab.stored(:unsent, "mirrors") == damaged
}

test "the bench fits a phone, with the key, the turn and the advice all in sight" {
  set_time_limit(120s)
  tab = open_tab("/")
  tab.resize(360, 740)
  expect not tab.overflows_horizontally(css("html"))
  tab.click(each("Start grinding", "Look around with an example"))
  expect not tab.overflows_horizontally(css("html"))
  expect tab.bounding_box("Your mirrors").y >= 0.0
  advice = tab.bounding_box(css(".advice strong"))
  expect advice.y + advice.height <= 740.0
}

test "a log of two thousand spells still takes a tap" {
  set_time_limit(120s)
  var long = Mirror("id", "Vega", one_millimeter, 0, Clock.now())
  for spell in 1..=2000 {
    long.record_spell(Clock.now())
    if spell % 20 == 0 { long.journal.record(:reading(spell / 4), Clock.now()) }
  }

  tab = open_saved(Shelf { mirrors: [long] })
  tab.press("space")
  expect tab.texts(css(".count, .forecast strong")) == ["2001", "1,999 spells to go"]
}

test "nothing that's pressed at random breaks the page" {
  set_time_limit(120s)
  tab = open_tab("/")
  tab.click(each("Start grinding", "Look around with an example"))
  tab.run_random_steps(80)
}
