import test_tabs { css, open_tab, role }

with test_tabs

test "the form works out the depth to aim for, and the mirror outlasts a reload" {
  tab = open_tab("/")
  tab.type("Name", " Vega ")
  tab.type("Diameter in mm", "200")
  tab.type("Focal ratio", "6")
  expect tab.texts(css(".summary"))
    == ["A focal length of 1200 mm needs a hollow 2.083 mm deep, give or take 0.041 mm."]
  tab.click("Start grinding")
  tab.reload()
  expect tab.texts(css("h1")) == ["Vega"]
}

test "a mirror can't be started until each figure makes sense" {
  (field, typed, complaint) = each(
    ("Diameter in mm", "6", "Give a diameter"),
    ("Focal ratio", "", "Give a focal ratio"),
    ("Tolerance in %", "0", "Give a tolerance"),
    ("Depth now in mm", "-1", "Give a depth"),
  )
  tab = open_tab("/")
  tab.type(field, typed)
  expect tab.has_text(css(".summary"), complaint) and tab.is_disabled("Start grinding")
}

test "the page says so when it can't save" {
  tab = open_tab("/")
  tab.set_storage_full(true)
  tab.click("Start grinding")
  expect tab.has_text(role(:alert), "couldn't save")
}

test "the page says so when it can't read what was saved" {
  tab = open_tab("/")
  tab.store(:unsent, "mirrors", "[damaged")
  expect tab.has_text(role(:alert), "couldn't be read")
}
