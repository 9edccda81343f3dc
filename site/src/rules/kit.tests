import ./helpers { kit_with }

expect kit_of([]) is none
expect kit_of([:grit_80, :grit_320, :micron_25]) is none
expect kit_of([:micron_15]) is not none

test "a mirror starts with 80 grit, or else the kit's coarsest" {
  expect usual_kit.first_grit() == :grit_80
  expect kit_with([:micron_9, :grit_120, :grit_60]).first_grit() == :grit_60
  expect kit_with([:micron_9]).first_grit() == :micron_9
}

test "a backup may list its kit in any order, and a grit twice" {
  listed = json.decode<Kit>(`{"grits":["micron_9","grit_220","micron_9","grit_120"]}`)
  expect listed.first_grit() == :grit_120
  expect listed.next_finer(:grit_60) == :grit_120 and listed.next_finer(:grit_220) == :micron_9
  expect listed.next_finer(each(Grit.micron_9, Grit.micron_5)) is none
  expect listed.has_coarser_than(:grit_220) and not listed.has_coarser_than(:grit_120)
}

test "a saved kit with nothing of 15 µm or finer isn't read" {
  expect json.try_decode<Kit>(each(`{"grits":[]}`, `{"grits":["grit_320"]}`)) is none
}
