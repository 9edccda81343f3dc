import ./helpers { Step, journal_of, rough, smooth }

test "each stage counts only its own spells" {
  written = journal_of([:measure(0), :grind(3, rough), :inspect(:grit_80, :few), :grind(2, smooth)])
  expect Grit.all.map(grit => written.stage_count(grit)) == [0, 3, 2, 0, 0, 0, 0, 0, 0, 0, 0, 0]
  expect written.spell_count() == 5
}

test "removing the same tap twice takes away only one" {
  var written = journal_of([:grind(3, rough), :grind(2, smooth)])
  expect written.remove(1)?.id == 1
  expect written.remove(1) is none
  expect (written.stage_count(:grit_80), written.stage_count(:grit_120)) == (2, 2)
}

test "an entry that's put back, even twice, is where it was" (steps: List<Step>, id: u8) {
  before = journal_of(steps)
  var after = copy before
  removed = after.remove(id) else return
  after.restore(removed)
  after.restore(removed)
  expect after == before
}

test "a saved journal whose entries are out of order isn't read" {
  saved = json.encode(journal_of([:grind(2, rough)]))
  expect json.try_decode<Journal>(saved) is not none
  expect json.try_decode<Journal>(saved.replace(`"id":1`, `"id":0`)) is none
}
