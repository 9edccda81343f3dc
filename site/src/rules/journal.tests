import random
import ./helpers { Step, journal_of, rough, smooth }

test "each stage counts only its own spells" {
  written = journal_of([:measure(0), :grind(3, rough), :inspect(:grit_80, :few), :grind(2, smooth)])
  expect Grit.all.map(grit => written.stage_count(grit)) == [0, 3, 2, 0, 0, 0, 0, 0, 0, 0, 0, 0]
  expect written.spell_count() == 5
}

test "removing the same tap twice takes away only one" {
  var written = journal_of([:grind(3, rough), :grind(2, smooth)])
  expect written.remove(1)?.id == 1
  expect written.remove(1) is none
  expect (written.stage_count(:grit_80), written.stage_count(:grit_120)) == (2, 2)
}

test "an entry that's put back, even twice, is where it was" (steps: List<Step>, id: u8) {
  before = journal_of(steps)
  var after = copy before
  removed = after.remove(id) else return
  after.restore(removed)
  after.restore(removed)
  expect after == before
}

test "a saved journal whose entries are out of order isn't read" {
  saved = json.encode(journal_of([:grind(2, rough)]))
  expect json.try_decode<Journal>(saved) is not none
  expect json.try_decode<Journal>(saved.replace(`"id":1`, `"id":0`)) is none
}

fn events_in(written: Journal) -> List<Event> { written.entries.map(entry => entry.event) }

test "a late reading comes after all else from its pause, and counts back over every grit" {
  first: List<Step> = [:measure(0), :grind(2, rough), :measure(50), :inspect(:grit_80, :few)]
  rest: List<Step> = [:grind(1, rough), :measure(90), :grind(2, smooth)]
  var written = journal_of(first + rest)
  for depth in [70, 60] { expect written.record_reading(depth, 3, Moment.epoch()) }
  expect events_in(written)
    == events_in(journal_of(first + [Step.measure(70), Step.measure(60)] + rest))
}

test "a reading can go back to before the first spell, and no further" {
  var written = journal_of([:grind(3, rough)])
  expect not written.record_reading(100, each(4, -1, Int.max_value()), Moment.epoch())
  expect written == journal_of([:grind(3, rough)])
  expect written.record_reading(100, 3, Moment.epoch())
  expect events_in(written) == events_in(journal_of([:measure(100), :grind(3, rough)]))
}

test "a saved journal isn't read if a late reading is out of place, or shares an id" {
  var written = journal_of([:grind(3, rough)])
  expect written.record_reading(100, 2, Moment.epoch())
  written.record(:spell(rough), Moment.epoch())
  saved = json.encode(written)
  expect json.try_decode<Journal>(saved) == written
  (right, wrong) = each((`"before":1`, `"before":2`), (`"id":3`, `"id":4`), (`"id":3`, `"id":1`))
  expect json.try_decode<Journal>(saved.replace(right, wrong)) is none
}

// The plain model has no ids, and only strikes out an entry that's removed.
data Line { event: Event, at: Moment, is_struck: Bool = false }

test "late readings, removals and putting back, in any order, agree with a plain list" (seed: u64) {
  var luck = random.new(seed), written = Journal(), lines = List<Line>(), removed = List<Entry>()
  for minute in 0..60 {
    at = Moment.epoch() + 1m * minute
    match luck.below(6) {
      0 | 1 => {
        event: Event = if luck.below(4) == 0 { :reading(minute) } else { :spell(rough) }
        written.record(event, at)
        lines.push(Line { event, at })
      }
      2 | 3 => {
        taps = List
          .filled_by(lines.size, i => i)
          .filter(i => lines[i].event is :spell(_) and not lines[i].is_struck)
        spells_ago = luck.below(taps.size + 1)
        expect written.record_reading(minute, spells_ago, at)
        position = if spells_ago == 0 { lines.size } else { taps[taps.size - spells_ago] }
        lines.insert(position, Line { event: :reading(minute), at })
      }
      4 => if written.remove(luck.below(minute + 1)) is some(entry) {
        for edit line in lines {
          if line.at == entry.at { line.is_struck = true }
        }

        removed.push(entry)
      }
      else => if not removed.is_empty() {
        entry = removed.remove(luck.below(removed.size))
        written.restore(entry)
        for edit line in lines {
          if line.at == entry.at { line.is_struck = false }
        }
      }
    }

    expect written.entries.map(entry => Line { event: entry.event, at: entry.at })
      == lines.filter(line => not line.is_struck)
  }

  expect json.try_decode<Journal>(json.encode(written)) == written
  expect json.try_decode<Journal>(json.encode(written.renumbered())).map(events_in)
    == events_in(written)
}
