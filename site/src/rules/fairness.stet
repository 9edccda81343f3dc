// What credit and paces have to be, for the claims to use. None of this is built into the page.
import ./credit { Credit, Stretch }
import ./journal { Entry }
import ./setup { Setup, Top }

// The rule for credit. A stretch runs from a reading to the very next one. It credits each spell
// that's between the two, once, and no other. Those credits add up to the change in depth.
pub spec fn is_fairly_credited(stretch: Stretch, entries: [Entry]) -> Bool {
  if not (stretch.from < stretch.to < entries.size) { return false }
  :reading(before) = entries[stretch.from].event else return false
  :reading(after) = entries[stretch.to].event else return false
  between = entries[stretch.from + 1..stretch.to]

  between.all(entry => entry.event is not :reading(_))
    and stretch.credits.map(credit => credit.spell) == between.filter(entry => entry.is_spell())
    and (stretch.credits.is_empty()
      or stretch.credits.sum(credit => credit.nanometers) == (after - before) * 1000)
}

pub spec fn readings_in(entries: [Entry]) -> Int { entries.count(entry => entry.is_reading()) }

pub spec fn spells_with(used: Setup, credits: [Credit]) -> Int {
  credits.count(credit => credit.spell.event == :spell(used))
}

pub spec fn earned_by(used: Setup, credits: [Credit]) -> Int {
  credits.sum(credit => if credit.spell.event == :spell(used) { credit.nanometers } else { 0 })
}

pub spec fn teaching(used: Setup, stretches: [Stretch]) -> [Stretch] {
  stretches.filter(stretch => stretch.teaches and spells_with(used, stretch.credits) > 0)
}

// The rule for a pace. It's the average credit of a set-up's own spells, over the last three
// stretches that taught it. It takes three such spells, and nothing else has any part in it.
pub spec fn pace_from(stretches: [Stretch], used: Setup) -> Int? {
  taught = teaching(used, stretches)
  recent = taught[max(0, taught.size - 3)..]
  spells = recent.sum(stretch => spells_with(used, stretch.credits))
  if spells < 3 { return none }
  pace = recent.sum(stretch => earned_by(used, stretch.credits)) / spells
  if -50_000_000 <= pace <= 50_000_000 { pace } else { none }
}

// The nanometers and the spells that such a pace is the average of. A stretch with just one set-up
// gives it the whole change between two readings.
pub spec fn totals_from(stretches: [Stretch], used: Setup) -> (Int, Int) {
  taught = teaching(used, stretches)
  recent = taught[max(0, taught.size - 3)..]
  (
    recent.sum(stretch => earned_by(used, stretch.credits)),
    recent.sum(stretch => spells_with(used, stretch.credits)),
  )
}

// The rule for a pace that's acted on. It's those totals, undivided, unless the pace rounds to zero
// and they come to less than a micron.
pub spec fn unrounded(pace: Int?, totals: (Int, Int)) -> (Int, Int)? {
  if (try pace) == 0 and totals.0.abs() < 1000 { (0, totals.1) } else { totals }
}

pub spec fn rate_from(stretches: [Stretch], used: Setup) -> (Int, Int)? {
  unrounded(pace_from(stretches, used), totals_from(stretches, used))
}

// The pace that each of a stretch's spells had, by the stretches before it.
pub spec fn paces_before(credits: [Credit], earlier: [Stretch]) -> [Int?] {
  credits.map(credit => if credit.spell.event is :spell(used) {
    pace_from(earlier, used)
  } else {
    none
  })
}

// The rule for sharing. Each spell gets its pace, and the rest is split evenly among those that
// have none, or else among all. The first spell takes what's left after rounding.
pub spec fn is_shared_by(credits: [Credit], usual: [Int?]) -> Bool {
  rest = credits.sum(credit => credit.nanometers) - usual.sum(pace => pace else 0)
  newcomers = usual.count(pace => pace is none)
  usual.size == credits.size and every i in 1..credits.size {
    credits[i].nanometers == match usual[i] {
      none => rest / max(1, newcomers)
      some(pace) => if newcomers > 0 { pace } else { pace + rest / credits.size }
    }
  }
}

pub spec fn has_new_side(top: Top, credits: [Credit], earlier: [Stretch]) -> Bool {
  credits.any(
    credit => credit.spell.event is :spell(used)
      and used.top == top
      and pace_from(earlier, used) is none
  )
}

// A stretch is shared out by the paces before it, and teaches unless both sides were new in it.
pub spec fn follows_from(stretch: Stretch, earlier: [Stretch]) -> Bool {
  is_shared_by(stretch.credits, paces_before(stretch.credits, earlier))
    and stretch.teaches
      == not (has_new_side(:mirror, stretch.credits, earlier)
        and has_new_side(:tool, stretch.credits, earlier))
}
