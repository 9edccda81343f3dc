// What credit and paces have to be, for the claims to use. None of this is built into the page.
import ./credit { Credit, Stretch }
import ./journal { Entry }
import ./paces { Pace }
import ./setup { Setup, Top }

// The rule for credit. A stretch runs from a reading to the very next one. It credits each spell
// that's between the two, once, and no other. Those credits add up to the change in depth.
pub spec fn is_fairly_credited(stretch: Stretch, entries: [Entry]) -> Bool {
  if not (stretch.from < stretch.to < entries.size) { return false }
  :reading(before) = entries[stretch.from].event else return false
  :reading(after) = entries[stretch.to].event else return false
  between = entries[stretch.from + 1..stretch.to]

  between.all(entry => entry.event is not :reading(_))
    and stretch.credits.map(credit => credit.spell) == between.filter(entry => entry.is_spell())
    and (stretch.credits.is_empty()
      or stretch.credits.sum(credit => credit.nanometers) == (after - before) * 1000)
}

pub spec fn reading_count(entries: [Entry]) -> Int { entries.count(entry => entry.is_reading()) }

pub spec fn spells_credited_to(used: Setup, credits: [Credit]) -> Int {
  credits.count(credit => credit.spell.event == :spell(used))
}

pub spec fn earned_by(used: Setup, credits: [Credit]) -> Int {
  credits.sum(credit => if credit.spell.event == :spell(used) { credit.nanometers } else { 0 })
}

pub spec fn teaching(used: Setup, stretches: [Stretch]) -> [Stretch] {
  stretches.filter(stretch => stretch.teaches and spells_credited_to(used, stretch.credits) > 0)
}

// The rule for a pace. It's the credit of a set-up's own spells, and their number, over the last
// three stretches that taught it. It takes three such spells, and nothing else has any part in it.
// A stretch with just one set-up gives it the whole change between two readings.
pub spec fn pace_from(stretches: [Stretch], used: Setup) -> Pace? {
  taught = teaching(used, stretches)
  recent = taught[max(0, taught.size - 3)..]
  spells = recent.sum(stretch => spells_credited_to(used, stretch.credits))
  nanometers = recent.sum(stretch => earned_by(used, stretch.credits))
  if spells < 3 or (nanometers / spells).abs() > 50_000_000 { return none }

  // A claim's sums have no limit, and a Pace holds only what code can add up without a panic.
  Pace { nanometers: try Int.of(nanometers), spells: try Int.of(spells) }
}

// The rule for a pace that's acted on. It isn't rounded, but it counts as zero if it would round to
// zero and its credit is less than a micron.
pub spec fn acted_on(learned: Pace?) -> Pace? {
  pace = try learned
  is_nothing = pace.nanometers / pace.spells == 0 and pace.nanometers.abs() < 1000
  if is_nothing { Pace { ..pace, nanometers: 0 } } else { pace }
}

// The rule for a pace that shares out a stretch. It's in whole nanometers a spell.
pub spec fn in_whole_nanometers(learned: Pace?) -> Int? {
  pace = try learned
  pace.nanometers / pace.spells
}

// The rounded pace that each of a stretch's spells had, by the stretches before it.
pub spec fn rounded_paces_before(credits: [Credit], earlier: [Stretch]) -> [Int?] {
  credits.map(credit => if credit.spell.event is :spell(used) {
    in_whole_nanometers(pace_from(earlier, used))
  } else {
    none
  })
}

// The rule for sharing. Each spell gets its rounded pace, and the rest is split evenly among those
// that have none, or else among all. The first spell takes what's left after rounding.
pub spec fn is_shared_by(credits: [Credit], rounded_paces: [Int?]) -> Bool {
  rest = credits.sum(credit => credit.nanometers) - rounded_paces.sum(rounded => rounded else 0)
  newcomers = rounded_paces.count(rounded => rounded is none)
  rounded_paces.size == credits.size and every i in 1..credits.size {
    credits[i].nanometers == match rounded_paces[i] {
      none => rest / max(1, newcomers)
      some(rounded) => if newcomers > 0 { rounded } else { rounded + rest / credits.size }
    }
  }
}

pub spec fn has_new_side(top: Top, credits: [Credit], earlier: [Stretch]) -> Bool {
  credits.any(
    credit => credit.spell.event is :spell(used)
      and used.top == top
      and pace_from(earlier, used) is none
  )
}

// A stretch is shared out by the paces before it, and teaches unless both sides were new in it.
pub spec fn follows_from(stretch: Stretch, earlier: [Stretch]) -> Bool {
  is_shared_by(stretch.credits, rounded_paces_before(stretch.credits, earlier))
    and stretch.teaches
      == not (has_new_side(:mirror, stretch.credits, earlier)
        and has_new_side(:tool, stretch.credits, earlier))
}
