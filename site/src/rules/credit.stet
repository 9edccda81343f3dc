// Decides which spells get the credit for each change in depth.
import ./fairness {
  earned_by, follows_from, has_new_side, in_whole_nanometers, is_fairly_credited, is_shared_by,
  pace_from, reading_count, rounded_paces_before, spells_credited_to, teaching,
}
import ./journal { Entry, Microns, nanometers_per_micron }
import ./paces { Pace, Paces }
import ./setup { Setup }

pub data Credit { spell: Entry, nanometers: Int }

// The work between one reading and the next. `from` and `to` are their positions in the journal,
// and `teaches` says whether the paces learn from it.
pub data Stretch { from: Size, to: Size, credits: List<Credit>, teaches: Bool }

pub data Progress { stretches: List<Stretch>, paces: Paces }

spec fn has_learned(learned: Paces, used: Setup, stretches: [Stretch]) -> Bool {
  (lessons, taught) = (learned.lessons(used), teaching(used, stretches))
  lessons.size == taught.size
    and every i in 0..lessons.size { is_pace_in(lessons[i], used, taught[i].credits) }
}

spec fn is_pace_in(pace: Pace, used: Setup, credits: [Credit]) -> Bool {
  pace.spells == spells_credited_to(used, credits) and pace.nanometers == earned_by(used, credits)
}

proof fn pace_follows_lessons(learned: Paces, used: Setup, stretches: [Stretch]) {
  require has_learned(learned, used, stretches)
  claim learned.spec_of(used) == pace_from(stretches, used)
}

pub fn progress_of(entries: [Entry]) -> Progress {
  // The brief's first rule: "Progress between two measurements is credited only to spells recorded
  // between them."
  claim every stretch in result.stretches { is_fairly_credited(stretch, entries) }

  // No pair of readings is left out, and none is credited twice.
  claim result.stretches.size == max(0, reading_count(entries) - 1)
  claim every i in 1..result.stretches.size {
    result.stretches[i - 1].to == result.stretches[i].from
  }

  // The paces come from those credits alone, so a spell outside the readings teaches nothing.
  claim every used: Setup {
    result.paces.spec_of(used) == pace_from(result.stretches, used)
  }

  // Nor can such a spell sway how a stretch is shared out, or whether it teaches.
  claim every i in 0..result.stretches.size {
    follows_from(result.stretches[i], result.stretches[..i])
  }

  var stretches = List<Stretch>(), learned = Paces()
  var previous: (Size, Microns)? = none
  for to, entry in entries {
    invariant every used: Setup { has_learned(learned, used, stretches) }
    invariant every i in 0..stretches.size { follows_from(stretches[i], stretches[..i]) }
    invariant match previous {
      none => stretches.is_empty() and reading_count(entries[..to]) == 0
      some((from, before)) => from < to
        and entries[from].depth() == before
        and (every i in from + 1..to { not entries[i].is_reading() })
        and (stretches.is_empty() or stretches[stretches.size - 1].to == from)
        and stretches.size == reading_count(entries[..to]) - 1
    }

    after = entry.depth() else continue
    if previous is some((from, before)) {
      spells = entries[from + 1..to].filter(other => other.is_spell())
      prove every used: Setup { learned.spec_of(used) == pace_from(stretches, used) } by {
        pace_follows_lessons(learned, used, stretches)
      }

      credits = share_out((after - before) * nanometers_per_micron, spells, learned)
      teaches = learned.can_learn_from(spells.filter_map(spell => spell.spell()))
      prove rounded_paces_before(credits, stretches)
        == spells.map(spell => spec_rounded_pace_of(spell, learned))
      prove teaches
        == not (has_new_side(:mirror, credits, stretches)
          and has_new_side(:tool, credits, stretches))
      if teaches { learn_from(credits, edit learned) }
      stretches.push(Stretch { from, to, credits, teaches })
    }

    previous = (to, after)
  }

  prove every used: Setup { learned.spec_of(used) == pace_from(stretches, used) } by {
    pace_follows_lessons(learned, used, stretches)
  }

  Progress { stretches, paces: learned }
}

fn learn_from(credits: [Credit], edit learned: Paces) {
  claim every used: Setup {
    (before, after) = ((old learned).lessons(used), learned.lessons(used))
    if spells_credited_to(used, credits) == 0 {
      after == before
    } else {
      after.size == before.size + 1
        and after[..before.size] == before
        and is_pace_in(after[before.size], used, credits)
    }
  }

  for used, lesson in paces_in(credits) { learned.learn(used, lesson) }
}

// What each set-up earned among these credits, and in how many spells.
pub fn paces_in(credits: [Credit]) -> Map<Setup, Pace> {
  claim every used: Setup {
    if result.get(used) is some(pace) {
      is_pace_in(pace, used, credits)
    } else {
      spells_credited_to(used, credits) == 0
    }
  }

  var found = Map<Setup, Pace>()
  for credit in credits {
    used = credit.spell.spell() else continue
    if edit found.get(used) is some(pace) {
      pace.spells += 1
      pace.nanometers += credit.nanometers
    } else {
      found[used] = Pace { nanometers: credit.nanometers, spells: 1 }
    }
  }

  found
}

// Equal shares would teach nothing true about a stretch in which the pieces were flipped. So each
// spell starts with its known pace, and what that leaves unexplained goes to the spells whose pace
// isn't known yet, or to all of them if there are none.
fn share_out(change: Int, spells: [Entry], learned: Paces) -> List<Credit> {
  claim result.map(credit => credit.spell) == spells
  claim spells.is_empty() or result.sum(credit => credit.nanometers) == change
  claim is_shared_by(result, spells.map(spell => spec_rounded_pace_of(spell, learned)))

  if spells.is_empty() { return [] }
  rounded_paces = spells.map(spell => rounded_pace_of(spell, learned))
  unexplained = change - rounded_paces.sum(rounded => rounded else 0)
  unknown = rounded_paces.count(rounded => rounded is none)
  var credits = List.filled_by(spells.size, i => {
    nanometers = match rounded_paces[i] {
      none => unexplained / unknown
      some(rounded) => if unknown > 0 { rounded } else { rounded + unexplained / spells.size }
    }

    Credit { spell: spells[i], nanometers }
  })

  lost_to_rounding = change - credits.sum(credit => credit.nanometers)
  credits[0].nanometers += lost_to_rounding
  credits
}

fn rounded_pace_of(spell: Entry, learned: Paces) -> Int? {
  claim result == spec_rounded_pace_of(spell, learned)

  learned.of(try spell.spell())?.rounded()
}

spec fn spec_rounded_pace_of(spell: Entry, learned: Paces) -> Int? {
  in_whole_nanometers(learned.spec_of(try spell.spell()))
}
