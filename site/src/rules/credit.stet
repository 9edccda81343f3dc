// Decides which spells get the credit for each change in depth.
import ./fairness {
  earned_by, follows_from, has_new_side, is_fairly_credited, is_shared_by, pace_from, paces_before,
  readings_in, spells_with, teaching, totals_from,
}
import ./journal { Entry, Microns }
import ./paces { Pace, Paces, Tally }
import ./setup { Setup }

pub const nanometers_per_micron = 1000

pub data Credit { spell: Entry, nanometers: Int }

// The work between one reading and the next. `from` and `to` are their positions in the journal,
// and `teaches` says whether the paces learn from it.
pub data Stretch { from: Size, to: Size, credits: List<Credit>, teaches: Bool }

pub data Progress { stretches: List<Stretch>, paces: Paces }

spec fn has_learned(known: Paces, used: Setup, stretches: [Stretch]) -> Bool {
  (lessons, taught) = (known.lessons(used), teaching(used, stretches))
  lessons.size == taught.size
    and every i in 0..lessons.size { is_tally_of(lessons[i], used, taught[i].credits) }
}

spec fn is_tally_of(tally: Tally, used: Setup, credits: [Credit]) -> Bool {
  tally.spells == spells_with(used, credits) and tally.nanometers == earned_by(used, credits)
}

proof fn pace_follows_lessons(known: Paces, used: Setup, stretches: [Stretch]) {
  require has_learned(known, used, stretches)
  claim known.exact(used) == pace_from(stretches, used)
  claim known.totals(used) == totals_from(stretches, used)
}

pub fn progress_of(entries: [Entry]) -> Progress {
  claim every stretch in result.stretches { is_fairly_credited(stretch, entries) }

  // No pair of readings is left out, and none is credited twice.
  claim result.stretches.size == max(0, readings_in(entries) - 1)
  claim every i in 1..result.stretches.size {
    result.stretches[i - 1].to == result.stretches[i].from
  }

  // The paces come from those credits alone, so a spell outside the readings teaches nothing.
  claim every used: Setup {
    result.paces.exact(used) == pace_from(result.stretches, used)
  }

  claim every used: Setup {
    result.paces.totals(used) == totals_from(result.stretches, used)
  }

  // Nor can such a spell sway how a stretch is shared out, or whether it teaches.
  claim every i in 0..result.stretches.size {
    follows_from(result.stretches[i], result.stretches[..i])
  }

  var stretches = List<Stretch>(), learned = Paces()
  var previous: (Size, Microns)? = none
  for to, entry in entries {
    invariant every used: Setup { has_learned(learned, used, stretches) }
    invariant every i in 0..stretches.size { follows_from(stretches[i], stretches[..i]) }
    invariant match previous {
      none => stretches.is_empty() and readings_in(entries[..to]) == 0
      some((from, before)) => from < to
        and entries[from].depth() == before
        and (every i in from + 1..to { not entries[i].is_reading() })
        and (stretches.is_empty() or stretches[stretches.size - 1].to == from)
        and stretches.size == readings_in(entries[..to]) - 1
    }

    after = entry.depth() else continue
    if previous is some((from, before)) {
      spells = entries[from + 1..to].filter(other => other.is_spell())
      prove every used: Setup { learned.exact(used) == pace_from(stretches, used) } by {
        pace_follows_lessons(learned, used, stretches)
      }

      credits = share_out((after - before) * nanometers_per_micron, spells, learned)
      teaches = learned.can_learn_from(spells.filter_map(spell => spell.spell()))
      prove paces_before(credits, stretches) == spells.map(spell => exact_pace_of(spell, learned))
      prove teaches
        == not (has_new_side(:mirror, credits, stretches)
          and has_new_side(:tool, credits, stretches))
      if teaches { learn_from(credits, edit learned) }
      stretches.push(Stretch { from, to, credits, teaches })
    }

    previous = (to, after)
  }

  prove every used: Setup { learned.exact(used) == pace_from(stretches, used) } by {
    pace_follows_lessons(learned, used, stretches)
  }

  prove every used: Setup { learned.totals(used) == totals_from(stretches, used) } by {
    pace_follows_lessons(learned, used, stretches)
  }

  Progress { stretches, paces: learned }
}

fn learn_from(credits: [Credit], edit known: Paces) {
  claim every used: Setup {
    (before, after) = ((old known).lessons(used), known.lessons(used))
    if spells_with(used, credits) == 0 {
      after == before
    } else {
      after.size == before.size + 1
        and after[..before.size] == before
        and is_tally_of(after[before.size], used, credits)
    }
  }

  for used, tally in tallies_of(credits) { known.learn(used, tally) }
}

pub fn tallies_of(credits: [Credit]) -> Map<Setup, Tally> {
  claim every used: Setup {
    if result.get(used) is some(tally) {
      tally.spells > 0 and is_tally_of(tally, used, credits)
    } else {
      spells_with(used, credits) == 0
    }
  }

  var tallies = Map<Setup, Tally>()
  for credit in credits {
    used = credit.spell.spell() else continue
    edit tally = tallies.get_or_insert(used, Tally { spells: 0, nanometers: 0 })
    tally.spells += 1
    tally.nanometers += credit.nanometers
  }

  tallies
}

// Equal shares would teach nothing true about a stretch in which the pieces were flipped. So each
// spell starts with its known pace, and what that leaves unexplained goes to the spells whose pace
// isn't known yet, or to all of them if there are none.
fn share_out(change: Int, spells: [Entry], known: Paces) -> List<Credit> {
  claim result.map(credit => credit.spell) == spells
  claim spells.is_empty() or result.sum(credit => credit.nanometers) == change
  claim is_shared_by(result, spells.map(spell => exact_pace_of(spell, known)))

  if spells.is_empty() { return [] }
  unexplained = change - spells.sum(spell => pace_of(spell, known) else 0)
  unknown = spells.count(spell => pace_of(spell, known) is none)
  var credits = spells.map(spell => {
    nanometers = match pace_of(spell, known) {
      none => unexplained / unknown
      some(pace) => if unknown > 0 { pace } else { pace + unexplained / spells.size }
    }

    Credit { spell, nanometers }
  })

  lost_to_rounding = change - credits.sum(credit => credit.nanometers)
  credits[0].nanometers += lost_to_rounding
  credits
}

fn pace_of(spell: Entry, known: Paces) -> Pace? { known.of(try spell.spell()) }

spec fn exact_pace_of(spell: Entry, known: Paces) -> Int? { known.exact(try spell.spell()) }
