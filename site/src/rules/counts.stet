// The spells from the curve to polish. They're only for show, and the advice never looks at them.
import ./forecast { Forecast }
import ./inspections
import ./journal { Entry }
import ./kit { Kit }
import ./runs { Run }
import ./setup { Grit }

const guessed_length = 30

// `this_grit` is none while the grit in use still has the curve to make.
pub data Counts { this_grit: Int?, finer_grits: Int, is_guess: Bool }

pub fn Counts.total(self) -> Int { (@this_grit else 0) + @finer_grits }

// The rule for the count with the grit in use.
spec fn left_with(grit: Grit, usual: Int, entries: [Entry], made: [Run]) -> Int {
  if inspections.is_vouched_for(entries, grit) { return 0 }
  done = if made.last() is some(latest) and latest.grit == grit { latest.spells } else { 0 }
  max(1, max(usual - done, inspections.spells_until_next(entries, grit)))
}

pub fn counts_under(
  shown: Forecast,
  entries: [Entry],
  made: [Run],
  grit: Grit,
  owned: Kit,
) -> Counts? {
  spec length = runs.usual_length(made) else 30
  spec finer = length * owned.count_finer_than(grit)
  spec own = if shown == :reached { left_with(grit, length, entries, made) } else { 0 }
  claim (result is not none) == (shown is :reached | :spells_left(_) and own + finer > 0)
  claim if result is some(counts) {
    counts.finer_grits == finer
      and (if shown == :reached { counts.this_grit == own } else { counts.this_grit is none })
      and counts.is_guess == made.all(run => run.length is none)
  }

  if shown is not :reached | :spells_left(_) { return none }
  learned = runs.usual_length(made)
  usual = learned else guessed_length
  counts = Counts {
    this_grit: if shown == :reached {
      spells_still_to_grind(grit, usual, entries, made)
    } else {
      none
    },
    finer_grits: usual * owned.count_finer_than(grit),
    is_guess: learned is none,
  }

  if counts.total() == 0 { none } else { counts }
}

fn spells_still_to_grind(grit: Grit, usual: Size, entries: [Entry], made: [Run]) -> Int {
  if inspections.has_cleared(entries, grit) { return 0 }
  done = if made.last() is some(latest) and latest.grit == grit { latest.spells } else { 0 }
  max(usual - done, max(1, inspections.spells_until_next(entries, grit)))
}
