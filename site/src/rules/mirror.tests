// These tests put the rules together, with a make-believe maker who does just what she's advised.
import ./helpers { Step, journal_of, one_millimeter }
import ./journal { Inspection }
import ./setup { Grit }

// The glass as it really is. Each grit needs fifteen spells to clear the pits of the one before.
type Glass { nanometers: Int = 0, spells_with_grit: Int = 0 }

fn Glass.grind(edit self, used: Setup, vigor: Int) {
  cut = (vigor * 2000) >> Int(used.grit)
  @nanometers += if used.top == :mirror { cut } else { -cut * 2 / 3 }
  @spells_with_grit += 1
}

test "following the advice makes a finished mirror" {
  set_time_limit(120s)

  // These are the microns that a spell of 80 grit cuts, and the least that her gauge can show.
  (vigor, gauge_step) = (each(5..31), each(1..11))
  now = Moment.epoch()
  var work = Mirror("id", "Vega", one_millimeter, 0, now), glass = Glass {}
  for _ in 0..600 {
    match work.outlook().advice {
      :keep_shaping(_) | :keep_smoothing(_) => {
        glass.grind(work.in_use, vigor)
        work.record_spell(now)
      }
      :measure(_) => {
        steps = (glass.nanometers + gauge_step * 500) / (gauge_step * 1000)
        work.journal.record(:reading(steps * gauge_step), now)
      }
      :inspect => {
        pits: journal.Pits = if glass.spells_with_grit < 15 { :few } else { :clean }
        work.journal.record(:inspection(Inspection { grit: work.in_use.grit, pits }), now)
      }
      :flip_to(_) | :flip_to_hold => work.in_use = work.in_use.flipped()
      :go_finer(next) => (work.in_use.grit, glass.spells_with_grit) = (next, 0)
      :stalled(_) | :polish => break
    }
  }

  expect work.outlook().advice == :polish
  expect 975_000 <= glass.nanometers <= 1_025_000
  expect Grit.all[1..].all(grit => work.journal.stage_count(grit) >= 15)
}

test "a tap that's removed leaves no trace in the outlook" (steps: List<Step>, in_use: Setup) {
  before = Mirror {
    id: "id",
    name: "Vega",
    goal: one_millimeter,
    in_use,
    journal: journal_of(steps),
  }

  var after = copy before
  after.record_spell(Moment.epoch())
  _ = after.journal.remove(before.journal.entries.size)
  expect after.outlook() == before.outlook()
}
