// Compares the runs and the counts with a plain model, which was written from the owner's words.
import random
import ./helpers { kit_with, mirror_of }
import ./journal { Event, Inspection, Pits }
import ./setup { Setup, Top }

type PlainRun { grit: Grit, began_on_curve: Bool, spells: Int = 0, clean_after: Int? = none }

type Model {
  runs: List<PlainRun> = [],
  is_on_curve: Bool = false,
  cleared: Grit? = none,
  look_after: Int = 10,
  since_look: List<Grit> = [],
}

fn Model.follow(edit self, event: Event) {
  match event {
    :reading(depth) => @is_on_curve = 980 <= depth <= 1020
    :spell(used) => {
      if @runs.last()?.grit != used.grit {
        @runs.push(PlainRun { grit: used.grit, began_on_curve: @is_on_curve })
      }

      @runs[@runs.size - 1].spells += 1
      @since_look.push(used.grit)
      if @cleared != used.grit { @cleared = none }
    }
    :inspection(seen) => {
      (@cleared, @since_look, @look_after) = (none, [], [10, 6, 12][Int(seen.pits)])
      if @runs.last()?.grit != seen.grit { return }
      edit run = @runs[@runs.size - 1]
      run.clean_after = if seen.pits == :clean { run.spells } else { none }
      if seen.pits == :clean { @cleared = seen.grit }
    }
  }
}

fn PlainRun.length(self) -> Int? {
  if @began_on_curve { @clean_after } else { none }
}

fn Model.counts(self, grit: Grit, owned: [Grit]) -> Counts {
  lengths = @runs.filter_map(run => run.length()).sorted()
  usual = if lengths.is_empty() {
    30
  } else {
    max(lengths[(lengths.size - 1) / 2], lengths[lengths.size / 2])
  }

  var left = usual
  if @runs.last() is some(latest) and latest.grit == grit { left -= latest.spells }
  left = max(left, @look_after - @since_look.count(used => used == grit))

  Counts {
    this_grit: if @cleared == grit { 0 } else { max(left, 1) },
    finer_grits: usual * owned.count(other => Int(other) > Int(grit)),
    is_guess: lengths.is_empty(),
  }
}

// Few grits, so that she often comes back to one.
const tried_grits = [Grit.grit_180, Grit.micron_25, Grit.micron_15, Grit.micron_3]

fn draw_event(grit: Grit, edit luck: random.Rng) -> Event {
  match luck.below(10) {
    0 => :reading([979, 980, 1000, 1020, 1021][luck.below(5)])
    1 => :inspection(Inspection { grit, pits: :clean })
    2 => :inspection(Inspection { grit: tried_grits[luck.below(4)], pits: Pits.all[luck.below(3)] })
    else => :spell(Setup { grit, top: Top.all[luck.below(2)] })
  }
}

test "after each entry of a random log, the runs and the counts are the model's" (seed: u64) {
  set_time_limit(120s)
  var luck = random.new(seed), model = Model {}, work = mirror_of([], Setup {})
  owned = Grit.all.filter(grit => grit == :micron_15 or luck.below(2) == 0)
  work.kit = kit_with(owned)
  for _ in 0..120 {
    if luck.below(10) == 0 { work.in_use.grit = tried_grits[luck.below(4)] }
    event = draw_event(work.in_use.grit, edit luck)
    work.journal.record(event, Moment.epoch())
    model.follow(event)

    seen = work.outlook()
    expect seen.runs.map(run => (run.grit, Int(run.spells), run.length.map(it => Int(it))))
      == model.runs.map(run => (run.grit, run.spells, run.length()))
    full = model.counts(work.in_use.grit, owned)
    wanted: Counts? = match seen.forecast {
      :reached if full.this_grit != 0 or full.finer_grits > 0 => full
      :spells_left(_) if full.finer_grits > 0 => Counts { ..full, this_grit: none }
      else => none
    }

    expect seen.counts == wanted
  }
}
