// One mirror, and all that follows from its journal.
import json { Json }
import ./advice { Advice }
import ./counts { Counts }
import ./credit { Progress }
import ./curve { Curve }
import ./fairness { acted_on, pace_from }
import ./forecast { Estimate, Forecast }
import ./gauge { TrustedPaces }
import ./inspections
import ./journal { Journal, Microns }
import ./kit { Kit, usual_kit }
import ./latest
import ./runs { Run }
import ./setup { Grit, Setup }

const spells_between_backups = 50

pub data Mirror {
  id: Text,
  name: Text,
  goal: Curve,
  in_use: Setup,
  journal: Journal,
  spells_at_backup: Size = 0,  // This is zero until it's first backed up.
  kit: Kit = usual_kit,
}

pub Mirror is Json

pub data Outlook {
  progress: Progress,
  trusted: TrustedPaces,
  estimate: Estimate?,
  forecast: Forecast,
  advice: Advice,
  runs: List<Run>,
  counts: Counts?,
}

// The depth that it starts with is its first reading.
pub fn Mirror.new(
  id: Str,
  name: Str,
  goal: Curve,
  depth: Microns,
  now: Moment,
  kit: Kit = usual_kit,
) -> Mirror {
  claim result.kit == kit and result.in_use.grit == kit.first_grit()

  var begun = Journal()
  begun.record(:reading(depth), now)
  Mirror { id, name, goal, in_use: Setup { grit: kit.first_grit() }, journal: begun, kit }
}

pub fn Mirror.record_spell(edit self, now: Moment) { @journal.record(:spell(@in_use), now) }

pub fn Mirror.redesign(edit self, name: Str, goal: Curve, kit: Kit) {
  // The log and the set-up in use stay as they were, even if its grit has left the kit.
  claim identical(self, Mirror { ..old self, name, goal, kit })

  (@name, @goal, @kit) = (name, goal, kit)
}

// A grit outside the kit stays on the bench while it's in use or has spells.
pub fn Mirror.grits_on_bench(self) -> List<Grit> {
  claim every grit: Grit {
    result.has(grit) == (@kit.has(grit) or grit == @in_use.grit or @journal.stage_count(grit) > 0)
  }

  Grit.all.filter(grit => @kit.has(grit) or grit == @in_use.grit or @journal.stage_count(grit) > 0)
}

pub fn Mirror.is_due_for_backup(self) -> Bool {
  @journal.spell_count() - @spells_at_backup >= spells_between_backups
}

// The estimate as it was at that point in the log, by the paces that had been learned then.
pub fn Mirror.estimate_before(self, position: Size) -> Estimate? {
  require position <= @journal.entries.size

  // It starts from the reading before that point, and counts only the spells between the two.
  spec past = @journal.entries[..position]
  claim result?.measured == latest.reading(past)
  claim if result is some(depth) { depth.since == latest.spells_since(past) }

  entries = @journal.entries[..position]
  forecast.estimate_of(entries, TrustedPaces(credit.progress_of(entries), entries, @goal))
}

pub fn Mirror.outlook(self) -> Outlook {
  // The brief's second rule, on the very value that the page shows: "A finer grit is never advised
  // while the latest inspection shows leftover pits."
  claim if @journal.entries.find_last_where(entry => entry.event is :inspection(_)) is some(look)
      and @journal.entries[look].event is :inspection(seen)
      and seen.pits != :clean {
    result.advice is not :go_finer(_) | :polish
  }

  // It acts on the paces that the journal teaches, and on no others.
  claim identical(result.progress, credit.progress_of(@journal.entries))
  claim every used: Setup {
    result.trusted.keeps(used, acted_on(pace_from(result.progress.stretches, used)))
  }

  // Each other part is one function's answer for this mirror, so that function's claims hold of it.
  claim result.estimate == forecast.estimate_of(@journal.entries, result.trusted)
  claim result.forecast == forecast.forecast_of(@goal, result.estimate, @in_use, result.trusted)
  claim result.advice == advice.advise(@journal.entries, @goal, @in_use, @kit, result.trusted)
  claim result.runs == runs.runs_in(@journal.entries, @goal)
  claim result.counts
    == counts.counts_under(result.forecast, @journal.entries, result.runs, @in_use.grit, @kit)

  entries = @journal.entries
  progress = credit.progress_of(entries)
  trusted = TrustedPaces(progress, entries, @goal)
  estimate = forecast.estimate_of(entries, trusted)

  expected = forecast.forecast_of(@goal, estimate, @in_use, trusted)
  given = advice.advise(entries, @goal, @in_use, @kit, trusted)
  made = runs.runs_in(entries, @goal)

  Outlook {
    forecast: expected,
    advice: given,
    counts: counts.counts_under(expected, entries, made, @in_use.grit, @kit),
    runs: made,
    estimate,
    trusted,
    progress,
  }
}

// She's never told that she's there, or how far off, when the depth could be anything. She's told
// to measure it.
pub proof fn unknown_depth_gets_no_forecast(work: Mirror) {
  claim if work.outlook() returns seen and seen.forecast is :reached | :spells_left(_) {
    latest.blind_coarse_count(work.journal.entries, seen.trusted) < 6
  }

  claim if work.outlook() returns seen and seen.forecast == :depth_unknown {
    latest.blind_coarse_count(work.journal.entries, seen.trusted) >= 6
      and seen.advice is :measure(_)
  }
}

pub proof fn only_an_inspection_finishes_a_grit(work: Mirror) {
  // Until one does, there's always a spell left to grind.
  claim if work.outlook() returns seen
      and seen.forecast == :reached
      and not inspections.is_vouched_for(work.journal.entries, work.in_use.grit) {
    seen.counts is some(left) and left.this_grit is some(spells) and spells >= 1
  }

  // She isn't told to move on beside a count that says to stay.
  claim if work.outlook() returns seen
      and seen.advice is :go_finer(_) | :polish
      and seen.counts is some(left) {
    left.this_grit == 0
  }
}

// With one set-up since the latest reading, the forecast is what she'd get by hand. That's for any
// pace that leads to the curve and moved a gauge, if it's trusted or follows the rule of thumb.
pub proof fn forecast_is_as_by_hand(work: Mirror, used: Setup) {
  claim if work.outlook() returns seen
      and seen.estimate is some(depth)
      and depth.since.all(spell => spell == used)
      and pace_from(seen.progress.stretches, used) is some(pace) {
    is_usual = (used.top == :mirror) == (pace.nanometers > 0)
    if pace.nanometers.abs() >= 1000 and (is_usual or seen.trusted.of(used) is not none) {
      forecast.is_as_by_hand(seen.forecast, work.goal, depth, pace, used == work.in_use)
    }
  }

  if work.outlook() returns seen
      and seen.estimate is some(depth)
      and depth.since.all(spell => spell == used)
      and seen.trusted.of(used) is some(pace) {
    gauge.one_setup_moves_by_its_pace(seen.trusted, depth.since, used)
    forecast.one_setup_is_as_by_hand(work.goal, depth, work.in_use, seen.trusted, used, pace)
  }
}

// The brief's third rule: "Removing a mistaken tap changes that stage's count by exactly one and
// refreshes the forecast." Journal.remove claims the count, and this claims the forecast.
pub proof fn outlook_is_never_stale(one: Mirror, other: Mirror) {
  require one.journal.entries == other.journal.entries
  require one.goal == other.goal and one.in_use == other.in_use and one.kit == other.kit
  claim identical(one.outlook(), other.outlook())
}

// A change of kit changes no pace, no estimate and no run, nor the forecast for the curve.
pub proof fn kit_changes_no_figure(one: Mirror, other: Mirror) {
  require one.journal.entries == other.journal.entries
  require one.goal == other.goal and one.in_use == other.in_use

  claim if one.outlook() returns before and other.outlook() returns after {
    identical(after, Outlook { ..before, advice: after.advice, counts: after.counts })
  }
}
