// One mirror, and all that follows from its journal.
import json { Json }
import ./advice { Advice }
import ./credit { Progress }
import ./curve { Curve }
import ./forecast { Estimate, Forecast }
import ./journal { Journal, Microns }
import ./setup { Setup }

pub data Mirror { id: Text, name: Text, goal: Curve, in_use: Setup, journal: Journal }
pub Mirror is Json

pub data Outlook { progress: Progress, estimate: Estimate?, forecast: Forecast, advice: Advice }

// The depth that it starts with is its first reading.
pub fn Mirror.new(id: Str, name: Str, goal: Curve, depth: Microns, now: Moment) -> Mirror {
  var begun = Journal()
  begun.record(:reading(depth), now)
  Mirror { id, name, goal, in_use: Setup {}, journal: begun }
}

pub fn Mirror.record_spell(edit self, now: Moment) { @journal.record(:spell(@in_use), now) }

pub fn Mirror.outlook(self) -> Outlook {
  // This is the brief's rule about pits, on the very value that the page shows.
  claim if @journal.entries.find_last_where(entry => entry.event is :inspection(_)) is some(latest)
      and @journal.entries[latest].event is :inspection(seen)
      and seen.pits != :clean {
    result.advice is not :go_finer(_) | :polish
  }

  // Going finer is advised only when it's due, and always then if every spell has been measured.
  spec is_due = advice.is_due_to_go_finer(@journal.entries, @goal, @in_use.grit)
  claim if result.advice is :go_finer(_) | :polish { is_due }
  claim if is_due and not advice.has_unmeasured_spell(@journal.entries) {
    result.advice is :go_finer(_) | :polish
  }

  entries = @journal.entries
  progress = credit.progress_of(entries)
  estimate = forecast.estimate_of(entries, progress.paces)

  Outlook {
    forecast: forecast.forecast_of(@goal, estimate, @in_use, progress.paces),
    advice: advice.advise(entries, @goal, @in_use, progress.paces),
    estimate,
    progress,
  }
}
