// The advice and the forecast, in words.
import ./figures
import ./rules/advice { Advice, Doubt }
import ./rules/counts { Counts }
import ./rules/forecast { Forecast }
import ./rules/kit { Kit }
import ./rules/mirror { Mirror }
import ./rules/setup { Grit, Setup }
import ./rules/turns

pub data Words { headline: Text, detail: Text }

fn Words.new(headline: Str, detail: Str) -> Words { Words { headline, detail } }

pub fn of_advice(given: Advice, in_use: Setup, owned: Kit) -> Words {
  other_side = "Put the {in_use.flipped().top.name} on top"
  or_coarser = if owned.has_coarser_than(in_use.grit) { " or a coarser grit" } else { "" }
  match given {
    :measure(doubt) => Words("Measure the depth", reason_to_measure(doubt))
    :keep_shaping(:deepen) => Words("Keep going", "The hollow is still too shallow.")
    :keep_shaping(:flatten) =>
      Words("Keep going", "The hollow is too deep, and this should flatten it.")
    :flip_to(:deepen) => Words("Flip the pieces", "The hollow is too shallow. {other_side}.")
    :flip_to(:flatten) => Words("Flip the pieces", "The hollow is too deep. {other_side}.")
    :stalled(:deepen) =>
      Words("Change your approach", "It isn't getting deeper. Try a longer stroke{or_coarser}.")
    :stalled(:flatten) =>
      Words("Change your approach", "It isn't getting flatter. Try a longer stroke{or_coarser}.")
    :keep_smoothing(spells) => Words(
      "Keep going",
      "Smooth with one-third strokes, and inspect in {spells.with_noun("spell", "spells")}.",
    )
    :flip_to_hold => Words("Flip the pieces", "{other_side} for a while, to hold the curve.")
    :inspect => Words("Look for pits", "The curve is right. See whether the surface is even.")
    :go_finer(next) =>
      Words("Go finer", "No pits are left. Wash everything before you open the {next.label}.")
    :polish => Words("Ready to polish", "The finest grit has left no pits. The grinding is done.")
  }
}

pub fn about_missed_tolerance(leeway: Int) -> Text {
  "Your readings keep jumping over the tolerance of ±{figures.depth(leeway)}. "
    + "Use a finer gauge or shorter spells, or widen the tolerance under Your mirrors."
}

pub fn about_slow_progress(grit: Grit, owned: Kit) -> Text {
  remedy = if owned.has_coarser_than(grit) { ", or try a coarser grit" } else { "" }
  "This is very slow. Check the last reading{remedy}."
}

pub fn about_finer_grits(left: Counts) -> Text {
  hedge = if left.is_guess { ", at a guess" } else { "" }
  "Then {left.finer_grits.with_noun("spell", "spells")} for the finer grits{hedge}."
}

// What the voice says after a tap. It gives the advice only if that's more than to keep going.
pub fn spoken_prompt(current: Mirror) -> Text {
  count = current.journal.stage_count(current.in_use.grit)
  prompt = "Spell {count}. Turn to {turns.hour_after(current.journal.spell_count())} o'clock."
  given = current.outlook().advice
  if given is :keep_shaping(_) | :keep_smoothing(_) { return prompt }
  "{prompt} {of_advice(given, current.in_use, current.kit).headline}."
}

table reason_to_measure(doubt: Doubt) -> Str {
  :no_reading     => "There's no reading to start from."
  :new_setup      => "A reading now will show how fast this grit and stroke work."
  :unknown_change => "The latest spells have changed it by an unknown amount."
  :overdue        => "It's been a good many spells since the last reading."
  :arriving       => "You should be close to the curve, so check before you overshoot."
  :drifting       => "The latest spells may have moved it off the curve."
}

pub fn of_forecast(expected: Forecast, intended_depth: Int) -> Words {
  goal = figures.depth(intended_depth)
  match expected {
    :unmeasured =>
      Words("No forecast yet", "It takes two readings, with a few spells between them.")
    :learning =>
      Words("Learning your pace", "Grind at least three spells this way, and then enter the depth.")
    :not_closing =>
      Words("Not getting closer", "Grinding this way won't bring the hollow to {goal}.")
    :spells_left(spells) =>
      Words("{spells.with_noun("spell", "spells")} to go", "Until the hollow is {goal} deep.")
    :probably_there => Words("Probably there", "By your pace, the hollow has got to {goal}.")
    :reached => Words("Curve reached", "The last reading is within tolerance of {goal}.")
    :probably_drifted =>
      Words("Drifting off the curve", "By your pace, the hollow has moved away from {goal}.")
    :depth_unknown =>
      Words("Depth unknown", "The latest spells have no pace to go by. Enter a reading.")
  }
}
