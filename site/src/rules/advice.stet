// What to do next: carry on, flip the pieces, go finer, or stop and check.
import ./curve { Curve }
import ./forecast { Estimate }
import ./gauge { TrustedPaces }
import ./inspections
import ./journal { Entry }
import ./kit { Kit }
import ./latest
import ./paces { Pace }
import ./setup { Grit, Setup, Top }

const spells_to_learn = 6
const spells_between_readings = 20

// These are the spells that a side gets on top while the curve is being held.
const full_turn = 6
const short_turn = 3

pub type Aim = deepen | flatten
pub type Doubt = no_reading | new_setup | unknown_change | overdue | arriving | drifting

pub type Advice =
  | measure(Doubt)
  | keep_shaping(Aim)
  | flip_to(Aim)
  | stalled(Aim)
  | keep_smoothing(spells_until_inspection: Int)
  | flip_to_hold
  | inspect
  | go_finer(Grit)
  | polish

// The rule for going finer. A clean inspection has seen the surface that the glass still has, and
// the glass last measured the right shape.
spec fn is_due_to_go_finer(entries: [Entry], goal: Curve, grit: Grit) -> Bool {
  inspections.is_vouched_for(entries, grit) and latest.is_on_curve(entries, goal)
}

pub fn advise(
  entries: [Entry],
  goal: Curve,
  in_use: Setup,
  owned: Kit,
  trusted: TrustedPaces,
) -> Advice {
  spec moves_on = result is :go_finer(_) | :polish

  // Nothing finer is advised while an inspection that showed pits has no later one.
  claim if moves_on {
    every i in 0..entries.size {
      if entries[i].event is :inspection(seen) and seen.pits != :clean {
        any later in i + 1..entries.size { entries[later].event is :inspection(_) }
      }
    }
  }

  // She moves on only when that's due, and never while the curve may have moved unseen.
  claim if moves_on { is_due_to_go_finer(entries, goal, in_use.grit) }
  claim if moves_on { latest.blind_coarse_count(entries, trusted) == 0 }

  // Once it's due, all that can come first is a reading, and only if she has ground since the last.
  claim if is_due_to_go_finer(entries, goal, in_use.grit) {
    moves_on or (result is :measure(_) and not latest.spells_since(entries).is_empty())
  }

  // She never shapes the curve blind for long, and only measures while the depth is unknown.
  claim if result is :keep_shaping(_) | :flip_to(_) {
    latest.blind_spells(entries, trusted).size < 6
  }

  claim if latest.blind_coarse_count(entries, trusted) >= 6 { result is :measure(_) }

  depth = forecast.estimate_of(entries, trusted) else return :measure(:no_reading)
  if doubt_about(depth, goal, in_use.grit) is some(doubt) { return :measure(doubt) }
  match goal.standing(depth.measured) {
    :too_shallow => shape(:deepen, in_use, trusted)
    :too_deep => shape(:flatten, in_use, trusted)
    :on_curve if inspections.has_cleared(entries, in_use.grit) => move_on(in_use.grit, owned, depth)
    :on_curve => hold_curve(entries, depth, goal, in_use, trusted)
  }
}

pub proof fn shaping_leads_to_the_curve(
  entries: [Entry],
  goal: Curve,
  in_use: Setup,
  owned: Kit,
  trusted: TrustedPaces,
) {
  spec given = advise(entries, goal, in_use, owned, trusted)

  // She's never sent to deepen a hollow that measured too deep, or to flatten a shallow one.
  claim if given is :keep_shaping(aim) | :flip_to(aim) | :stalled(aim) {
    latest.reading(entries) is some(measured)
      and if aim == :deepen { measured < goal.depth() } else { measured > goal.depth() }
  }

  // Nor is she left with a side that works against that aim.
  claim if given is :keep_shaping(aim) | :flip_to(aim) {
    side = if given is :flip_to(_) { in_use.flipped() } else { in_use }
    effect = trusted.of(side)?.nanometers else (if side.top == :mirror { 1 } else { -1 })
    if aim == :deepen { effect > 0 } else { effect < 0 }
  }
}

pub proof fn going_finer_follows_the_kit(
  entries: [Entry],
  goal: Curve,
  in_use: Setup,
  owned: Kit,
  trusted: TrustedPaces,
) {
  spec given = advise(entries, goal, in_use, owned, trusted)

  // She's never sent to a grit outside her kit, or past one that's in it.
  claim if given is :go_finer(next) { owned.has(next) and Int(next) > Int(in_use.grit) }
  claim if given is :go_finer(_) | :polish {
    every grit: Grit {
      if owned.has(grit) and Int(grit) > Int(in_use.grit) {
        given is :go_finer(next) and Int(next) <= Int(grit)
      }
    }
  }

  // Whatever her kit, she's never sent to polish a surface that's too coarse for it.
  claim if given == :polish { Int(in_use.grit) >= Int(Grit.micron_15) }
}

// Someone who flips when she's told to isn't told to flip straight back.
pub proof fn flips_settle(
  entries: [Entry],
  goal: Curve,
  in_use: Setup,
  owned: Kit,
  trusted: TrustedPaces,
) {
  claim if advise(entries, goal, in_use, owned, trusted) is :flip_to(_) | :flip_to_hold {
    advise(entries, goal, in_use.flipped(), owned, trusted) is not :flip_to(_) | :flip_to_hold
  }
}

fn doubt_about(depth: Estimate, goal: Curve, grit: Grit) -> Doubt? {
  measured = goal.standing(depth.measured)
  if goal.standing(depth.microns()) != measured {
    return if measured == :on_curve { :drifting } else { :arriving }
  }

  pace_matters = grit.shapes_curve or measured != :on_curve
  if pace_matters and depth.unlearned.size >= spells_to_learn {
    if depth.unlearned.all(used => used.top == depth.unlearned[0].top) { return :new_setup }

    // With both sides new a reading teaches no pace, but it can still save her from overshooting.
    if measured != :on_curve { return :unknown_change }
  }

  if depth.since.size >= spells_between_readings { return :overdue }
  if depth.has_lost_track() { :unknown_change } else { none }
}

fn shape(aim: Aim, in_use: Setup, trusted: TrustedPaces) -> Advice {
  if serves(in_use, aim, trusted) { return :keep_shaping(aim) }
  if serves(in_use.flipped(), aim, trusted) { :flip_to(aim) } else { :stalled(aim) }
}

// The rule of thumb stands for each side until that side has a pace to go by.
fn serves(candidate: Setup, aim: Aim, trusted: TrustedPaces) -> Bool {
  pace = trusted.of(candidate) else return (candidate.top == :mirror) == (aim == :deepen)
  if aim == :deepen { pace.nanometers > 0 } else { pace.nanometers < 0 }
}

fn hold_curve(
  entries: [Entry],
  depth: Estimate,
  goal: Curve,
  in_use: Setup,
  trusted: TrustedPaces,
) -> Advice {
  spells = inspections.spells_until_next(entries, in_use.grit)
  if spells <= 0 { return :inspect }
  is_flip_due = has_had_its_turn(entries, in_use, turn_length(in_use.top, depth, goal))
    or would_stray(depth, goal, trusted.of(in_use))
  is_flip_safe = not would_stray(depth, goal, trusted.of(in_use.flipped()))
  if is_flip_due and is_flip_safe { :flip_to_hold } else { :keep_smoothing(spells) }
}

fn move_on(grit: Grit, owned: Kit, depth: Estimate) -> Advice {
  if depth.is_unsure() { return :measure(:unknown_change) }
  if owned.next_finer(grit) is some(next) { :go_finer(next) } else { :polish }
}

// Whether one more spell at this pace would take the depth off the curve.
fn would_stray(depth: Estimate, goal: Curve, pace: Pace?) -> Bool {
  next = Estimate { ..depth, nanometers: depth.nanometers + (pace?.over(1) else 0) }
  goal.standing(next.microns()) != :on_curve
}

// With equal turns, the faster side would walk the depth to the edge of the tolerance, where the
// finest grits couldn't bring it back. So the side that leads away from the middle gets less.
fn turn_length(top: Top, depth: Estimate, goal: Curve) -> Size {
  excess = depth.microns() - goal.depth()
  leads_away = if top == :mirror { excess > 0 } else { excess < 0 }
  if leads_away { short_turn } else { full_turn }
}

fn has_had_its_turn(entries: [Entry], in_use: Setup, length: Size) -> Bool {
  spells = entries.filter_map(entry => entry.spell())
  if spells.size < length { return false }
  spells[spells.size - length..].all(used => used.grit == in_use.grit and used.top == in_use.top)
}
