// Where the depth probably is now, and how many more spells it needs.
import ./curve { Curve, Standing }
import ./gauge { TrustedPaces }
import ./journal { Entry, Microns, nanometers_per_micron }
import ./latest
import ./paces { Pace }
import ./setup { Grit, Setup, Top }

// This many coarse spells with no trusted pace could have taken the depth anywhere.
const spells_to_lose_track = 6

// A longer forecast than this more likely comes from a bad reading, or from too fine a grit.
const most_plausible_spells = 500

// The latest reading, moved on by the spells since then. `unlearned` has those among them that
// moved it by nothing, because they have no trusted pace.
pub data Estimate { measured: Microns, since: List<Setup>, unlearned: List<Setup>, nanometers: Int }

pub type Forecast =
  | unmeasured
  | learning     // The set-up in use has no pace yet that can be trusted.
  | not_closing  // Its pace is zero, or leads away from the curve.
  | spells_left(Int)
  | probably_there
  | reached
  | probably_drifted
  | depth_unknown  // It would be `spells_left` or `reached`, if the estimate could be relied on.

pub fn Forecast.is_very_slow(self) -> Bool {
  self is :spells_left(count) and count > most_plausible_spells
}

pub fn Estimate.microns(self) -> Int {
  (@nanometers + nanometers_per_micron / 2) / nanometers_per_micron
}

// Whether the spells that it leaves out could have moved the depth by much.
pub fn Estimate.is_unsure(self) -> Bool { @unlearned.any(used => used.grit.shapes_curve) }

pub fn Estimate.has_lost_track(self) -> Bool {
  claim result == (@unlearned.count(used => Int(used.grit) <= Int(Grit.grit_220)) >= 6)

  @unlearned.count(used => used.grit.shapes_curve) >= spells_to_lose_track
}

// Whether a new reading is so unlike the estimate that it may be a slip of the hand.
pub fn Estimate.is_far_from(self, reading: Int, goal: Curve) -> Bool {
  believable = if @is_unsure() { goal.depth() * 3 / 4 } else { goal.depth() / 4 }
  (reading - @microns()).abs() > believable
}

// Whether `count` is the fewest spells that close the gap, from either side. The gap is multiplied
// by the pace's spells, so that nothing is divided.
spec fn just_closes(count: Int, gap: Int, pace: Pace) -> Bool {
  (scaled_gap, change) = (gap * pace.spells, pace.nanometers)
  if gap > 0 {
    change > 0 and (count - 1) * change < scaled_gap <= count * change
  } else {
    gap < 0 and change < 0 and count * change <= scaled_gap < (count - 1) * change
  }
}

// Whether `count` more spells do that. The gap has lost what `done` such spells made, which is
// added back so that its rounding has no part in the count.
spec fn just_finishes(count: Int, gap: Int, done: Int, pace: Pace) -> Bool {
  count >= 1
    and gap * pace.nanometers > 0
    and just_closes(done + count, gap + pace.nanometers * done / pace.spells, pace)
}

proof fn flattening_mirrors_deepening(count: Int, gap: Int, done: Int, pace: Pace, gain: Pace) {
  require gain.nanometers == -pace.nanometers and gain.spells == pace.spells
  require just_finishes(count, -gap, done, gain)
  claim just_finishes(count, gap, done, pace)
}

// Whether the hollow is off the curve, and the side that usually mends that is doing so.
spec fn is_closing(measured: Standing, top: Top, gap: Int, pace: Pace) -> Bool {
  match top {
    :mirror => measured == :too_shallow and gap > 0 and pace.nanometers > 0
    :tool => measured == :too_deep and gap < 0 and pace.nanometers < 0
  }
}

pub fn estimate_of(entries: [Entry], trusted: TrustedPaces) -> Estimate? {
  spec spells = latest.spells_since(entries)
  claim result?.measured == latest.reading(entries)
  claim if result is some(depth) {
    depth.since == spells
      and depth.unlearned == latest.blind_spells(entries, trusted)
      and depth.nanometers == max(0, depth.measured * 1000 + trusted.spec_moved_by(spells))
  }

  position = try entries.find_last_where(entry => entry.is_reading())
  measured = try entries[position].depth()
  since = entries[position..].filter_map(entry => entry.spell())

  Estimate {
    measured,
    since,
    unlearned: since.filter(used => trusted.of(used) is none),
    nanometers: max(0, measured * nanometers_per_micron + trusted.moved_by(since)),
  }
}

pub fn forecast_of(
  goal: Curve,
  estimate: Estimate?,
  in_use: Setup,
  trusted: TrustedPaces,
) -> Forecast {
  // Only a real reading can say that the curve is reached.
  claim if result == :reached {
    estimate is some(depth) and goal.standing(depth.measured) == :on_curve
  }

  claim if result is :spells_left(_) {
    estimate is some(depth) and goal.standing(depth.measured) != :on_curve
  }

  // "Probably there" comes just when the estimate has got to the curve from a reading that's off
  // it.
  claim (result == :probably_there)
    == (estimate is some(depth) and match goal.standing(depth.measured) {
      :too_shallow => depth.nanometers >= goal.depth() * 1000
      :too_deep => depth.nanometers <= goal.depth() * 1000
      :on_curve => false
    })

  claim if result is :reached | :spells_left(_) | :depth_unknown {
    estimate is some(depth) and (result == :depth_unknown) == depth.has_lost_track()
  }

  // The count is right, and there is one whenever she's closing the gap from a depth that's known.
  claim if estimate is some(depth) and trusted.of(in_use) is some(pace) {
    gap = goal.depth() * 1000 - depth.nanometers
    done = depth.since.count(used => used == in_use)
    match result {
      :spells_left(count) => just_finishes(count, gap, done, pace)
      :depth_unknown => true
      else => not is_closing(goal.standing(depth.measured), in_use.top, gap, pace)
    }
  } else {
    result is not :spells_left(_)
  }

  depth = estimate else return :unmeasured
  pace = trusted.of(in_use)
  done = depth.since.count(used => used == in_use)
  gap = goal.depth() * nanometers_per_micron - depth.nanometers
  expected: Forecast = match goal.standing(depth.measured) {
    :on_curve if goal.standing(depth.microns()) == :on_curve => :reached
    :on_curve => :probably_drifted
    :too_shallow => countdown(gap, done, pace)
    :too_deep => countdown(-gap, done, pace.map(it => reversed(it)))
  }

  if expected is :spells_left(count) and pace is some(losing) and gap < 0 {
    proof flattening_mirrors_deepening(count, gap, done, losing, reversed(losing))
  }

  if expected is :reached | :spells_left(_) and depth.has_lost_track() { return :depth_unknown }
  expected
}

fn reversed(pace: Pace) -> Pace { Pace { ..pace, nanometers: -pace.nanometers } }

// The gap and the gain are measured toward the curve. `done` is how many spells have been ground at
// that pace since the reading.
fn countdown(gap: Int, done: Size, gain: Pace?) -> Forecast {
  // The count is the fewest spells that close the gap.
  claim (result is :spells_left(_)) == (gap > 0 and gain is some(pace) and pace.nanometers > 0)
  claim if result is :spells_left(count) {
    gain is some(pace) and just_finishes(count, gap, done, pace)
  }

  if gap <= 0 { return :probably_there }
  pace = gain else return :learning
  if pace.nanometers <= 0 { return :not_closing }

  // Counting from the reading leaves only this one division, at the end.
  whole_gap = gap + pace.over(done)
  :spells_left((whole_gap * pace.spells).ceil_div(pace.nanometers) - done)
}

// What she'd get by hand from the latest reading and the number of spells since, at a pace that
// leads to the curve. Nothing is divided, so nothing is rounded.
pub spec fn is_as_by_hand(
  shown: Forecast,
  goal: Curve,
  depth: Estimate,
  pace: Pace,
  is_in_use: Bool,
) -> Bool {
  (gap, done) = ((goal.depth() - depth.measured) * 1000, depth.since.size)
  is_there = match goal.standing(depth.measured) {
    :too_shallow if pace.nanometers > 0 => done * pace.nanometers >= gap * pace.spells
    :too_deep if pace.nanometers < 0 => done * pace.nanometers <= gap * pace.spells
    else => return true
  }

  (shown == :probably_there) == is_there
    and if is_in_use and not is_there {
      shown is :spells_left(count) and just_closes(done + count, gap, pace)
    }
}

pub proof fn one_setup_is_as_by_hand(
  goal: Curve,
  depth: Estimate,
  in_use: Setup,
  trusted: TrustedPaces,
  used: Setup,
  pace: Pace,
) {
  require trusted.of(used) == pace and depth.since.all(spell => spell == used)
  require depth.unlearned.is_empty()
  require depth.nanometers
    == max(0, depth.measured * 1000 + pace.nanometers * depth.since.size / pace.spells)
  claim if forecast_of(goal, depth, in_use, trusted) returns shown {
    is_as_by_hand(shown, goal, depth, pace, used == in_use)
  }

  // A gap is a whole number of nanometers, so rounding what the spells made can't hide its closing.
  (gap, made) = ((goal.depth() - depth.measured) * 1000, pace.nanometers * depth.since.size)
  prove if gap > 0 and made >= 0 { (made / pace.spells >= gap) == (made >= gap * pace.spells) }

  // The same holds when she's flattening, since the rounding is toward zero.
  prove if gap < 0 and made <= 0 { (made / pace.spells <= gap) == (made <= gap * pace.spells) }
}
