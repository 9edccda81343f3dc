// Where the depth probably is now, and how many more spells it needs.
import ./credit { nanometers_per_micron }
import ./curve { Curve, Standing }
import ./gauge { TrustedPaces }
import ./journal { Entry, Microns }
import ./setup { Grit, Setup, Top }

// This many coarse spells with no trusted pace could have taken the depth anywhere.
const spells_to_lose_track = 6

// A longer forecast than this more likely comes from a bad reading, or from too fine a grit.
const most_plausible_spells = 500

// The latest reading, moved on by the spells since then. `unlearned` has those among them that
// moved it by nothing, because they have no trusted pace.
pub data Estimate { measured: Microns, spells_since: Size, unlearned: List<Setup>, nanometers: Int }

pub type Forecast =
  | unmeasured
  | learning     // The set-up in use has no pace yet that can be trusted.
  | not_closing  // Its pace is zero, or leads away from the curve.
  | spells_left(Int)
  | probably_there
  | reached
  | probably_drifted
  | depth_unknown  // It would be `spells_left` or `reached`, if the estimate could be relied on.

pub fn Forecast.is_very_slow(self) -> Bool {
  self is :spells_left(count) and count > most_plausible_spells
}

pub fn Estimate.microns(self) -> Int {
  (@nanometers + nanometers_per_micron / 2) / nanometers_per_micron
}

// Whether the spells that it leaves out could have moved the depth by much.
pub fn Estimate.is_unsure(self) -> Bool { @unlearned.any(used => used.grit.shapes_curve) }

pub fn Estimate.has_lost_track(self) -> Bool {
  claim result == (@unlearned.count(used => Int(used.grit) <= Int(Grit.grit_220)) >= 6)

  @unlearned.count(used => used.grit.shapes_curve) >= spells_to_lose_track
}

// Whether a new reading is so unlike the estimate that it may be a slip of the hand.
pub fn Estimate.is_far_from(self, reading: Int, goal: Curve) -> Bool {
  believable = if @is_unsure() { goal.depth() * 3 / 4 } else { goal.depth() / 4 }
  (reading - @microns()).abs() > believable
}

pub spec fn spells_in(entries: [Entry]) -> [Setup] {
  entries.filter_map(entry => if entry.event is :spell(used) { some(used) } else { none })
}

spec fn moved_by(entries: [Entry], known: TrustedPaces) -> Int {
  spells_in(entries).sum(used => known.of(used) else 0)
}

// Whether `count` is the fewest spells that close the gap, from either side.
pub spec fn just_closes(count: Int, gap: Int, pace: Int) -> Bool {
  if gap > 0 {
    pace > 0 and (count - 1) * pace < gap <= count * pace
  } else {
    gap < 0 and pace < 0 and count * pace <= gap < (count - 1) * pace
  }
}

// Whether the hollow is off the curve, and the side that usually mends that is doing so.
pub spec fn is_closing(measured: Standing, top: Top, gap: Int, pace: Int) -> Bool {
  match top {
    :mirror => measured == :too_shallow and gap > 0 and pace > 0
    :tool => measured == :too_deep and gap < 0 and pace < 0
  }
}

pub fn estimate_of(entries: [Entry], known: TrustedPaces) -> Estimate? {
  claim match entries.find_last_where(entry => entry.event is :reading(_)) {
    none => result is none
    some(at) => result is some(depth)
      and entries[at].event == :reading(depth.measured)
      and depth.spells_since == spells_in(entries[at..]).size
      and depth.unlearned == spells_in(entries[at..]).filter(used => known.of(used) is none)
      and depth.nanometers == max(0, depth.measured * 1000 + moved_by(entries[at..], known))
  }

  latest = try entries.find_last_where(entry => entry.is_reading())
  measured = try entries[latest].depth()
  since = entries[latest..].filter_map(entry => entry.spell())
  moved = since.sum(used => known.of(used) else 0)

  Estimate {
    measured,
    spells_since: since.size,
    unlearned: since.filter(used => known.of(used) is none),
    nanometers: max(0, measured * nanometers_per_micron + moved),
  }
}

pub fn forecast_of(
  goal: Curve,
  estimate: Estimate?,
  in_use: Setup,
  known: TrustedPaces,
) -> Forecast {
  // Only a real reading can say that the curve is reached.
  claim if result == :reached {
    estimate is some(depth) and goal.standing(depth.measured) == :on_curve
  }

  claim if result is :spells_left(_) {
    estimate is some(depth) and goal.standing(depth.measured) != :on_curve
  }

  claim if result is :reached | :spells_left(_) | :depth_unknown {
    estimate is some(depth) and (result == :depth_unknown) == depth.has_lost_track()
  }

  claim if estimate is some(depth) and known.of(in_use) is some(pace) {
    gap = goal.depth() * 1000 - depth.nanometers
    match result {
      :spells_left(count) => just_closes(count, gap, pace)
      :depth_unknown => true
      else => not is_closing(goal.standing(depth.measured), in_use.top, gap, pace)
    }
  } else {
    result is not :spells_left(_)
  }

  depth = estimate else return :unmeasured
  pace = known.of(in_use)
  gap = goal.depth() * nanometers_per_micron - depth.nanometers
  expected: Forecast = match goal.standing(depth.measured) {
    :on_curve if goal.standing(depth.microns()) == :on_curve => :reached
    :on_curve => :probably_drifted
    :too_shallow => countdown(gap, pace.map(it => Int(it)))
    :too_deep => countdown(-gap, pace.map(it => -it))
  }

  if expected is :reached | :spells_left(_) and depth.has_lost_track() { return :depth_unknown }
  expected
}

// Both numbers are measured toward the curve.
fn countdown(gap: Int, gain: Int?) -> Forecast {
  // The count is the fewest spells that close the gap.
  claim (result is :spells_left(_)) == (gap > 0 and gain is some(step) and step > 0)
  claim if result is :spells_left(count) {
    gain is some(step) and (count - 1) * step < gap <= count * step
  }

  if gap <= 0 { return :probably_there }
  step = gain else return :learning
  if step <= 0 { :not_closing } else { :spells_left(gap.ceil_div(step)) }
}
