// These tests put the rules together, with a make-believe maker who does just what she's advised.
import random
import ./helpers {
  Burst, Few, Rounds, Step, Way, Wobbles, events_of, kit_with, mirror_after, mirror_of,
  one_millimeter, rough, steps_near_curve, steps_of,
}
import ./journal { Event, Inspection }
import ./paces { Paces }
import ./plot
import ./setup { Grit }

// This is the mirror that the page first offers. Its depth is 1172 µm, give or take 23.
const six_inch = Curve { diameter: 150, focal_ratio: 8, tolerance: 2 }

// The glass as it really is. Each grit needs fifteen spells to clear the pits of the one before.
type Glass { nanometers: Int = 0, spells_with_grit: Int = 0 }

// How many of its spells cut as much as one of 60 grit.
table slowness(grit: Grit) -> Int {
  :grit_60   => 1
  :grit_80   => 2
  :grit_120  => 4
  :grit_180  => 6
  :grit_220  => 8
  :grit_320  => 16
  :micron_25 => 24
  :micron_15 => 32
  :micron_12 => 48
  :micron_9  => 64
  :micron_5  => 128
  :micron_3  => 256
}

// `vigor` is the microns that a spell of 80 grit cuts.
fn Glass.grind(edit self, used: Setup, vigor: Int) {
  cut = vigor * 2000 / slowness(used.grit)
  @nanometers += if used.top == :mirror { cut } else { -cut * 2 / 3 }
  @spells_with_grit += 1
}

// In microns. A reading is out by up to `error` either way, and is then taken to the nearest step,
// or down to the thickest leaf that fits.
type Gauge { step: Int, error: Int = 0, rounds_down: Bool = false }

fn Gauge.reading(self, glass: Glass, edit luck: random.Rng) -> Microns {
  felt = glass.nanometers + luck.below(@error * 2000 + 1) - @error * 1000
  rounding = if @rounds_down { 0 } else { @step * 500 }
  max(0, felt + rounding) / (@step * 1000) * @step
}

fn Gauge.worst_nanometers(self) -> Int {
  @error * 1000 + @step * (if @rounds_down { 1000 } else { 500 })
}

type Outcome { work: Mirror, glass: Glass, setbacks: Int }

// She gives up after taking `patience` pieces of advice.
fn follow_advice(
  goal: Curve,
  vigor: Int,
  her_gauge: Gauge,
  seed: u64 = 0,
  patience: Int = 1500,
  owned: Kit = usual_kit,
) -> Outcome {
  now = Moment.epoch()
  var work = Mirror("id", "Vega", goal, 0, now, kit: owned), glass = Glass {}
  var luck = random.new(seed), setbacks = 0
  for _ in 0..patience {
    match work.outlook().advice {
      :keep_shaping(_) | :keep_smoothing(_) => {
        glass.grind(work.in_use, vigor)
        work.record_spell(now)
      }
      :measure(_) => {
        work.journal.record(:reading(her_gauge.reading(glass, edit luck)), now)
        while gauge.keeps_missing(work.journal.entries, work.goal) { work.goal.tolerance += 1 }
      }
      :inspect => {
        pits: journal.Pits = if glass.spells_with_grit < 15 { :few } else { :clean }
        work.journal.record(:inspection(Inspection { grit: work.in_use.grit, pits }), now)
      }
      :flip_to(_) | :flip_to_hold => work.in_use = work.in_use.flipped()
      :go_finer(next) => (work.in_use.grit, glass.spells_with_grit) = (next, 0)
      :stalled(aim) => {
        // This glass always yields, so she's rightly sent back only from a grit that's too fine to
        // shape it, and that she's given a long try.
        expect not work.in_use.grit.shapes_curve
        needed = Setup { ..work.in_use, top: if aim == :deepen { :mirror } else { :tool } }
        expect work.journal.entries.count(entry => entry.spell() == needed) >= 60
        coarser = Grit.all[..Int(work.in_use.grit)].last_where(grit => owned.has(grit))
          else panic("she began with a coarse grit")
        (work.in_use.grit, glass.spells_with_grit) = (coarser, 0)
        setbacks += 1
      }
      :polish => break
    }
  }

  Outcome { work, glass, setbacks }
}

fn Outcome.is_finished(self) -> Bool {
  @work.outlook().advice == :polish and Grit.all[1..].all(grit => {
    spells = @work.journal.stage_count(grit)
    if @work.kit.has(grit) { spells >= 15 } else { spells == 0 }
  })
}

fn Outcome.nanometers_off(self) -> Int { (@glass.nanometers - @work.goal.depth() * 1000).abs() }

test "following the advice makes a finished mirror" {
  set_time_limit(120s)

  made = follow_advice(one_millimeter, each(5..31), Gauge { step: each(1..11) }, patience: 600)
  expect made.is_finished() and made.setbacks == 0 and made.work.goal == one_millimeter
  expect 975_000 <= made.glass.nanometers <= 1_025_000
}

test "she finishes with all twelve grits or just a few, and uses each of hers and no other" {
  set_time_limit(120s)

  owned = each(kit_with(Grit.all), kit_with([:grit_120, :grit_220, :micron_25, :micron_12]))
  made = follow_advice(one_millimeter, each(10..31), Gauge { step: each(1, 10) }, owned: owned)
  expect made.is_finished() and made.setbacks == 0 and made.work.goal == one_millimeter
  expect 975_000 <= made.glass.nanometers <= 1_025_000
}

test "a feeler gauge is enough to finish a mirror" {
  set_time_limit(120s)

  (goal, vigor) = (each(one_millimeter, six_inch), each(5..31))
  feeler = Gauge { step: each(25, 50), rounds_down: each(false, true) }
  made = follow_advice(goal, vigor, feeler)
  expect made.is_finished() and made.setbacks == 0 and made.work.goal == goal
  expect made.nanometers_off() <= goal.leeway() * 1000 + feeler.worst_nanometers()
}

test "she's told to widen a tolerance that lies between two steps of her gauge" {
  set_time_limit(120s)

  // Only 1161 to 1183 µm will do, and her gauge goes from 1150 to 1200.
  feeler = Gauge { step: 50, rounds_down: each(false, true) }
  made = follow_advice(Curve { ..six_inch, tolerance: 1 }, each(5..31), feeler)
  expect made.is_finished() and made.work.goal == six_inch
  expect made.nanometers_off() <= six_inch.leeway() * 1000 + feeler.worst_nanometers()
}

type Vigor = Int where 5 <= it <= 30
type GaugeError = Int where 1 <= it <= 12

test "a gauge that's misread a little is enough to finish a mirror" (
  vigor: Vigor,
  error: GaugeError,
  rounds_down: Bool,
  seed: u64,
) {
  set_time_limit(120s)

  for goal in [one_millimeter, six_inch] {
    for step in [10, 25, 50] {
      unsteady = Gauge { step, error, rounds_down }
      made = follow_advice(goal, vigor, unsteady, seed: seed)
      expect made.is_finished()
      expect made.nanometers_off() <= goal.leeway() * 1000 + unsteady.worst_nanometers()
    }
  }
}

// This maker goes her own way. Her glass always obeys the rule of thumb, at a pace that varies.
type Cut = Int where 4 <= it <= 40
data Whim { way: Way, spells: Burst, microns_a_spell: Cut, measures: Bool }
type Whims = List<Whim> where it.size <= 20

test "glass that moves as it should is never called stalled, or given the wrong side" (
  whims: Whims,
  error: GaugeError,
  rounds_down: Bool,
  seed: u64,
) {
  // Its intended depth is 10 mm, so she can't grind it flat.
  goal = Curve { diameter: 640, focal_ratio: 4, tolerance: 1 }
  (feeler, now) = (Gauge { step: each(1, 50), error, rounds_down }, Moment.epoch())
  var glass = Glass { nanometers: 9_800_000 }, luck = random.new(seed)
  var work = Mirror("id", "Vega", goal, feeler.reading(glass, edit luck), now)
  for whim in whims {
    work.in_use = whim.way.setup
    for _ in 0..whim.spells { work.record_spell(now) }
    cut = whim.spells * whim.microns_a_spell * 1000
    glass.nanometers += if work.in_use.top == :mirror { cut } else { -cut }
    if whim.measures {
      work.journal.record(:reading(feeler.reading(glass, edit luck)), now)
    }

    given = work.outlook().advice
    effect: advice.Aim = if work.in_use.top == :mirror { :deepen } else { :flatten }
    expect given is not :stalled(_)
    if given is :keep_shaping(aim) { expect aim == effect }
    if given is :flip_to(aim) { expect aim != effect }
  }
}

test "a pace that isn't trusted counts for no more than one that was never learned" (
  wobbles: Wobbles,
  unmeasured: Few,
) {
  in_use = each(Way.all).setup
  steps = steps_near_curve(wobbles) + [Step.grind(unmeasured, each(Way.all).setup)]
  work = mirror_after(steps, in_use)
  seen = work.outlook()

  var remembered = Paces()
  for way in Way.all {
    if seen.trusted.of(way.setup) is none { continue }
    for lesson in seen.progress.paces.lessons(way.setup) { remembered.learn(way.setup, lesson) }
  }

  forgetful = Progress { ..seen.progress, paces: remembered }
  trusted = TrustedPaces(forgetful, work.journal.entries, work.goal)
  expect seen.advice == advice.advise(work.journal.entries, work.goal, in_use, work.kit, trusted)
  expect seen.estimate == forecast.estimate_of(work.journal.entries, trusted)
  expect seen.forecast == forecast.forecast_of(work.goal, seen.estimate, in_use, trusted)
}

test "a tap that's removed leaves no trace in the outlook" (steps: List<Step>, in_use: Setup) {
  before = mirror_after(steps, in_use)
  var after = copy before
  after.record_spell(Moment.epoch())
  _ = after.journal.remove(before.journal.entries.size)
  expect after.outlook() == before.outlook()
}

test "any tap that's removed is as if it was never made, until it's put back" (
  rounds: Rounds,
  way: Way,
  unmeasured: Few,
) {
  outside: List<Step> = [:grind(unmeasured, way.setup)]
  events = (outside + steps_of(rounds) + outside).flat_map(events_of)
  before = mirror_of(events, way.setup)
  for at, entry in before.journal.entries {
    if not entry.is_spell() { continue }
    var after = copy before
    expect after.journal.remove(entry.id) == entry
    (seen, wanted) =
      (after.outlook(), mirror_of(events[..at] + events[at + 1..], way.setup).outlook())
    expect (seen.forecast, seen.advice, seen.estimate)
      == (wanted.forecast, wanted.advice, wanted.estimate)
    expect seen.progress.paces == wanted.progress.paces
    after.journal.restore(entry)
    expect after == before
  }
}

test "with a tap gone from between two readings, the other spells there get all the credit" {
  // Ten spells made 180 µm and three have followed. That leaves 766 µm, at 18 µm a spell.
  steps: List<Step> = [
    :measure(0),
    :grind(4, rough),
    :measure(80),
    :grind(6, rough),
    :measure(180),
    :grind(3, rough),
  ]
  var work = mirror_after(steps, rough)
  expect work.outlook().forecast == :spells_left(43)

  // If it was nine, 760 µm are left, at 20 µm a spell.
  tap = work.journal.entries.filter(entry => entry.is_spell())[each(0..10)]
  _ = work.journal.remove(tap.id)
  expect work.outlook().forecast == :spells_left(38)
}

test "a late reading is expected, and then counts, just as if it had been entered at the time" (
  earlier: Rounds,
  unmeasured: Few,
  later: Rounds,
  way: Way,
  depth: Microns,
) {
  before = (steps_of(earlier) + [Step.grind(unmeasured - 1, way.setup)]).flat_map(events_of)
  after = ([Step.grind(1, way.setup)] + steps_of(later)).flat_map(events_of)
  spells_ago = after.count(event => event is :spell(_))
  var late = mirror_of(before + after, way.setup)
  position = late.journal.end_of_pause(spells_ago) else panic("there are that many spells")
  expect late.estimate_before(position) == mirror_of(before, way.setup).outlook().estimate

  expect late.journal.record_reading(depth, spells_ago, Moment.epoch())
  on_time = mirror_of(before + [Event.reading(depth)] + after, way.setup)
  (seen, wanted) = (late.outlook(), on_time.outlook())

  // The credits hold the spells' ids, which are all that differs.
  expect Outlook { ..seen, progress: wanted.progress } == wanted
  expect seen.progress.paces == wanted.progress.paces
  expect plot.plot_of(late, seen) == plot.plot_of(on_time, wanted)
}
