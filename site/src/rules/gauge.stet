// Allows for a gauge that reads in coarse steps. It can stand still while the glass moves, and jump
// a whole step when the glass has hardly moved at all.
import ./credit { Progress, Stretch, nanometers_per_micron }
import ./curve { Curve }
import ./fairness { unrounded }
import ./journal { Entry }
import ./paces { Rate, Tally }
import ./setup { Grit, Setup }

// Feeler gauges commonly step by 0.025 or 0.05 mm.
const coarsest_step_microns = 50

// A vigorous maker may overshoot and overcorrect twice, and still land on the curve.
const telltale_jumps = 5

// How many spells a set-up gets to show some headway. Twenty of 4 µm are sure to move the coarsest
// gauge. Near the curve it's worth waiting for a slower grit, since going back to a coarser one
// undoes whole stages.
table fair_trial(grit: Grit, is_near_curve: Bool) -> Int {
  _         | false                                     => 20
  :grit_60 or :grit_80 or :grit_120 or :grit_180 | true => 20
  :grit_220 | true                                      => 40
  _         | true                                      => 60
}

// The rule of thumb is that the disk on top becomes hollow.
fn is_usual(used: Setup, change: Int) -> Bool {
  if used.top == :mirror { change > 0 } else { change < 0 }
}

// The paces that can be acted on. The forecast and the advice are given these and no others.
pub type TrustedPaces { by_setup: Map<Setup, Rate> }

pub fn TrustedPaces.new(made: Progress, entries: [Entry], goal: Curve) -> TrustedPaces {
  claim every used: Setup {
    result.keeps(used, unrounded(made.paces.exact(used), made.paces.totals(used)))
  }

  is_near_curve = entries.filter_map(entry => entry.depth()).last() is some(measured)
    and (measured - goal.depth()).abs() <= goal.leeway() + coarsest_step_microns

  var by_setup = Map<Setup, Rate>()
  for used in made.paces.setups() {
    if trusted_pace(used, made, is_near_curve) is some(pace) { by_setup[used] = pace }
  }

  TrustedPaces { by_setup }
}

pub fn TrustedPaces.of(self, used: Setup) -> Rate? { try @by_setup.get(used) }

// The nanometers that these spells made. Each set-up's spells are taken together, so that rounding
// doesn't add up from one to the next.
pub fn TrustedPaces.moved_by(self, spells: [Setup]) -> Int {
  claim result == @exactly_moved_by(spells)

  @by_setup.keys().sum(used => @of(used)?.over(spells.count(spell => spell == used)) else 0)
}

// This is `moved_by` for claims to use, since its sums can't overflow.
pub spec fn TrustedPaces.exactly_moved_by(self, spells: [Setup]) -> Int {
  @by_setup.keys().sum(used => if @of(used) is some(rate) {
    rate.nanometers * spells.count(spell => spell == used) / rate.spells
  } else {
    0
  })
}

pub proof fn one_setup_moves_by_its_rate(known: TrustedPaces, spells: [Setup], used: Setup) {
  require spells.all(spell => spell == used)
  claim if known.of(used) is some(rate) {
    known.exactly_moved_by(spells) == rate.nanometers * spells.size / rate.spells
  }
}

// A learned pace is never altered, and is held back only if it's zero or goes the unusual way.
pub spec fn TrustedPaces.keeps(self, used: Setup, learned: (Int, Int)?) -> Bool {
  if @of(used) is some(rate) { return learned == some((rate.nanometers, rate.spells)) }
  (held_back, _) = learned else return true
  if used.top == :mirror { held_back <= 0 } else { held_back >= 0 }
}

// A pace that goes against the rule of thumb may be only the gauge's doing. It's trusted once the
// set-up has lost more than a step, or has had a fair trial.
fn trusted_pace(used: Setup, made: Progress, is_near_curve: Bool) -> Rate? {
  pace = try made.paces.rate(used)
  if is_usual(used, pace.nanometers) { return pace }
  trial = latest_trial(used, made.stretches)
  if trial.nanometers.abs() > coarsest_step_microns * nanometers_per_micron { return pace }
  if trial.spells < fair_trial(used.grit, is_near_curve) { none } else { pace }
}

// A set-up's latest run of stretches on its own, back to when it last made headway. A shared
// stretch is no evidence against it, since its credit there is only what the others left over.
fn latest_trial(used: Setup, stretches: [Stretch]) -> Tally {
  var trial = Tally { spells: 0, nanometers: 0 }
  for stretch in reverse stretches {
    if stretch.credits.any(share => share.spell.spell() != used) {
      if trial.spells == 0 { continue } else { break }
    }

    change = stretch.credits.sum(share => share.nanometers)
    if is_usual(used, change) { break }
    trial.spells += stretch.credits.size
    trial.nanometers += change
  }

  trial
}

// If none of a gauge's steps lies within the tolerance, its readings go from too shallow to too
// deep and back for ever, however well she grinds.
pub fn keeps_missing(entries: [Entry], goal: Curve) -> Bool {
  standings = entries.filter_map(entry => entry.depth()).map(depth => goal.standing(depth))
  var jumps = 0
  for i in 1..standings.size {
    if standings[i - 1] == :on_curve or standings[i] == :on_curve {
      jumps = 0
    } else if standings[i - 1] != standings[i] {
      jumps += 1
    }
  }

  jumps >= telltale_jumps
}
