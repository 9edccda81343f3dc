// Allows for a gauge that reads in coarse steps. It can stand still while the glass moves, and jump
// a whole step when the glass has hardly moved at all.
import ./credit { Progress, Stretch }
import ./curve { Curve }
import ./fairness { acted_on }
import ./journal { Entry, nanometers_per_micron }
import ./paces { Pace }
import ./setup { Grit, Setup }

// Feeler gauges commonly step by 0.025 or 0.05 mm.
const coarsest_step_microns = 50

// A vigorous maker may overshoot and overcorrect twice, and still land on the curve.
const telltale_jumps = 5

// How many spells a set-up gets to show some headway. Twenty of 4 µm are sure to move the coarsest
// gauge. Near the curve it's worth waiting for a slower grit, since going back to a coarser one
// undoes whole stages.
table fair_trial(grit: Grit, is_near_curve: Bool) -> Int {
  _         | false                                     => 20
  :grit_60 or :grit_80 or :grit_120 or :grit_180 | true => 20
  :grit_220 | true                                      => 40
  _         | true                                      => 60
}

// The rule of thumb is that the disk on top becomes hollow.
fn is_usual(used: Setup, change: Int) -> Bool {
  if used.top == :mirror { change > 0 } else { change < 0 }
}

// The paces that are acted on. The forecast and the advice are given these and no others.
pub type TrustedPaces { by_setup: Map<Setup, Pace> }

pub fn TrustedPaces.new(made: Progress, entries: [Entry], goal: Curve) -> TrustedPaces {
  claim every used: Setup { result.keeps(used, acted_on(made.paces.spec_of(used))) }

  is_near_curve = entries.filter_map(entry => entry.depth()).last() is some(measured)
    and (measured - goal.depth()).abs() <= goal.leeway() + coarsest_step_microns

  var by_setup = Map<Setup, Pace>()
  for used in made.paces.setups() {
    if trusted_pace(used, made, is_near_curve) is some(pace) { by_setup[used] = pace }
  }

  TrustedPaces { by_setup }
}

pub fn TrustedPaces.of(self, used: Setup) -> Pace? { try @by_setup.get(used) }

// The whole nanometers that these spells made. Each set-up's spells are taken together, so that
// rounding doesn't add up from one to the next.
pub fn TrustedPaces.moved_by(self, spells: [Setup]) -> Int {
  claim result == @spec_moved_by(spells)

  @by_setup.keys().sum(used => @of(used)?.over(spells.count(spell => spell == used)) else 0)
}

// This is `moved_by` for claims to use, since its sums can't overflow.
pub spec fn TrustedPaces.spec_moved_by(self, spells: [Setup]) -> Int {
  @by_setup.keys().sum(used => if @of(used) is some(pace) {
    pace.nanometers * spells.count(spell => spell == used) / pace.spells
  } else {
    0
  })
}

pub proof fn one_setup_moves_by_its_pace(trusted: TrustedPaces, spells: [Setup], used: Setup) {
  require spells.all(spell => spell == used)
  claim if trusted.of(used) is some(pace) {
    trusted.spec_moved_by(spells) == pace.nanometers * spells.size / pace.spells
  }
}

// A learned pace is never altered, and is held back only if it's zero or goes the unusual way.
pub spec fn TrustedPaces.keeps(self, used: Setup, learned: Pace?) -> Bool {
  if @of(used) is some(pace) { return learned == pace }
  held_back = learned else return true
  if used.top == :mirror { held_back.nanometers <= 0 } else { held_back.nanometers >= 0 }
}

// A pace that goes against the rule of thumb may be only the gauge's doing. It's trusted once the
// set-up has lost more than a step, or has had a fair trial.
fn trusted_pace(used: Setup, made: Progress, is_near_curve: Bool) -> Pace? {
  pace = without_leftovers(try made.paces.of(used))
  if is_usual(used, pace.nanometers) { return pace }
  trial = try latest_trial(used, made.stretches)
  if trial.nanometers.abs() > coarsest_step_microns * nanometers_per_micron { return pace }
  if trial.spells < fair_trial(used.grit, is_near_curve) { none } else { pace }
}

// Readings differ by whole microns, so where less than one is all that a pace has, it's only what
// rounding left over in a mixed stretch.
fn without_leftovers(pace: Pace) -> Pace {
  is_left_over = pace.rounded() == 0 and pace.nanometers.abs() < nanometers_per_micron
  if is_left_over { Pace { ..pace, nanometers: 0 } } else { pace }
}

// A set-up's latest run of stretches on its own, back to when it last made headway. A shared
// stretch is no evidence against it, since its credit there is only what the others left over.
fn latest_trial(used: Setup, stretches: [Stretch]) -> Pace? {
  var nanometers = 0, spells = 0
  for stretch in reverse stretches {
    if stretch.credits.any(share => share.spell.spell() != used) {
      if spells == 0 { continue } else { break }
    }

    change = stretch.credits.sum(share => share.nanometers)
    if is_usual(used, change) { break }
    spells += stretch.credits.size
    nanometers += change
  }

  if spells > 0 { Pace { nanometers, spells } } else { none }
}

// If none of a gauge's steps lies within the tolerance, its readings go from too shallow to too
// deep and back for ever, however well she grinds.
pub fn keeps_missing(entries: [Entry], goal: Curve) -> Bool {
  standings = entries.filter_map(entry => entry.depth()).map(depth => goal.standing(depth))
  var jumps = 0
  for i in 1..standings.size {
    if standings[i - 1] == :on_curve or standings[i] == :on_curve {
      jumps = 0
    } else if standings[i - 1] != standings[i] {
      jumps += 1
    }
  }

  jumps >= telltale_jumps
}
