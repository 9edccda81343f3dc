// Short ways to write a journal in a test.
import ./curve { Curve }
import ./journal { Event, Journal, Microns, Pits }
import ./kit { Kit }
import ./mirror { Mirror }
import ./setup { Grit, Setup }

// Its intended depth is 1000 µm, give or take 20.
pub const one_millimeter = Curve { diameter: 160, focal_ratio: 10, tolerance: 2 }

pub const rough = Setup {}
pub const rough_flipped = Setup { top: :tool }
pub const smooth = Setup { grit: :grit_120, stroke: :normal }

pub type Spells = Int where 0 <= it <= 40
pub type Step = grind(Spells, Setup) | measure(Microns) | inspect(Grit, Pits)

// The entries are two minutes apart.
pub fn journal_of(steps: [Step]) -> Journal {
  var written = Journal()
  for i, event in steps.flat_map(events_of) { written.record(event, Moment.epoch() + 2m * i) }
  written
}

pub fn events_of(step: Step) -> List<Event> {
  match step {
    :grind(spells, used) => List.filled(spells, Event.spell(used))
    :measure(depth) => [:reading(depth)]
    :inspect(grit, pits) => [:inspection(journal.Inspection { grit, pits })]
  }
}

// Drawn steps seldom use a set-up twice, or have a depth that leads anywhere. Drawn rounds do.
pub table Way | setup: Setup {
  deepening   | rough
  flattening  | rough_flipped
  smoothing   | smooth
}

pub type Few = Int where 1 <= it <= 6
pub type Headway = Int where 0 <= it <= 150
pub data Round { way: Way, spells: Few, microns: Headway }
pub type Rounds = List<Round> where it.size <= 10

// These begin and end with a reading.
pub fn steps_of(rounds: [Round]) -> List<Step> {
  var depth = 500
  var steps: List<Step> = [:measure(depth)]
  for round in rounds {
    depth = max(0, depth + if round.way == :flattening { -round.microns } else { round.microns })
    steps += [:grind(round.spells, round.way.setup), :measure(depth)]
  }

  steps
}

// Near the curve, a feeler gauge can show either side moving the depth either way, or not at all.
pub type Burst = Int where 1 <= it <= 10
pub type Leaves = Int where -3 <= it <= 3
pub data Wobble { way: Way, spells: Burst, leaves_off: Leaves }
pub type Wobbles = List<Wobble> where it.size <= 8

pub fn steps_near_curve(wobbles: [Wobble]) -> List<Step> {
  var steps: List<Step> = [:measure(1000)]
  for wobble in wobbles {
    steps += [:grind(wobble.spells, wobble.way.setup), :measure(1000 + 25 * wobble.leaves_off)]
  }

  steps
}

pub fn mirror_of(events: [Event], in_use: Setup) -> Mirror {
  var written = Journal()
  for event in events { written.record(event, Moment.epoch()) }
  Mirror { id: "id", name: "Vega", goal: one_millimeter, in_use, journal: written }
}

pub fn mirror_after(steps: [Step], in_use: Setup) -> Mirror {
  Mirror { ..mirror_of([], in_use), journal: journal_of(steps) }
}

// Each run is one spell, with 80 and 120 grit in turn.
pub fn with_runs(count: Int) -> Mirror {
  mirror_of(
    List.filled_by(count, i => Event.spell(if i % 2 == 0 { rough } else { smooth })),
    smooth,
  )
}

pub fn with_spells(count: Int) -> Mirror {
  mirror_of([Event.reading(0)] + List.filled(count, Event.spell(rough)), rough)
}

pub fn kit_with(grits: [Grit]) -> Kit { kit.kit_of(grits) else panic("one grit is fine enough") }
