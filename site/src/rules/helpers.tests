// Short ways to write a journal in a test.
import ./curve { Curve }
import ./journal { Event, Journal, Microns, Pits }
import ./setup { Grit, Setup }

// Its intended depth is 1000 µm, give or take 20.
pub const one_millimeter = Curve { diameter: 160, focal_ratio: 10, tolerance: 2 }

pub const rough = Setup {}
pub const rough_flipped = Setup { top: :tool }
pub const smooth = Setup { grit: :grit_120, stroke: :normal }

pub type Spells = Int where 0 <= it <= 40
pub type Step = grind(Spells, Setup) | measure(Microns) | inspect(Grit, Pits)

// The entries are two minutes apart.
pub fn journal_of(steps: [Step]) -> Journal {
  var written = Journal()
  for i, event in steps.flat_map(events_of) { written.record(event, Moment.epoch() + 2m * i) }
  written
}

fn events_of(step: Step) -> List<Event> {
  match step {
    :grind(spells, used) => List.filled(spells, Event.spell(used))
    :measure(depth) => [:reading(depth)]
    :inspect(grit, pits) => [:inspection(journal.Inspection { grit, pits })]
  }
}
