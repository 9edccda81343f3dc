// A mirror that's three evenings along, for someone who wants to look around before starting.
import ./curve { Curve }
import ./journal { Inspection, Microns, Pits }
import ./mirror { Mirror }
import ./setup { Grit, Setup, Stroke, Top }

const spell_length = 150s

// Some spells, and the checks that she made after them.
table Round | hours_ago: Int | grit: Grit | stroke: Stroke | top: Top | spells: Int | depth: Microns
    | pits: Pits? {
  first   | 97 | :grit_60 | :chordal | :mirror | 8  | 290  | none
  second  | 96 | :grit_60 | :chordal | :mirror | 14 | 740  | none
  third   | 49 | :grit_60 | :chordal | :mirror | 15 | 1130 | :clean
  fourth  | 48 | :grit_80 | :chordal | :mirror | 12 | 1370 | none
  fifth   | 47 | :grit_80 | :normal  | :tool   | 8  | 1330 | :many
  sixth   | 2  | :grit_80 | :long    | :mirror | 14 | 1540 | none
  seventh | 1  | :grit_80 | :long    | :mirror | 16 | 1750 | :few
}

pub fn example_mirror(id: Str, now: Moment) -> Mirror {
  goal = Curve { diameter: 200, focal_ratio: 6, tolerance: 2 }
  var example = Mirror(id, "Example mirror", goal, 0, now - 1h * Round.first.hours_ago)
  for round in Round.all {
    var at = now - 1h * round.hours_ago
    example.in_use = Setup { grit: round.grit, stroke: round.stroke, top: round.top }
    for _ in 0..round.spells {
      at += spell_length
      example.record_spell(at)
    }

    example.journal.record(:reading(round.depth), at + 4m)
    if round.pits is some(pits) {
      example.journal.record(:inspection(Inspection { grit: round.grit, pits }), at + 6m)
    }
  }

  example.spells_at_backup = example.journal.spell_count()
  example
}
