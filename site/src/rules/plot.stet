// What the chart of depth against spells shows, in spells and microns.
import ./credit
import ./journal { Entry, nanometers_per_micron }
import ./mirror { Mirror, Outlook }
import ./setup { Grit }

pub data Point { spells: Int, microns: Int }

// The part of the line that one grit made between two readings.
pub data Leg { grit: Grit, from: Point, to: Point }

// There's no `now` while the depth is unknown.
pub data Plot { spells: Int, readings: List<Point>, legs: List<Leg>, now: Point?, arrival: Point? }

// An axis starts at zero, and has a mark at each step.
pub data Axis { step: Int, end: Int }

pub fn plot_of(current: Mirror, outlook: Outlook) -> Plot {
  readings = reading_points(current.journal.entries)
  var legs = List<Leg>()
  for i, stretch in outlook.progress.stretches { legs += legs_from(readings[i], stretch.credits) }

  spells = current.journal.spell_count()
  now: Point? = if outlook.estimate is some(depth) and outlook.forecast != :depth_unknown {
    Point { spells, microns: depth.microns() }
  } else {
    none
  }

  arrival: Point? = if outlook.forecast is :spells_left(left) {
    Point { spells: spells + left, microns: current.goal.depth() }
  } else {
    none
  }

  Plot { spells, readings, legs, now, arrival }
}

fn reading_points(entries: [Entry]) -> List<Point> {
  var points = List<Point>(), spells = 0
  for entry in entries {
    if entry.is_spell() { spells += 1 }
    if entry.depth() is some(microns) { points.push(Point { spells, microns }) }
  }

  points
}

fn legs_from(start: Point, credits: [credit.Credit]) -> List<Leg> {
  var legs = List<Leg>(), nanometers = 0
  for i, share in credits {
    grit = share.spell.spell()?.grit else continue
    nanometers += share.nanometers
    to = Point {
      spells: start.spells + i + 1,
      microns: start.microns + nanometers / nanometers_per_micron,
    }

    if legs.last()?.grit == grit {
      legs[legs.size - 1].to = to
    } else {
      legs.push(Leg { grit, from: legs.last()?.to else start, to })
    }
  }

  legs
}

// An axis of at most six round steps.
pub fn axis_to(largest: Int) -> Axis {
  var magnitude = 1
  loop {
    for factor in [1, 2, 5] {
      step = factor * magnitude
      if step * 6 >= largest {
        return Axis { step, end: max(1, largest.ceil_div(step)) * step }
      }
    }

    magnitude *= 10
  }
}

pub fn Axis.marks(self) -> List<Int> { List.filled_by(@end / @step + 1, i => i * @step) }

pub fn Axis.fraction(self, value: Int) -> F64 { F64(value) / F64(@end) }
