// The depth against the spells so far, and on to the forecast.
import ../figures
import ../rules/curve { Curve }
import ../rules/plot { Axis, Plot, Point }

const least_spells_shown = 20

// Positions are percentages, so the chart fits any width and its lettering keeps its size.
data Axes { across: Axis, up: Axis }

fn Axes.x(self, spells: Int) -> Text { "{(100.0 * @across.fraction(spells)).to_fixed(1)}%" }
fn Axes.y(self, microns: Int) -> Text { "{(100.0 - 100.0 * @up.fraction(microns)).to_fixed(1)}%" }

// A distant arrival runs off the edge, since it would squeeze the work so far into a corner.
fn axes_for(drawn: Plot, goal: Curve) -> Axes {
  so_far = max(least_spells_shown, drawn.spells)
  furthest = (drawn.arrival?.spells else 0).clamp(so_far, so_far * 5)
  points = drawn.readings + drawn.legs.map(leg => leg.to)
  deepest = max(points.map(point => point.microns).max() else 0, drawn.now?.microns else 0)
  Axes {
    across: plot.axis_to(furthest),
    up: plot.axis_to(max(deepest, goal.depth() + goal.leeway())),
  }
}

pub view DepthChart(drawn: Plot, goal: Curve) {
  live axes = axes_for(drawn, goal)

  <div class="chart">
    <svg
      role="img"
      aria-label="Depth against spells, with {drawn.readings.size.with_noun("reading", "readings")}"
    >
      <Grid axes={@axes} goal={goal}/>
      for i, leg in drawn.legs key i {
        <Line class="leg" data-grit={leg.grit.name} axes={@axes} from={leg.from} to={leg.to}/>
      }
      if drawn.now is some(now) and drawn.readings.last() is some(latest) {
        <Line class="estimated" axes={@axes} from={latest} to={now}/>
        if drawn.arrival is some(arrival) {
          // An inner drawing clips the line to the axes.
          <svg><Line class="ahead" axes={@axes} from={now} to={arrival}/></svg>
        }
        <circle class="now" r="8" cx={@axes.x(now.spells)} cy={@axes.y(now.microns)}/>
      }
      for i, point in drawn.readings key i {
        <circle class="reading" r="4" cx={@axes.x(point.spells)} cy={@axes.y(point.microns)}>
          <title>
            "{figures.depth(point.microns)} after {point.spells.with_noun("spell", "spells")}"
          </title>
        </circle>
      }
    </svg>
  </div>
  <ul class="chart-key">
    <li class="reading">"Reading"</li>
    if drawn.now is not none { <li class="now">"Now"</li> }
    <li class="ahead">"Forecast"</li>
    <li class="band">"Intended depth"</li>
  </ul>
}

view Grid(axes: Axes, goal: Curve) {
  for microns in axes.up.marks() {
    <line class="rule" x1="0" x2="100%" y1={axes.y(microns)} y2={axes.y(microns)}/>
    <text class="up" x="-10" y={axes.y(microns)}>"{F64(microns) / 1000.0}"</text>
  }
  for spells in axes.across.marks() {
    <text class="across" x={axes.x(spells)} y="100%" dy="22">"{spells}"</text>
  }
  <rect
    class="band"
    width="100%"
    y={axes.y(goal.depth() + goal.leeway())}
    height="{(100.0 * axes.up.fraction(2 * goal.leeway())).to_fixed(1)}%"
  />
}

view Line(axes: Axes, from: Point, to: Point, ...line) {
  <line
    x1={axes.x(from.spells)}
    y1={axes.y(from.microns)}
    x2={axes.x(to.spells)}
    y2={axes.y(to.microns)}
    ...
  />
}
