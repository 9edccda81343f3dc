// The mirror from above, with the turn to give it before the next spell.
import math { tau }
import ../rules/setup { Grit }
import ../rules/turns
import ./speckle

const arrow_radius = 84.0
const numeral_radius = 104.0

pub view TurnDial(spells: Size, grit: Grit) {
  live hour = turns.hour_after(spells)
  live degrees = turns.degrees_after(spells)

  <section class="panel turn" aria-label="Turn">
    <svg viewBox="-120 -120 240 240" role="img" aria-label="The mark belongs at {@hour} o'clock">
      for numeral in 1..=12 {
        (x, y) = point(numeral * 30, numeral_radius)
        <text x={x} y={y} class.wanted={numeral == @hour}>"{numeral}"</text>
      }
      if spells > 0 {
        <path class="arrow" d={arc(@hour * 30 - @degrees, @hour * 30 - 6)}/>
        <path class="arrowhead" d="M 2 -84 l -14 -7 v 16 Z" transform="rotate({@hour * 30})"/>
      }
      <g class="disk" style.rotate="{turned_in_all(spells)}deg">
        <circle class="glass" r="72"/>
        <path
          class="grains"
          d={speckle.dots(14 * speckle.grain_count(grit), 68.0)}
          stroke-width={speckle.grain_size(grit) * 0.7}
        />
        <path class="mark" d="M 0 -71 l 10 26 h -20 Z"/>
      </g>
    </svg>
    <p role="status">
      if spells == 0 {
        <strong>"Mark the mirror"</strong>
        <span>"Put a mark on its edge, and point that away from you."</span>
      } else {
        <strong>"Turn {@degrees}° clockwise"</strong>
        <span>"Mirror's mark to {@hour} o'clock. Nudge the tool the other way."</span>
      }
    </p>
  </section>
}

// The angle keeps growing past 360°, so that the drawing always turns the way that she should.
fn turned_in_all(spells: Size) -> Int {
  var degrees = 0
  for spell in 1..=spells { degrees += turns.degrees_after(spell) }
  degrees
}

fn point(degrees: Int, radius: F64) -> (F64, F64) {
  angle = tau * F64(degrees) / 360.0
  (radius * angle.sin(), -radius * angle.cos())
}

fn arc(from: Int, to: Int) -> Text {
  (start, end) = (point(from, arrow_radius), point(to, arrow_radius))
  "M {pair(start)} A {arrow_radius} {arrow_radius} 0 0 1 {pair(end)}"
}

fn pair(at: (F64, F64)) -> Text { "{at.0.to_fixed(1)} {at.1.to_fixed(1)}" }
