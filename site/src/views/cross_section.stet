// The glass cut through its middle, with the hollow drawn far deeper than it is.
import ../figures
import ../rules/curve { Curve }

// These are in the drawing's units.
const intended_sag = 56.0
const deepest_sag = 84.0

pub view CrossSection(goal: Curve, microns: Int) {
  live sag = min(deepest_sag, intended_sag * F64(microns) / F64(goal.depth()))

  <svg
    class="cross-section"
    viewBox="0 0 400 124"
    role="img"
    aria-label="A hollow of {figures.depth(microns)}, where {figures.depth(goal.depth())} is intended"
  >
    <path class="glass" d="{face(@sag)} V 108 q 0 8 -8 8 H 18 q -8 0 -8 -8 Z"/>
    <path class="face" d={face(@sag)}/>
    <path class="intended" d={face(intended_sag)}/>
    <path class="straightedge" d="M 2 14 H 398"/>
    <path class="gauge" d="M 200 14 v {@sag + 2.0}"/>
  </svg>
}

// A quadratic curve dips half as far as its control point.
fn face(sag: F64) -> Text { "M 10 16 q 190 {(2.0 * sag).to_fixed(1)} 380 0" }
