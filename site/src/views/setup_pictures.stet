// Small drawings of the stroke, and of which disk is on top.
import ../rules/setup { Stroke, Top }

// The line that the upper disk's center follows over the lower one.
table track(stroke: Stroke) -> Str {
  :chordal => "M 31 7 V 33"
  :long    => "M 20 2 V 38"
  :normal  => "M 20 14 V 26"
  :zigzag  => "M 10 13 L 15 27 L 20 13 L 25 27 L 30 13"
}

pub view StrokePicture(stroke: Stroke) {
  <svg viewBox="0 0 40 40" aria-hidden="true">
    <circle class="tool" cx="20" cy="20" r="17"/>
    <path class="track" d={track(stroke)}/>
  </svg>
}

pub view StackPicture(top: Top) {
  <svg class="pieces" class.turned-over={top == :tool} viewBox="0 0 56 40" aria-hidden="true">
    <path class="glass" d="M 2 3 H 54 V 22 Q 28 8 2 22 Z"/>
    <path class="tool" d="M 2 37 H 54 V 26 Q 28 12 2 26 Z"/>
  </svg>
}
