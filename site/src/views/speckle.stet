// The texture of ground glass, as an SVG path of dots that round line caps make visible.
import math { tau }
import random
import ../rules/setup { Grit }

// The dots fill a circle around the origin, and are the same each time.
pub fn dots(count: Int, radius: F64) -> Text {
  var scatter = random.new(7), path = ""
  for _ in 0..count {
    distance = radius * scatter.float().sqrt()
    angle = tau * scatter.float()
    path.add("M{(distance * angle.cos()).to_fixed(1)} {(distance * angle.sin()).to_fixed(1)}h0")
  }

  path
}

// Each finer grit is drawn with smaller dots, and more of them.
pub fn grain_size(grit: Grit) -> F64 { 12.0 / F64(Int(grit) + 2) }
pub fn grain_count(grit: Grit) -> Int { (Int(grit) + 3).pow(2) }
