// The choices that a maker has for each spell: the grit, the stroke and which disk is on top.
// Saved logs and backups hold each case by its name, such as `normal`, so a name must never change.
// A label can.
import json { Json }

// The grits run from coarsest to finest, and each is one stage of the work. Those that don't shape
// the curve only smooth it, and move its depth by less than a gauge can show.
pub table Grit | label: Str | shapes_curve: Bool {
  grit_60      | "60 grit"  | true
  grit_80      | "80 grit"  | true
  grit_120     | "120 grit" | true
  grit_180     | "180 grit" | true
  grit_220     | "220 grit" | true
  grit_320     | "320 grit" | false
  micron_25    | "25 µm"    | false
  micron_15    | "15 µm"    | false
  micron_12    | "12 µm"    | false
  micron_9     | "9 µm"     | false
  micron_5     | "5 µm"     | false
  micron_3     | "3 µm"     | false
}

// What mirror makers call the `normal` stroke goes center over center, and is a third of the
// diameter long. The key and the advice call it "One-third", which tells her how to make it.
pub table Stroke | label: Str {
  chordal        | "Chordal"
  long           | "Long"
  normal         | "One-third"
  zigzag         | "Zigzag"
}

pub table Top | label: Str {
  mirror      | "Mirror on top"
  tool        | "Tool on top"
}

pub data Setup { grit: Grit = :grit_80, stroke: Stroke = :chordal, top: Top = :mirror }
pub Setup is Json

pub fn Grit.is_finer_than(self, other: Grit) -> Bool { Int(self) > Int(other) }

pub fn Stroke.next(self) -> Stroke { Stroke.all[(Int(self) + 1) % Stroke.all.size] }

pub fn Setup.flipped(self) -> Setup {
  Setup { ..self, top: if @top == :mirror { :tool } else { :mirror } }
}
