// The grits that a maker has for one mirror.
import json { Json }
import ./setup { Grit }

// Only which grits are listed matters, and not their order.
pub type Kit { grits: List<Grit> }
  // A surface that's any coarser can't be polished.
  claim @grits.any(grit => Int(grit) >= Int(Grit.micron_15))

pub Kit is Json

pub const usual_kit = Kit {
  grits: [:grit_60, :grit_80, :grit_120, :grit_220, :grit_320, :micron_15, :micron_9, :micron_5],
}

// This is none if there's nothing of 15 µm or finer.
pub fn kit_of(grits: [Grit]) -> Kit? {
  claim (result is none) == grits.all(grit => Int(grit) < Int(Grit.micron_15))
  claim if result is some(made) {
    every grit: Grit { made.has(grit) == grits.has(grit) }
  }

  if grits.all(grit => Grit.micron_15.is_finer_than(grit)) { return none }
  Kit { grits: grits.sorted_by(grit => Int(grit)) }
}

pub fn Kit.has(self, grit: Grit) -> Bool { @grits.has(grit) }

pub fn Kit.first_grit(self) -> Grit {
  claim @has(result)
  claim if @has(:grit_80) {
    result == :grit_80
  } else {
    every grit: Grit { Int(grit) >= Int(result) or not @has(grit) }
  }

  if @has(:grit_80) { return :grit_80 }
  @grits.min_by(grit => Int(grit)) else panic("a kit is never empty")
}

// The grit that she's leaving needn't be in the kit.
pub fn Kit.next_finer(self, left: Grit) -> Grit? {
  claim if result is some(next) { @has(next) and Int(next) > Int(left) }
  claim every grit: Grit {
    if @has(grit) and Int(grit) > Int(left) { result is some(next) and Int(next) <= Int(grit) }
  }

  @grits.filter(grit => grit.is_finer_than(left)).min_by(grit => Int(grit))
}

pub fn Kit.has_coarser_than(self, used: Grit) -> Bool {
  claim result == any grit: Grit { @has(grit) and Int(grit) < Int(used) }

  @grits.any(grit => used.is_finer_than(grit))
}

pub fn Kit.count_finer_than(self, used: Grit) -> Size {
  claim result == Grit.all.count(grit => @has(grit) and Int(grit) > Int(used))

  Grit.all.count(grit => @has(grit) and grit.is_finer_than(used))
}
