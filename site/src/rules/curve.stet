// The curve that a mirror is meant to have, and how a depth compares with it.
import json { Json }

// A bench gauge can't tell depths apart that are closer than this.
const least_tolerance_microns = 10

pub type Diameter = Int where 50 <= it <= 1000, "Give a whole number from 50 to 1000."
pub type Hundredths = Decimal(2)
pub type FocalRatio = Hundredths where 2 <= it <= 20, "Give a ratio from 2 to 20."
pub type Percent = Int where 1 <= it <= 10, "Give a whole number from 1 to 10."

// The diameter is in millimeters.
pub data Curve { diameter: Diameter, focal_ratio: FocalRatio, tolerance: Percent }
pub Curve is Json

pub type Standing = too_shallow | on_curve | too_deep

// In microns. This is the sagitta D² / 16F, where the focal length F is D times the focal ratio.
pub fn Curve.depth(self) -> Int {
  claim 156 <= result <= 31_250

  // It's within half a micron. Both sides are multiplied by 16F, in microns.
  spec sixteen_f = 16 * @diameter * @focal_ratio.units * 10
  claim 2 * (result * sixteen_f - @diameter * @diameter * 1_000_000).abs() <= sixteen_f

  (@diameter * 6250 + @focal_ratio.units / 2) / @focal_ratio.units
}

// How many microns to either side of the intended depth are close enough.
pub fn Curve.leeway(self) -> Int {
  // It's the chosen percentage of the depth, rounded down, unless that's under 0.01 mm.
  spec hundredths = @depth() * @tolerance
  claim if hundredths < 1000 {
    result == 10
  } else {
    100 * result <= hundredths < 100 * (result + 1)
  }

  max(least_tolerance_microns, @depth() * @tolerance / 100)
}

pub fn Curve.standing(self, microns: Int) -> Standing {
  claim (result == :on_curve) == (-@leeway() <= microns - @depth() <= @leeway())
  claim if result == :too_shallow { microns < @depth() }
  claim if result == :too_deep { microns > @depth() }

  if microns < @depth() - @leeway() { return :too_shallow }
  if microns > @depth() + @leeway() { :too_deep } else { :on_curve }
}

// In millimeters.
pub fn Curve.focal_length(self) -> Int { (@diameter * @focal_ratio.units + 50) / 100 }

// Flat glass has no focus.
pub fn Curve.focal_ratio_at(self, microns: Int) -> F64? {
  if microns <= 0 { none } else { F64(@diameter) * 1000.0 / (16.0 * F64(microns)) }
}
