const six_inch = Curve { diameter: 150, focal_ratio: 8, tolerance: 2 }

// 150² / (16 × 1200) is 1.172 mm, and 2% of that is 23 µm.
expect (six_inch.focal_length(), six_inch.depth(), six_inch.leeway()) == (1200, 1172, 23)
expect Curve { diameter: 254, focal_ratio: 4.7, tolerance: 1 }.depth() == 3378
expect Curve { diameter: 50, focal_ratio: 20, tolerance: 1 }.leeway() == 10
expect six_inch.focal_ratio_at(0) is none
expect six_inch.focal_ratio_at(625) == 15.0

test "both ends of the tolerance are on the curve" {
  standings = [1148, 1149, 1195, 1196].map(depth => six_inch.standing(depth))
  expect standings == [:too_shallow, :on_curve, :on_curve, :too_deep]
}
