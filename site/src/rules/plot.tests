import ./helpers { Step, mirror_after, rough, smooth }

expect axis_to(0).marks() == [0, 1]
expect axis_to(111).marks() == [0, 20, 40, 60, 80, 100, 120]
expect axis_to(2124) == Axis { step: 500, end: 2500 }

test "the line bends where the grit changed between two readings" {
  steps: List<Step> = [
    :measure(0),
    :grind(4, rough),
    :measure(200),
    :grind(2, rough),
    :grind(5, smooth),
    :measure(350),
  ]
  current = mirror_after(steps, smooth)
  drawn = plot_of(current, current.outlook())
  expect drawn.legs.map(leg => (leg.grit, leg.from.spells, leg.to.spells, leg.to.microns))
    == [(:grit_80, 0, 4, 200), (:grit_80, 4, 6, 300), (:grit_120, 6, 11, 350)]
  expect drawn.arrival == Point { spells: 76, microns: 1000 }
}
