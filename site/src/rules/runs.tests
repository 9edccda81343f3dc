import ./helpers { Step, journal_of, one_millimeter, rough, rough_flipped, smooth }
import ./setup { Setup }

fn runs_after(steps: [Step]) -> List<(Grit, Size, Size?)> {
  runs_in(journal_of(steps).entries, one_millimeter).map(run => (run.grit, run.spells, run.length))
}

fn lengths_after(steps: [Step]) -> List<Size?> { runs_after(steps).map(run => run.2) }

const clean = Step.inspect(:grit_80, :clean)
const pitted = Step.inspect(:grit_80, :few)

expect runs_after([]) == []
expect runs_after([:measure(1000), clean]) == []

test "only another grit breaks a run" {
  steps: List<Step> = [
    :grind(2, rough),
    :measure(5),
    :grind(3, rough_flipped),
    pitted,
    :grind(1, Setup { stroke: :long }),
    :grind(4, smooth),
    :grind(7, rough),
  ]
  expect runs_after(steps) == [(:grit_80, 6, none), (:grit_120, 4, none), (:grit_80, 7, none)]
}

test "a run teaches only if the latest reading before it is within tolerance" {
  (depth, taught) = each((979, false), (980, true), (1020, true), (1021, false))
  (earlier, during) = (each(0, 1000), each(0, 1000))
  steps: List<Step> = [
    :measure(earlier),
    :measure(depth),
    :grind(5, rough),
    :measure(during),
    clean,
  ]
  expect lengths_after(steps) == [if taught { some(5) } else { none }]
  expect lengths_after([:grind(5, rough), :measure(1000), clean]) == [none]
}

test "a run's last inspection decides its length, and the spells after that aren't counted" {
  begun: List<Step> = [:measure(1000), :grind(5, rough), clean, :grind(3, rough)]
  expect runs_after(begun) == [(:grit_80, 8, some(5))]
  expect lengths_after(begun + [pitted]) == [none]
  expect lengths_after(begun + [pitted, :grind(1, rough), clean]) == [some(9)]
}

test "an inspection isn't a run's if it's before it, after it or at another grit" {
  begun: List<Step> = [:measure(1000), clean, :grind(5, rough)]
  expect lengths_after(begun) == [none]
  expect lengths_after(begun + [:grind(1, smooth), clean]) == [none, none]
  expect lengths_after(begun + [:inspect(:grit_120, :clean), :grind(1, smooth)]) == [none, none]
  expect lengths_after(begun + [clean, :inspect(:grit_120, :many)]) == [some(5)]
}

fn usual_among(lengths: [Size?]) -> Size? {
  usual_length(lengths.map(length => Run { grit: :grit_80, from: 0, to: 1, spells: 99, length }))
}

expect usual_among([none]) is none
expect usual_among([28, none, 14]) == 28
expect usual_among([14, 90, 20]) == 20
expect usual_among([14, 28, 20, 5]) == 20
