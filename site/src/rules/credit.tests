import ./helpers { Rounds, Step, Way, journal_of, rough, rough_flipped, smooth, steps_of }

fn progress_after(steps: [Step]) -> Progress { progress_of(journal_of(steps).entries) }

fn shares(stretch: Stretch) -> List<Int> { stretch.credits.map(credit => credit.nanometers) }

test "spells before the first reading and after the last get no credit" {
  made = progress_after([
    :grind(2, smooth),
    :measure(100),
    :grind(4, rough),
    :measure(180),
    :grind(9, rough),
  ])
  expect made.stretches.map(shares) == [[20_000, 20_000, 20_000, 20_000]]
  expect made.paces.of(rough)?.rounded() == 20_000
  expect made.paces.of(smooth) is none
}

test "a change with no spells in it is credited to nothing" {
  made = progress_after([:measure(0), :grind(4, rough), :measure(40), :measure(90)])
  expect made.stretches[1].credits.is_empty()
  expect made.paces.of(rough)?.rounded() == 10_000
}

test "a new set-up gets what the known one doesn't explain" {
  made = progress_after([
    :measure(0), :grind(10, rough), :measure(200),
    :grind(5, rough), :grind(4, rough_flipped), :measure(260),
  ])
  expect made.paces.of(rough)?.rounded() == 20_000
  expect made.paces.of(rough_flipped)?.rounded() == -10_000
}

test "known set-ups share a surprise by their spells" {
  made = progress_after([
    :measure(0), :grind(5, rough), :measure(100), :grind(5, rough_flipped), :measure(50),
    :grind(2, rough), :grind(1, rough_flipped), :measure(86),
  ])
  expect shares(made.stretches[2]) == [22_000, 22_000, -8000]
}

test "two new sides in one stretch share the credit, but teach no pace" {
  made = progress_after([:measure(0), :grind(6, rough), :grind(6, rough_flipped), :measure(12)])
  expect shares(made.stretches[0]) == List.filled(12, 1000)
  expect made.paces.of(rough) is none and made.paces.of(rough_flipped) is none
}

test "a pace takes three spells to learn" {
  expect progress_after([:measure(0), :grind(2, rough), :measure(30)]).paces.of(rough) is none
  expect progress_after([:measure(0), :grind(3, rough), :measure(30)]).paces.of(rough)?.rounded()
    == 10_000
}

test "a pace follows the latest three stretches" {
  made = progress_after([
    :measure(0), :grind(5, rough), :measure(500), :grind(5, rough), :measure(600),
    :grind(5, rough), :measure(650), :grind(10, rough), :measure(700),
  ])
  expect made.paces.of(rough)?.rounded() == 10_000
}

test "later work never changes earlier credit" (earlier: List<Step>, later: List<Step>) {
  settled = progress_after(earlier).stretches
  expect progress_after(earlier + later).stretches[..settled.size] == settled
}

test "spells outside the readings change no pace" (
  rounds: Rounds,
  before: List<Way>,
  after: List<Way>,
) {
  measured = steps_of(rounds)
  padded = before.map(way => Step.grind(1, way.setup))
    + measured
    + after.map(way => Step.grind(1, way.setup))
  expect progress_after(padded).paces == progress_after(measured).paces
}
