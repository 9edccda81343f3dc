import ./credit
import ./helpers { Step, journal_of, kit_with, one_millimeter, rough, rough_flipped, smooth }

fn advice_after(steps: [Step], in_use: Setup = rough, owned: Kit = kit.usual_kit) -> Advice {
  entries = journal_of(steps).entries
  trusted = TrustedPaces(credit.progress_of(entries), entries, one_millimeter)
  advise(entries, one_millimeter, in_use, owned, trusted)
}

// Both of these teach a pace of 10 µm a spell.
const begun: List<Step> = [:measure(0), :grind(10, rough), :measure(100)]
const shaped: List<Step> = [:measure(880), :grind(12, rough), :measure(1000)]

test "a reading is asked for when the depth is in doubt" {
  expect advice_after([]) == :measure(:no_reading)
  expect advice_after([:measure(0), :grind(5, rough)]) == :keep_shaping(:deepen)
  expect advice_after([:measure(0), :grind(6, rough)]) == :measure(:new_setup)
  expect advice_after(begun + [:grind(19, rough)]) == :keep_shaping(:deepen)
  expect advice_after(begun + [:grind(20, rough)]) == :measure(:overdue)
  expect advice_after(begun + [:measure(950), :grind(3, rough)]) == :measure(:arriving)
  expect advice_after(shaped + [:grind(3, rough)]) == :measure(:drifting)
}

test "a new set-up is measured early if she's shaping, or if a coarse grit's pace can be learned" {
  fine = Setup { grit: :grit_320 }
  expect advice_after([:measure(900), :grind(6, fine)], in_use: fine) == :measure(:new_setup)
  expect advice_after([:measure(1000), :grind(6, fine)], in_use: fine) == :flip_to_hold
  expect advice_after([:measure(0), :grind(3, rough_flipped), :grind(3, rough)])
    == :measure(:unknown_change)
  expect advice_after([:measure(1000), :grind(3, rough_flipped), :grind(2, rough)])
    == :keep_smoothing(5)
}

test "a reading comes first once the depth is unknown, even if it last measured on the curve" {
  blind: List<Step> = [:measure(1000), :grind(3, rough_flipped), :grind(each(3, 6, 7), rough)]
  in_use = each(rough, Setup { grit: :grit_320 })
  expect advice_after(blind, in_use: in_use) == :measure(:unknown_change)
}

test "the pieces are flipped when the wrong one is on top" {
  expect advice_after(begun, in_use: rough_flipped) == :flip_to(:deepen)
  expect advice_after(begun + [:measure(1100)]) == :flip_to(:flatten)
  expect advice_after(begun + [:measure(1100)], in_use: rough_flipped) == :keep_shaping(:flatten)
}

test "what was measured outweighs the rule of thumb" {
  stuck: List<Step> = [:measure(500), :grind(20, rough), :measure(500)]
  expect advice_after(stuck) == :stalled(:deepen)
  expect advice_after(stuck + [:grind(5, rough_flipped), :measure(520)]) == :stalled(:deepen)
  expect advice_after(stuck + [:grind(5, rough_flipped), :measure(551)]) == :flip_to(:deepen)
}

test "a grit isn't given up before it's had time to move a coarse gauge" {
  (grit, microns_off, spells) = each(
    (Grit.grit_60, 50, 20),
    (Grit.grit_80, 50, 20),
    (Grit.grit_120, 50, 20),
    (Grit.grit_180, 50, 20),
    (Grit.grit_220, 50, 40),
    (Grit.grit_320, 50, 60),
    (Grit.micron_25, 50, 60),
    (Grit.micron_5, 70, 60),
    (Grit.micron_5, 71, 20),
  )
  (aim, top, depth) =
    each((Aim.deepen, Top.mirror, 1000 - microns_off), (Aim.flatten, Top.tool, 1000 + microns_off))
  used = Setup { grit, top }

  // She measures after every spell, so the trial outlasts the three stretches that set a pace.
  var steps: List<Step> = [:measure(depth)]
  for _ in 0..spells {
    expect advice_after(steps, in_use: used) == :keep_shaping(aim)
    steps += [:grind(1, used), :measure(depth)]
  }

  expect advice_after(steps, in_use: used) == :stalled(aim)
  expect advice_after(steps, in_use: used.flipped()) == :stalled(aim)
}

test "a trial starts again from the latest headway" {
  still: List<Step> = [:grind(5, rough), :measure(100)]
  expect advice_after(begun + still + still + still) == :keep_shaping(:deepen)
  expect advice_after(begun + still + still + still + still) == :stalled(:deepen)
}

test "one step of the gauge the wrong way doesn't keep the wrong disk on top" {
  tried: List<Step> = [:measure(500), :grind(3, rough_flipped)]
  expect advice_after(tried + [:measure(550)], in_use: rough_flipped) == :flip_to(:deepen)
  expect advice_after(tried + [:measure(551)], in_use: rough_flipped) == :keep_shaping(:deepen)
}

test "one side's stall doesn't cut short the other side's trial" {
  tool_stuck: List<Step> = [:measure(500), :grind(20, rough_flipped), :measure(500)]
  expect advice_after(tool_stuck + [:grind(3, rough), :measure(500)]) == :keep_shaping(:deepen)
}

test "a gauge that hasn't moved yet doesn't put off the next reading" {
  unmoved: List<Step> = [:measure(950), :grind(3, rough), :measure(950)]
  expect advice_after(unmoved + [:grind(6, rough)]) == :measure(:new_setup)
}

test "a new stroke isn't blamed for the old one's slowing down" {
  // The old stroke falls from 30 to 20 µm a spell, and the new one makes 15.
  long = Setup { stroke: :long }
  changed: List<Step> = [
    :measure(0), :grind(10, rough), :measure(300),
    :grind(19, rough), :grind(3, long), :measure(725),
  ]
  expect advice_after(changed + [:grind(6, long), :measure(815)], in_use: long)
    == :keep_shaping(:deepen)
  expect advice_after(changed, in_use: long) == :keep_shaping(:deepen)
}

test "a gentle maker isn't stopped before she could have moved a feeler gauge" {
  // Twelve spells of 4 µm are less than one leaf.
  expect advice_after([:measure(0), :grind(12, rough), :measure(0)]) == :keep_shaping(:deepen)
}

test "losing more than a step of the gauge needs no further trial" {
  tried: List<Step> = [:measure(500), :grind(3, rough)]
  expect advice_after(tried + [:measure(450)]) == :keep_shaping(:deepen)
  expect advice_after(tried + [:measure(449)]) == :stalled(:deepen)
}

test "on the curve, the sides take turns" {
  pitted = shaped + [:inspect(:grit_80, :many)]
  expect advice_after(pitted) == :flip_to_hold
  expect advice_after(pitted + [:grind(5, rough_flipped)], in_use: rough_flipped)
    == :keep_smoothing(7)

  // The new side's pace is measured before the next flip can muddle it.
  turn_over = pitted + [:grind(6, rough_flipped)]
  expect advice_after(turn_over, in_use: rough_flipped) == :measure(:new_setup)
  expect advice_after(turn_over + [:measure(985)], in_use: rough_flipped) == :flip_to_hold
}

test "the side that leads away from the middle of the tolerance gets a short turn" {
  expect advice_after([:measure(1001), :grind(2, rough)]) == :keep_smoothing(8)
  expect advice_after([:measure(1001), :grind(3, rough)]) == :flip_to_hold
  expect advice_after([:measure(1000), :grind(3, rough)]) == :keep_smoothing(7)
}

test "a side's turn ends early if its next spell would spoil the curve" {
  resumed = shaped + [:inspect(:grit_80, :many), :grind(1, rough_flipped)]
  expect advice_after(resumed + [:grind(1, rough)]) == :keep_smoothing(10)
  expect advice_after(resumed + [:grind(2, rough)]) == :flip_to_hold
}

test "only the latest inspection decides whether to go finer" {
  (clean, pitted) = (Step.inspect(:grit_80, :clean), Step.inspect(:grit_80, :few))
  expect advice_after(shaped) == :inspect
  expect advice_after(shaped + [pitted, clean]) == :go_finer(:grit_120)
  expect advice_after(shaped + [clean, pitted], in_use: rough_flipped) == :keep_smoothing(6)
  expect advice_after(begun + [clean]) == :keep_shaping(:deepen)
}

test "a clean inspection clears only the grit that made the surface" {
  cleared = shaped + [:inspect(:grit_80, :clean)]
  expect advice_after(cleared, in_use: smooth) == :keep_smoothing(10)
  expect advice_after(shaped + [:inspect(:grit_120, :clean)], in_use: smooth) == :keep_smoothing(10)
  expect advice_after(cleared + [:grind(1, Setup { grit: :grit_60 })]) == :keep_smoothing(10)
}

test "more spells with a cleared grit hold her back only if they put the depth in doubt" {
  steady: List<Step> = [:measure(999), :grind(3, rough), :measure(1000), :inspect(:grit_80, :clean)]
  expect advice_after(steady + [:grind(19, rough)]) == :go_finer(:grit_120)
  expect advice_after(steady + [:grind(20, rough)]) == :measure(:overdue)
  expect advice_after(steady + [:grind(20, rough), :measure(1000)]) == :go_finer(:grit_120)
}

test "the curve is measured before going finer, if it's been ground at an unknown pace" {
  clean = Step.inspect(:grit_80, :clean)
  expect advice_after([:measure(1000), :grind(5, rough), clean]) is :measure(_)
  expect advice_after([:measure(1000), :grind(1, rough_flipped), :grind(18, rough), clean])
    is :measure(_)
}

test "one spell with the wrong disk on top doesn't put off the first reading" {
  expect advice_after([:measure(900), :grind(1, rough_flipped), :grind(5, rough)]) is :measure(_)
}

test "polishing follows the finest grit" {
  finest = Setup { grit: :micron_5 }
  steps = shaped + [:grind(10, finest), :inspect(:micron_5, :clean)]
  expect advice_after(steps, in_use: finest) == :polish
  expect advice_after(steps + [:inspect(:micron_5, :few)], in_use: finest) == :flip_to_hold
}

test "the next grit is the kit's, even from a grit that's outside it" {
  (grit, wanted) = each(
    (Grit.grit_80, Advice.go_finer(:grit_220)),
    (Grit.grit_120, Advice.go_finer(:grit_220)),
    (Grit.grit_220, Advice.go_finer(:micron_9)),
    (Grit.micron_9, Advice.polish),
    (Grit.micron_5, Advice.polish),
  )
  (used, owned) = (Setup { grit }, kit_with([:grit_80, :grit_220, :micron_9]))
  steps: List<Step> = [:measure(1000), :grind(2, used), :measure(1000), :inspect(grit, :clean)]
  expect advice_after(steps, in_use: used, owned: owned) == wanted
}
