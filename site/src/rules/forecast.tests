import ./helpers { Step, journal_of, mirror_of, rough, rough_flipped, smooth, one_millimeter }
import ./journal { Event }
import ./setup { Setup }
import ./credit

fn forecast_after(steps: [Step], in_use: Setup = rough) -> Forecast {
  entries = journal_of(steps).entries
  trusted = TrustedPaces(credit.progress_of(entries), entries, one_millimeter)
  forecast_of(one_millimeter, estimate_of(entries, trusted), in_use, trusted)
}

// This teaches a pace of 30 µm a spell, and leaves 700 µm to go.
const begun: List<Step> = [:measure(0), :grind(10, rough), :measure(300)]

expect forecast_after([:grind(3, rough)]) == :unmeasured
expect forecast_after(begun) == :spells_left(24)
expect forecast_after(begun, in_use: smooth) == :learning

test "each spell since the latest reading counts the forecast down" {
  expect forecast_after(begun + [:grind(23, rough)]) == :spells_left(1)
  expect forecast_after(begun + [:grind(24, rough)]) == :probably_there
  expect forecast_after(begun + [:grind(5, smooth)]) == :spells_left(24)
}

test "a hollow that's too deep needs a set-up that flattens it" {
  overshot = begun + [:grind(30, rough), :measure(1200), :grind(5, rough_flipped), :measure(1150)]
  expect forecast_after(overshot) == :not_closing
  expect forecast_after(overshot, in_use: rough_flipped) == :spells_left(15)
}

test "a curve that was reached can be ground away again" {
  done = begun + [:grind(23, rough), :measure(990)]
  expect forecast_after(done + [:grind(1, rough)]) == :reached
  expect forecast_after(done + [:grind(2, rough)]) == :probably_drifted
}

test "a gauge that hasn't moved yet doesn't mean that the glass hasn't" {
  expect forecast_after([:measure(500), :grind(19, rough), :measure(500)]) == :learning
  expect forecast_after([:measure(500), :grind(20, rough), :measure(500)]) == :not_closing
}

test "the sixth coarse spell with no trusted pace makes the depth unknown, until a reading" {
  fine = Setup { grit: :grit_320 }
  five = begun + [:grind(3, smooth), :grind(2, rough), :grind(9, fine), :grind(2, rough_flipped)]
  expect forecast_after(five) == :spells_left(22)
  six = five + [:inspect(:grit_80, :clean), :grind(1, smooth)]
  expect forecast_after(six) == :depth_unknown
  expect forecast_after(six + [:measure(400)]) is :spells_left(_)
}

test "six coarse spells at a pace that's learned but not trusted leave the depth unknown" {
  expect forecast_after([:measure(1000), :grind(5, rough), :measure(1000), :grind(6, rough)])
    == :depth_unknown
}

test "an unknown depth changes none of the other messages" {
  blind: List<Step> = [:grind(6, smooth)]
  expect forecast_after(blind) == :unmeasured
  expect forecast_after(begun + blind, in_use: smooth) == :learning
  expect forecast_after(begun + [:grind(24, rough)] + blind) == :probably_there
  expect forecast_after(begun + [:grind(30, rough), :measure(1200)] + blind) == :not_closing
  expect forecast_after(begun + [:grind(23, rough), :measure(990), :grind(2, rough)] + blind)
    == :probably_drifted
}

test "a reading is questioned beyond a quarter of the depth, or three quarters if that's unsure" {
  (unlearned, believable) = each((0, 250), (1, 750))
  expected = Estimate {
    measured: 800,
    since: [rough],
    unlearned: List.filled(unlearned, rough),
    nanometers: 800_000,
  }

  direction = each(1, -1)
  expect not expected.is_far_from(800 + direction * believable, one_millimeter)
  expect expected.is_far_from(800 + direction * (believable + 1), one_millimeter)
}

// `stretches` has the spells from each reading to the next, and the microns that they gained. The
// last reading leaves `gap` microns to go.
fn expect_as_by_hand(stretches: [(Int, Int)], gap: Int, used: Setup) {
  direction = if used.top == :mirror { 1 } else { -1 }
  var depth = 1000 - direction * (gap + stretches.sum(stretch => stretch.1))
  var events: List<Event> = [:reading(depth)]
  for (spells, microns) in stretches {
    depth += direction * microns
    events += List.filled(spells, Event.spell(used)) + [Event.reading(depth)]
  }

  recent = stretches[max(0, stretches.size - 3)..]
  needed = (gap * recent.sum(stretch => stretch.0)).ceil_div(recent.sum(stretch => stretch.1))
  for done in [0, 1, needed - 1, needed, needed + 1] {
    wanted: Forecast = if done < needed { :spells_left(needed - done) } else { :probably_there }
    work = mirror_of(events + List.filled(done, Event.spell(used)), used)
    expect work.outlook().forecast == wanted
  }
}

type Length = Int where 3 <= it <= 30
type Gain = Int where 1 <= it <= 100
type Gap = Int where 21 <= it <= 100
type Stretches = List<(Length, Gain)> where 1 <= it.size <= 5

test "with one set-up, the forecast is what the readings give by hand" (
  drawn: Stretches,
  gap: Gap,
) {
  stretches = drawn.map(((spells, microns)) => (Int(spells), Int(microns)))
  used = each(rough, rough_flipped)
  expect_as_by_hand(stretches, gap, used)

  // A drawn sum seldom comes out even, but this one does.
  gained = stretches[max(0, stretches.size - 3)..].sum(stretch => stretch.1)
  expect_as_by_hand(stretches, gained * gap.ceil_div(gained), used)
}

test "at less than a nanometer a spell, the forecast is still what the readings give by hand" {
  expect_as_by_hand([(1001, 1)], 21, each(rough, rough_flipped))
}

test "what rounding leaves over in a mixed stretch isn't taken for headway" {
  // The fifteen rough spells explain all of the change but ten nanometers.
  halfway: List<Step> = [:measure(0), :grind(15, rough), :measure(250)]
  mixed = halfway + [:grind(12, smooth), :grind(15, rough), :measure(500)]
  expect forecast_after(mixed, in_use: smooth) == :learning
}

test "Probably there isn't lost to rounding when a spell with another set-up follows" {
  arrived: List<Step> = [:measure(0), :grind(15, rough), :measure(500), :grind(15, rough)]
  expect forecast_after(arrived + [:grind(1, smooth)]) == :probably_there
}
