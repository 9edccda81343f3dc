import random
import ./helpers { rough }
import ./journal { Journal }

const start = Moment.epoch()

fn taps_at(times: [Duration]) -> List<Entry> {
  List.filled_by(times.size, id => Entry { id, at: start + times[id], event: :spell(rough) })
}

test "slips, breaks and a clock that's set back don't count toward a spell's time" {
  expect spell_time(taps_at([0s, 1s, 2s, 62s, 5h, 5h + 2m, 9h, 1h, 1h + 9m])) == 2m
  expect spell_time(taps_at([0s, 1s])) is none
  expect spell_time([]) is none
}

test "a gap is usable from ten seconds to twenty minutes" {
  expect [10s - 1ms, 10s, 20m, 20m + 1ms].map(gap => spell_time(taps_at([0s, gap])))
    == [none, some(10s), some(20m), none]
}

type Gaps = Int where 1 <= it <= 100

test "a spell's time is the median of the last thirty usable gaps" (count: Gaps, seed: u64) {
  var luck = random.new(seed), written = Journal(), now = start
  var usable = List<Duration>()
  written.record(:spell(rough), now)
  for _ in 0..count {
    if luck.below(4) == 0 {
      now += [-1h, 0s, 9s, 21m, 30h][luck.below(5)]
      written.record(:spell(rough), now)
    }

    gap = 10s + 1s * luck.below(1191)
    if luck.below(4) == 0 { written.record(:reading(0), now + gap / 2) }
    now += gap
    written.record(:spell(rough), now)
    usable.push(gap)
  }

  latest = usable[max(0, count - 30)..]
  usual = spell_time(written.entries) else panic("there's a usable gap")
  expect latest.count(gap => gap < usual) <= latest.size / 2 < latest.count(gap => gap <= usual)
}

expect ends_with_double_tap(taps_at([0s, 60s, 62s]))
expect not ends_with_double_tap(taps_at([0s, 2s, 62s]))
expect not ends_with_double_tap(taps_at([0s]))
expect [10s - 1ms, 10s].map(gap => ends_with_double_tap(taps_at([0s, gap]))) == [true, false]

test "up to two hours of work is finished in this sitting" {
  expect finish(taps_at([0m, 3m]), 40, start + 10m) == :this_sitting(start + 130m)
  expect finish(taps_at([0m, 3m]), 41, start + 10m) is none
  expect finish(taps_at([0m, 3m + 1ms]), 40, start + 10m) is none
}

test "over two hours of work is dated by the spells a day of the last four weeks" {
  six_in_three_days = taps_at([0m, 3m, 6m, 50h, 50h + 3m, 50h + 6m])
  now = start + 51h
  expect finish(six_in_three_days, 45, now) == :later_day(now + 24h * 23)
  expect finish(six_in_three_days, 5000, now) is none
  expect finish(six_in_three_days, 45, now + 24h * 40) is none
}

test "a date is given up to two years ahead" {
  (one_a_day, now) = (taps_at([0h, 30h]), start + 31h)
  expect finish(one_a_day, 730, now) == :later_day(now + 24h * 730)
  expect finish(one_a_day, 731, now) is none
}

test "idle days at the start of the last four weeks count toward the finishing date" {
  // She grinds three spells every other Sunday, so sixty will take her forty weeks.
  fortnightly = taps_at([0, 14, 28, 42].flat_map(day => List.filled_by(3, i => 24h * day + 3m * i)))
  now = start + 24h * 42 + 1h
  expect finish(fortnightly, 60, now) == :later_day(now + 24h * 280)
}

type Sitting = Int where 2 <= it <= 15
type Sittings = Int where 21 <= it <= 50

test "a steady habit is dated by that habit, whenever she looks" (
  spells: Sitting,
  sittings_left: Sittings,
  hours: u16,
) {
  interval = 24h * each(1, 2, 4, 7, 14)
  times = List.filled_by(30 * spells, i => interval * (i / spells) + 3m * (i % spells))
  rest = 1h + 1h * (hours % (interval.ms() / 1h.ms() - 1))
  now = start + interval * 29 + rest
  expect finish(taps_at(times), spells * sittings_left, now)
    == :later_day(now + interval * sittings_left)
}
