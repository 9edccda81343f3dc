// Turns a number of spells into a time, going by when the maker has tapped so far.
import ./journal { Entry }

// Taps that are closer than this are slips or catching up, and those further apart have a break
// between them.
const shortest_spell = 10s
const longest_spell = 20m

const remembered_spells = 30
const remembered_time = 24h * 28
const longest_sitting = 2h
const furthest_days = 730

pub type Finish = this_sitting(Moment) | later_day(Moment)

// The usual time from one tap to the next.
pub fn spell_time(entries: [Entry]) -> Duration? {
  taps = tap_times(entries)
  var gaps = List<Duration>()
  for i in reverse 1..taps.size {
    gap = taps[i] - taps[i - 1]
    if shortest_spell <= gap <= longest_spell { gaps.push(gap) }
    if gaps.size == remembered_spells { break }
  }

  gaps.sorted().get(gaps.size / 2)
}

// Whether the journal ends with two taps that are too close together to be two spells.
pub fn ends_with_double_tap(entries: [Entry]) -> Bool {
  [.., earlier, later] = entries else return false
  earlier.is_spell() and later.is_spell() and 0s <= later.at - earlier.at < shortest_spell
}

// Work that fits in one sitting gets a time of day. Anything longer gets a date, which allows for
// the days that she spends away from the bench.
pub fn finish(entries: [Entry], spells_left: Int, now: Moment) -> Finish? {
  if spell_time(entries) is some(usual) and usual * spells_left <= longest_sitting {
    return :this_sitting(now + usual * spells_left)
  }

  taps = tap_times(entries)
  recent_taps = taps.count(at => now - at <= remembered_time)
  recent_days = min(now - try taps.min(), remembered_time).ms().ceil_div(24h.ms())
  if recent_taps == 0 or recent_days < 2 { return none }
  days_left = (spells_left * recent_days).ceil_div(recent_taps)
  if days_left > furthest_days { none } else { :later_day(now + 24h * days_left) }
}

fn tap_times(entries: [Entry]) -> List<Moment> {
  entries.filter(entry => entry.is_spell()).map(entry => entry.at)
}
